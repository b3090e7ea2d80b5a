// The tests that run the whole server are in src/scenes/, with a file for each subject.
import server/scenarios

// Runs the real server on a simulated network, disk and clock. The date is 2027-03-01.
pub fn with_server(scene: fn()) {
  scenarios.run(main, settings: ["ADMIN_NAME=admin", "ADMIN_PASSWORD=admin password"], scene)
}
