// Plays jobs that are drawn at random, against the model in src/job.tests.
import server/scenarios
import ../job
import ../main { with_server }
import ./steps { hire }

test "every reply in a drawn job agrees with the clerk" (seed: u64) with scenarios {
  set_time_limit(5m)
  with_server(() => {
    job.play(hire("olga", "office"), hire("fay", "foreman"), seed)
  })
}

test "every reply in a drawn job with deliveries agrees with the clerk" (seed: u64) with scenarios {
  set_time_limit(5m)
  with_server(() => {
    job.play_with_deliveries(hire("olga", "office"), hire("fay", "foreman"), seed)
  })
}
