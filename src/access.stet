// Who may do what. Each role may also do all that the roles before it may.
import server/http
import server/verbs

// `rank` is saved with each account, so the numbers mustn't change.
pub table Role | rank: Int {
  foreman      | 0
  supervisor   | 1
  office       | 2
  admin        | 3
}

// A handler that takes one of these refuses the lower roles with 403.
pub type Supervisor = verbs.HasRole<Text, 1>
pub type Office = http.Staff<Text>

pub fn Role.of_rank(rank: Int) -> Role {
  Role.all.first_where(role => role.rank == rank) else panic("every account is given a Role's rank")
}
