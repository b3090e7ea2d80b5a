// Who may do what. Each role may also do all that the roles before it may.
import error
import server/http
import server/members
import server/saved_state { Tx }
import server/verbs
import ./code { Code }
import ./state { Crew, State }

// `rank` is saved with each account, so the numbers mustn't change.
pub table Role | rank: Int {
  foreman      | 0
  supervisor   | 1
  office       | 2
  admin        | 3
}

// A handler that takes one of these refuses the lower roles with 403.
pub type Supervisor = verbs.HasRole<Text, 1>
pub type Office = http.Staff<Text>

// A type can't read a table, so `Supervisor` has to repeat its rank.
expect Role.supervisor.rank == 1

pub fn Role.of_rank(rank: Int) -> Role {
  Role.all.first_where(role => role.rank == rank) else panic("every account is given a Role's rank")
}

// The office may remove someone of a lower role, and an admin anyone but themselves. The caller is
// looked up inside the change, so an admin remains even if two remove each other at once.
pub fn permission_to_remove(tx: Tx, office: Office, person_id: Str) -> members.Permission {
  is_admin = tx.members.get(tx.user_id)?.role == Role.admin.rank
  if is_admin and person_id != tx.user_id { return members.allowed_by_app() }
  members.as_staff(office)
}

pub fn may_act_for(person_id: Str, rank: Int, crew: Crew) -> Bool {
  rank >= Role.supervisor.rank or person_id == crew.foreman_id
}

// The same rule, for claims. The 1 is a supervisor's rank as it's saved. It's written out on
// purpose, so that a slip in `Role` or in `may_act_for` fails a proof, and doesn't change the
// claims too.
pub spec fn is_allowed_for(caller: http.SignedIn<Text>, crew: Crew) -> Bool {
  caller.role >= 1 or crew.foreman_id == caller.id
}

// Another foreman's crew gets 404, as if it didn't exist.
pub fn crew(state: State, caller: http.SignedIn<Text>, name: Code) -> Crew {
  claim succeeds == (state.crews.row(name) is some(stored) and is_allowed_for(caller, stored))

  found = error.found(state.crews.get(name))
  if not may_act_for(caller.id, caller.role, found) { fail error.not_found() }
  found
}

// A foreman gets the same answer or refusal from `crew` whether or not another's crew exists.
pub fn hides_other_crews(
  edit state: State,
  caller: http.SignedIn<Text>,
  asked: Code,
  name: Code,
) -> ProofOnly<Bool> fails nothing {
  claim result

  hidden = state.crews.get(name) else return proof_only(true)

  // This is `is_allowed_for`, which only a claim can call.
  if caller.role >= 1 or hidden.foreman_id == caller.id { return proof_only(true) }
  before = answer(state, caller, asked)
  state.crews.remove(name)
  after = answer(state, caller, asked)
  proof_only(identical(before, after))
}

type Answer = found(Crew) | refused(error.Error)

fn answer(state: State, caller: http.SignedIn<Text>, name: Code) -> Answer {
  :found(crew(state, caller, name) catch refusal { return :refused(refusal) })
}
