// The roles that a member can have. Each may do all that the lower ones may.
import error
import server/http { SignedIn }
import server/saved_state { Tx }
import server/verbs
import ./state { database, State }

pub const scholar = 0
pub const researcher = 1
pub const curator = 2

// The library gives whoever joins rank 0, and has none lower. So a visitor shares a scholar's rank,
// and is told apart by `State.visitors`.
pub table Role | rank: Int {
  visitor      | scholar
  scholar      | scholar
  researcher   | researcher
  curator      | curator
}

pub fn Role.of_member(rank: Int, is_visitor: Bool) -> Role {
  if is_visitor { return :visitor }
  if rank >= curator { :curator } else if rank >= researcher { :researcher } else { :scholar }
}

// A caller who is a researcher or a curator. One who has to be a curator is an `http.Staff`.
pub type Researcher = verbs.HasRole<Text, researcher>

// A route's caller type refuses a lower role before the request is read, but a proof can't see
// that. So a change that `State.rules` keeps for a role also calls this.
pub fn check_at_least(tx: Tx, rank: Int) {
  claim fails == (tx.role < rank)

  if tx.role < rank { fail error.forbidden() }
}

// A caller who isn't a visitor. As with other roles, they're refused before the request is read.
pub check Admitted { pub readonly caller: SignedIn<Text> }

pub Admitted is verbs.Caller<Text> {
  checks = ["admitted"]

  fn admit(take by: SignedIn<Text>, _given: (), edit _tx: verbs.NoDatabase) -> Admitted {
    check_admitted(database.state(), by.id)
    Admitted { caller: by }
  }
}

pub fn check_admitted(state: State, member_id: Str) {
  if state.visitors.has(member_id) {
    fail error.forbidden("A curator has to admit you before you can comment.", code: "not_admitted")
  }
}
