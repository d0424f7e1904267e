// The roles that a member can have. Each may do all that the lower ones may.
import server/verbs

pub const scholar = 0
pub const researcher = 1
pub const curator = 2

pub table Role | rank: Int {
  scholar      | scholar
  researcher   | researcher
  curator      | curator
}

// A caller who is a researcher or a curator. One who has to be a curator is an `http.Staff`.
pub type Researcher = verbs.HasRole<Text, researcher>
