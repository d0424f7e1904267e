// The roles that a member can have. Each may do all that the lower ones may.

pub const scholar = 0
pub const researcher = 1
pub const curator = 2

pub table Role | rank: Int {
  scholar      | scholar
  researcher   | researcher
  curator      | curator
}
