// A server where comments are pinned to fossil fragments, and reach those who watch that part of
// any reconstruction. NOTES.md lists what must always hold, and README.md says what checks it.

import cores
import settings
import system
import server/auth
import server/config
import server/http
import server/members
import server/private_rows
import server/saved_state
import server/saved_state_disk
import ./access
import ./accounts
import ./comments
import ./corrections
import ./cursors
import ./discussions
import ./fragments
import ./grouping
import ./long_reads
import ./marks
import ./notices
import ./pieces
import ./pins
import ./reconstructions
import ./region
import ./roles
import ./state { database }
import ./watches
import ./withdrawals

// A saved watch can only be read for its owner. That takes this claim and the two in access.stet.
claim never uses private_rows.read_as except [access.viewer_for]

// Only the head curator changes a curator's role. That takes these, and the claim on `set_role`.
claim never uses members.set_role except [accounts.set_role]
claim never uses members.allowed_by_app except [accounts.set_role]

// One member's flood mustn't shut others out, so a read waits for its member's turn if it groups
// pins, goes through a reconstruction's pins or searches a region. The plain list of pins needn't,
// since it stops after a page, and nor need a batch of notices, which has its own limits.
claim before grouping.group(_, _) inside long_reads.read { true }
claim before pins.on_fragment(_, _) inside long_reads.read, pins.list { true }
claim before region.Region.contains(_, _) inside long_reads.read, notices.next_batch { true }

fn add_routes(edit router: http.Router<Text>) {
  accounts.add_routes(edit router)
  fragments.add_routes(edit router)
  comments.add_routes(edit router)
  corrections.add_routes(edit router)
  withdrawals.add_routes(edit router)
  marks.add_routes(edit router)
  reconstructions.add_routes(edit router)
  pieces.add_routes(edit router)
  pins.add_routes(edit router)
  watches.add_routes(edit router)
  notices.add_routes(edit router)
  discussions.add_routes(edit router)
  router.health("/healthz", () => true)
}

fn sign_in(request: http.SignInRequest) -> auth.SignIn<Text> {
  members.identify_caller(request, database.members())
}

// HOSTS lists the names that the server answers to, and DATA is the folder for its data.
pub fn main() {
  system.private_file_modes()  // so that this machine's other users can't read what it saves
  host = settings.host("HOST") else "127.0.0.1"
  port = settings.port("PORT") else 8080
  http_config = http.Config { max_body: 65_536, staff_role: roles.curator, logged_params: ["id"] }

  // Check the settings first, since opening the data may upgrade it, and that can't be undone.
  http_config.validate(host)
  store_options = saved_state.Options { members: accounts.options }
  with saved_state.Store = saved_state_disk.open(database, store_options) {
    cursors.stamp_old_movements()
    with settings.Given = settings.give(accounts.set_up_head()) {
      cores.each(config.core_count(port), _ => {
        http.serve(
          host,
          port,
          http_config,
          sign_in,
          http.coded_errors,
          add_routes,
          store: database.upkeep(),
        )
      })
    }
  }
}
