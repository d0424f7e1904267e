// Signing up, logging in and out, and giving members their roles.
import error
import json { Json }
import settings
import server/http { Anyone, NoLimit, Request, Response, SignedIn, Staff }
import server/members
import server/saved_state { Draft, Tx }
import server/verbs { Verbs }
import ./paging { Page, Wanted }
import ./roles { Role }
import ./state { database }

pub fn add_routes(edit router: http.Router<Text>) {
  router.write("POST /logout", log_out)
  router.read("GET /members", list)
  router.write("PUT /members/:id/role", appoint)

  // These hash a password, so they get a longer time limit.
  router.with(members.slow, group => {
    group.write("POST /join", join)
    group.write("POST /login", log_in)
  })
}

// With these, the library allows a name of 254 bytes. Whatever adds a member calls `check_length`.
pub const options = members.Options { names: :custom }

fn check_length(name: Str) {
  if name.char_count() > 200 or name.size > 254 {
    fail error.bad_request(
      "A name can have up to 200 characters, if they fit in 254 bytes of UTF-8.",
      code: "bad_name",
    )
  }
}

// server/members limits the rate of these two itself.
fn join(_: Anyone<NoLimit>, request: Request) -> Response {
  login = members.login_in(request, "name")
  check_length(login.name)
  members.sign_up_and_log_in(request, login, database, (Draft { state, tx }, member) => {
    state.visitors.put(tx.user_id, tx.now)
    member.to_member().to_response()
  })
}

fn log_in(_: Anyone<NoLimit>, request: Request) -> Response {
  members.log_in_by_name(request, database)
}

fn log_out(caller: SignedIn<Text>, request: Request) -> Response {
  members.log_out(request, caller, database)
}

data MemberView is Json { id: Text, name: Text, role: Role }

fn list(_: Staff<Text>, wanted: Wanted) -> Page<MemberView> {
  // The state is read second, so that it has the row of any visitor on this page.
  page = database.members().list(wanted.from, wanted.limit)
  state = database.state()
  items = page.items.map(member => {
    role = Role.of_member(member.role, is_visitor: state.visitors.has(member.id))
    MemberView { id: member.id, name: member.name, role }
  })

  Page { items, next: page.next }
}

// The curator whom CURATOR_NAME named when the server started, if there is one.
pub type Head { id: Text? }

// Adds the curator whom the settings name, if the name is new. Call it once, before serving.
pub fn set_up_head() -> Head {
  members.add_admin_from_env_with(
    "CURATOR_NAME",
    "CURATOR_PASSWORD",
    database,
    role: roles.curator,
    (_, curator) => check_length(curator.name),
  )

  name = settings.text("CURATOR_NAME") else return Head { id: none }

  // `by_name` would miss a curator whose name looks like an email address.
  member = database.members().any_by_name(name) else return Head { id: none }
  Head { id: if member.role >= roles.curator { member.id } else { none } }
}

data Appointment is Json { role: Role }

fn appoint(curator: Staff<Text>, request: Request, id: Str, appointment: Appointment) -> Response {
  database.write(request, curator, (state, tx) => {
    roles.check_at_least(tx, roles.curator)
    set_role(edit tx, curator, settings.Given<Head>.get(), id, appointment.role)
    if appointment.role is :visitor {
      state.visitors.put(id, tx.now)
    } else {
      state.visitors.remove(id)
    }

    http.empty(204)
  })
}

// With `as_staff`, the library refuses to change any curator's role. Only the head gets past that,
// and not for herself, so the last curator can't be set back.
fn set_role(edit tx: Tx, curator: Staff<Text>, head: Head, id: Str, role: Role) {
  claim before members.allowed_by_app() { head.id == (old tx).user_id and head.id != id }

  permission = if head.id == tx.user_id and id != tx.user_id {
    members.allowed_by_app()
  } else {
    members.as_staff(curator)
  }

  members.set_role(edit tx, id, role.rank, permission, database)
}
