// Signing up, logging in and out, and giving members their roles.
import json { Json }
import server/http { Anyone, NoLimit, Request, Response, SignedIn, Staff }
import server/members
import server/saved_state { Draft }
import server/verbs { Verbs }
import ./paging { Page, Wanted }
import ./roles { Role }
import ./state { database }

pub fn add_routes(edit router: http.Router<Text>) {
  router.write("POST /logout", log_out)
  router.read("GET /members", list)
  router.write("PUT /members/:id/role", appoint)

  // These hash a password, so they get a longer time limit.
  router.with(members.slow, group => {
    group.write("POST /join", join)
    group.write("POST /login", log_in)
  })
}

// server/members limits the rate of these two itself.
fn join(_: Anyone<NoLimit>, request: Request) -> Response {
  login = members.login_in(request, "name")
  members.sign_up_and_log_in(request, login, database, (Draft { state, tx }, member) => {
    state.visitors.put(tx.user_id, tx.now)
    member.to_member().to_response()
  })
}

fn log_in(_: Anyone<NoLimit>, request: Request) -> Response {
  members.log_in_by_name(request, database)
}

fn log_out(caller: SignedIn<Text>, request: Request) -> Response {
  members.log_out(request, caller, database)
}

data MemberView is Json { id: Text, name: Text, role: Role }

fn list(_: Staff<Text>, wanted: Wanted) -> Page<MemberView> {
  // The state is read second, so that it has the row of any visitor on this page.
  page = database.members().list(wanted.from, wanted.limit)
  state = database.state()
  items = page.items.map(member => {
    role = Role.of_member(member.role, is_visitor: state.visitors.has(member.id))
    MemberView { id: member.id, name: member.name, role }
  })

  Page { items, next: page.next }
}

data Appointment is Json { role: Role }

// The library refuses to change the role of a curator, so the last one can't be demoted.
fn appoint(curator: Staff<Text>, request: Request, id: Str, appointment: Appointment) -> Response {
  database.write(request, curator, (state, tx) => {
    roles.check_at_least(tx, roles.curator)
    members.set_role(edit tx, id, appointment.role.rank, members.as_staff(curator), database)
    if appointment.role is :visitor {
      state.visitors.put(id, tx.now)
    } else {
      state.visitors.remove(id)
    }

    http.empty(204)
  })
}
