// The routes for the catalog of scanned fragments.
import error
import json { Json }
import server/http { Created, Reply, Request, Response, SignedIn, Staff }
import server/verbs { Verbs }
import ./roles
import ./state { database, Fragment, Name, ScanReference }
import ./paging { Page, Wanted }

pub fn add_routes(edit router: http.Router<Text>) {
  router.write("POST /fragments", register)
  router.read("GET /fragments", list)
  router.read("GET /fragments/:id", show)
}

data NewFragment is Json { name: Name, scan: ScanReference = "" }
data FragmentView is Json { id: Text, name: Text, scan: Text }

fn view(id: Str, fragment: Fragment) -> FragmentView {
  FragmentView { id, name: fragment.name, scan: fragment.scan }
}

fn register(curator: Staff<Text>, request: Request, new: NewFragment) -> Response {
  database.write(request, curator, (state, tx) => {
    roles.check_at_least(tx, roles.curator)
    id = tx.new_id()
    fragment = Fragment { name: new.name, scan: new.scan }
    state.fragments.insert(id, fragment)
    Created(view(id, fragment)).respond()
  })
}

fn list(_: SignedIn<Text>, request: Request, wanted: Wanted) -> Page<FragmentView> {
  database.read(request, state => {
    paging.of_rows(
      state.fragments.all().page(wanted.from, wanted.limit, (id, row) => view(id, row))
    )
  })
}

fn show(_: SignedIn<Text>, id: Str) -> FragmentView {
  view(id, error.found(database.state().fragments.get(id)))
}
