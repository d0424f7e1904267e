// The routes for the catalog of scanned fragments.
import json { Json }
import server/http { Created, Reply, Request, Response, Staff }
import server/verbs { Verbs }
import ./state { database, Fragment, Name, ScanReference }

pub fn add_routes(edit router: http.Router<Text>) { router.write("POST /fragments", register) }

data NewFragment is Json { name: Name, scan: ScanReference = "" }
data FragmentView is Json { id: Text, name: Text, scan: Text }

fn view(id: Str, fragment: Fragment) -> FragmentView {
  FragmentView { id, name: fragment.name, scan: fragment.scan }
}

fn register(curator: Staff<Text>, request: Request, new: NewFragment) -> Response {
  database.write(request, curator, (state, tx) => {
    id = tx.new_id()
    fragment = Fragment { name: new.name, scan: new.scan }
    state.fragments.insert(id, fragment)
    Created(view(id, fragment)).respond()
  })
}
