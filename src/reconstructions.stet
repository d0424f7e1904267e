// The routes for reconstructions, each of which is one researcher's way of fitting fragments
// together.
import error
import json { Json }
import server/http { Created, Reply, Request, Response, SignedIn }
import server/verbs { Verbs }
import ./geometry { Distance }
import ./paging { Page, Wanted }
import ./roles { Researcher }
import ./state { database, Name, Reconstruction }

pub fn add_routes(edit router: http.Router<Text>) {
  router.write("POST /reconstructions", create)
  router.read("GET /reconstructions", list)
  router.read("GET /reconstructions/:id", show)
}

data NewReconstruction is Json { name: Name, discussion_radius: Distance }

data ReconstructionView is Json {
  id: Text,
  name: Text,
  author: Text,
  author_id: Text,
  discussion_radius: Int,
}

fn view(id: Str, row: Reconstruction) -> ReconstructionView {
  ReconstructionView {
    id,
    name: row.name,
    author: row.author_name,
    author_id: row.author_id,
    discussion_radius: row.discussion_radius,
  }
}

fn create(researcher: Researcher, request: Request, new: NewReconstruction) -> Response {
  database.write(request, researcher.caller, (state, tx) => {
    roles.check_at_least(tx, roles.researcher)
    author = tx.members.get(tx.user_id) else panic("members are never removed")
    id = tx.new_id()
    reconstruction = Reconstruction {
      name: new.name,
      author_id: tx.user_id,
      author_name: author.name,
      discussion_radius: new.discussion_radius,
    }

    state.reconstructions.insert(id, reconstruction)
    Created(view(id, reconstruction)).respond()
  })
}

fn list(_: SignedIn<Text>, request: Request, wanted: Wanted) -> Page<ReconstructionView> {
  database.read(request, state => {
    rows = state.reconstructions.all()
    paging.of_rows(rows.page(wanted.from, wanted.limit, (id, row) => view(id, row)))
  })
}

fn show(_: SignedIn<Text>, id: Str) -> ReconstructionView {
  view(id, error.found(database.state().reconstructions.get(id)))
}
