// The routes that arrange a reconstruction's pieces.
import error
import json { Json }
import server/http { Later, Reply, Request, Response, SignedIn, WithSlashes }
import server/saved_state { Tx }
import server/verbs { Verbs }
import ./geometry { Point, Pose, Rotation }
import ./layout
import ./paging { Page, Wanted }
import ./roles { Researcher }
import ./state { database, Piece, PieceName, State }

pub fn add_routes(edit router: http.Router<Text>) {
  router.read("GET /reconstructions/:id/pieces", list)
  router.write("PUT /reconstructions/:id/pieces/:name*", place)
  router.write("DELETE /reconstructions/:id/pieces/:name*", remove)
}

data PieceView { name: Text, fragment: Text?, within: Text?, position: Point, rotation: Rotation }
PieceView is Json { writes_null = true }

fn view(name: Str, piece: Piece) -> PieceView {
  Pose { position, rotation } = piece.pose
  PieceView { name, fragment: piece.fragment, within: piece.within, position, rotation }
}

fn list(_: SignedIn<Text>, request: Request, id: Str, wanted: Wanted) -> Page<PieceView> {
  database.read(request, state => {
    if not state.reconstructions.has(id) { fail error.not_found() }
    rows = state.pieces.all().under(id)
    paging.of_rows(rows.page(wanted.from, wanted.limit, ((_, name), piece) => view(name, piece)))
  })
}

data Placement is Json { fragment: Text?, within: PieceName?, position: Point, rotation: Rotation }

// The name is read as any text, since a path that doesn't fit its type would get 404. So the
// message is a copy of `PieceName`'s, which a bad `within` gets. A test compares the two.
fn place(
  researcher: Researcher,
  request: Request,
  id: Str,
  name: WithSlashes,
  placement: Later<Placement>,
) -> Response {
  piece_name = error.check_field(
    "name",
    PieceName.of(name.text),
    "must have 1 to 100 of a-z, A-Z, 0-9, - and _",
  )
  Placement { fragment, within, position, rotation } = placement.read()
  piece = Piece { fragment, within, pose: Pose { position, rotation } }
  database.write(request, researcher.caller, (state, tx) => {
    check_author(state, tx, id)
    status: u16 = if state.pieces.has((id, piece_name)) { 200 } else { 201 }
    layout.place(edit state, id, piece_name, piece)
    http.json_of(status, view(piece_name, piece))
  })
}

fn remove(researcher: Researcher, request: Request, id: Str, name: WithSlashes) -> Response {
  piece_name = PieceName.of(name.text) else fail error.with_field(error.not_found(), "name")
  database.write(request, researcher.caller, (state, tx) => {
    check_author(state, tx, id)
    layout.remove(edit state, id, piece_name)
    http.empty(204)
  })
}

fn check_author(state: State, tx: Tx, id: Str) {
  if error.found(state.reconstructions.get(id)).author_id != tx.user_id {
    fail error.forbidden("Only its author can change a reconstruction.", code: "not_author")
  }
}
