// The routes that arrange a reconstruction's pieces.
import error
import json { Json }
import server/http { Reply, Request, Response, SignedIn }
import server/saved_state { Tx }
import server/verbs { Verbs }
import ./geometry { Point, Pose, Rotation }
import ./layout
import ./paging { Page, Wanted }
import ./roles { Researcher }
import ./state { database, Piece, PieceName, State }

pub fn add_routes(edit router: http.Router<Text>) {
  router.read("GET /reconstructions/:id/pieces", list)
  router.write("PUT /reconstructions/:id/pieces/:name", place)
  router.write("DELETE /reconstructions/:id/pieces/:name", remove)
}

data PieceView { name: Text, fragment: Text?, within: Text?, position: Point, rotation: Rotation }
PieceView is Json { writes_null = true }

fn view(name: Str, piece: Piece) -> PieceView {
  Pose { position, rotation } = piece.pose
  PieceView { name, fragment: piece.fragment, within: piece.within, position, rotation }
}

fn list(_: SignedIn<Text>, request: Request, id: Str, wanted: Wanted) -> Page<PieceView> {
  database.read(request, state => {
    if not state.reconstructions.has(id) { fail error.not_found() }
    rows = state.pieces.all().under(id)
    paging.of_rows(rows.page(wanted.from, wanted.limit, ((_, name), piece) => view(name, piece)))
  })
}

data Placement is Json { fragment: Text?, within: PieceName?, position: Point, rotation: Rotation }

fn place(
  researcher: Researcher,
  request: Request,
  id: Str,
  name: PieceName,
  placement: Placement,
) -> Response {
  Placement { fragment, within, position, rotation } = placement
  piece = Piece { fragment, within, pose: Pose { position, rotation } }
  database.write(request, researcher.caller, (state, tx) => {
    check_author(state, tx, id)
    status: u16 = if state.pieces.has((id, name)) { 200 } else { 201 }
    layout.place(edit state, id, name, piece)
    http.json_of(status, view(name, piece))
  })
}

fn remove(researcher: Researcher, request: Request, id: Str, name: PieceName) -> Response {
  database.write(request, researcher.caller, (state, tx) => {
    check_author(state, tx, id)
    layout.remove(edit state, id, name)
    http.empty(204)
  })
}

fn check_author(state: State, tx: Tx, id: Str) {
  if error.found(state.reconstructions.get(id)).author_id != tx.user_id {
    fail error.forbidden("Only its author can change a reconstruction.", code: "not_author")
  }
}
