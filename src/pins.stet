// Carries pins into reconstructions. Their positions are worked out afresh from the comments' own
// points and the pieces' poses, so they can't drift or go stale.
import error
import json { Json }
import server/http { Request, SignedIn }
import server/verbs { Verbs }
import ./comments { CommentView }
import ./geometry { Position }
import ./layout
import ./paging { Page, Wanted }
import ./state { database, State }

pub fn add_routes(edit router: http.Router<Text>) {
  router.read("GET /reconstructions/:id/pins", list)
}

// A comment as one reconstruction has it.
pub data Pin { comment: Int, position: Position }

pub data PinView is Json { position: Position, comment: CommentView }

pub fn view(state: State, reader_id: Str, pin: Pin) -> PinView {
  PinView { position: pin.position, comment: comments.view(state, reader_id, pin.comment) }
}

fn list(caller: SignedIn<Text>, request: Request, id: Str, wanted: Wanted) -> Page<PinView> {
  database.read(request, state => {
    if not state.reconstructions.has(id) { fail error.not_found() }
    page(state, caller.id, id, wanted, _ => true)
  })
}

// Returns a page of the pins that `keep` accepts. They go by fragment and then by age, so a page
// needn't carry the pins that come before or after it.
pub fn page(
  state: State,
  reader_id: Str,
  reconstruction: Str,
  wanted: Wanted,
  keep: fn(Pin) -> Bool,
) -> Page<PinView> {
  first_id = wanted.first_id()
  first_fragment = if first_id == 0 {
    ""
  } else {
    state.comments.get(first_id)?.fragment else fail paging.bad_cursor()
  }

  var items = List<PinView>()
  for placed in layout.fragments(state, reconstruction) {
    if placed.fragment < first_fragment { continue }
    for pin in on_fragment(state, placed) {
      if placed.fragment == first_fragment and pin.comment < first_id { continue }
      if not keep(pin) { continue }
      if items.size == wanted.limit { return Page { items, next: "{pin.comment}" } }
      items.push(view(state, reader_id, pin))
    }
  }

  Page { items, next: none }
}

pub fn oldest_first(state: State, reconstruction: Str) -> List<Pin> {
  var all = layout.fragments(state, reconstruction).flat_map(placed => on_fragment(state, placed))
  all.sort_by_int(pin => pin.comment)
  all
}

fn on_fragment(state: State, placed: layout.Placed) -> List<Pin> {
  state.comments.all_with_key(it => it.fragment, placed.fragment).map(row => {
    Pin { comment: row.key(), position: geometry.carry(row.value().point, placed.poses) }
  })
}
