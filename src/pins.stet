// Carries pins into reconstructions. Their positions are worked out afresh from the comments' own
// points and the pieces' poses, so they can't drift or go stale.
import error
import json { Json }
import server/http { Request, SignedIn }
import server/verbs { Verbs }
import ./comment_views { CommentView }
import ./geometry { Position }
import ./layout
import ./paging { Page, Wanted }
import ./state { database, Comment, State }
import ./tree { max_depth }

pub fn add_routes(edit router: http.Router<Text>) {
  router.read("GET /reconstructions/:id/pins", list)
}

// A comment as one reconstruction has it.
pub data Pin { comment: Int, position: Position }

pub data PinView is Json { position: Position, comment: CommentView }

pub fn view(state: State, reader_id: Str, pin: Pin) -> PinView {
  PinView { position: pin.position, comment: comment_views.view(state, reader_id, pin.comment) }
}

fn list(caller: SignedIn<Text>, request: Request, id: Str, wanted: Wanted) -> Page<PinView> {
  database.read(request, state => {
    if not state.reconstructions.has(id) { fail error.not_found() }
    page(state, caller.id, id, wanted, _ => true)
  })
}

// Returns a page of the pins that `keep` accepts. They go by fragment and then by age, so a page
// needn't carry the pins that come before or after it.
pub fn page(
  state: State,
  reader_id: Str,
  reconstruction: Str,
  wanted: Wanted,
  keep: fn(Pin) -> Bool,
) -> Page<PinView> {
  claim if succeeds {
    every item in result.items {
      is_in(state, reconstruction, Pin { comment: item.comment.id, position: item.position })
        and keep(Pin { comment: item.comment.id, position: item.position })
    }
  }

  claim if wanted.from.is_empty() { succeeds }

  // A first page that's also the last leaves nothing out. `State.rules` has ids start at 1.
  claim if succeeds and wanted.from.is_empty() and result.next is none {
    every pin: Pin {
      if pin.comment >= 1 and is_in(state, reconstruction, pin) and keep(pin) {
        is_listed(pin, result.items)
      }
    }
  }

  first_id = wanted.first_id()
  first_fragment = if first_id == 0 {
    ""
  } else {
    state.comments.get(first_id)?.fragment else fail paging.bad_cursor()
  }

  var items = List<PinView>()
  fragments = layout.fragments(state, reconstruction)
  for done, placed in fragments {
    invariant if first_id == 0 {
      every i in 0..done {
        every pin: Pin {
          if pin.comment >= 1 and is_on(state, fragments[i], pin) and keep(pin) {
            is_listed(pin, items)
          }
        }
      }
    }

    if placed.fragment < first_fragment { continue }
    spec earlier = items
    pins = on_fragment(state, placed)
    for at, pin in pins {
      invariant earlier.is_prefix_of(items)
      invariant if first_id == 0 {
        every i in 0..at {
          if pins[i].comment >= 1 and keep(pins[i]) { is_listed(pins[i], items) }
        }
      }

      if placed.fragment == first_fragment and pin.comment < first_id { continue }
      if not keep(pin) { continue }
      if items.size == wanted.limit { return Page { items, next: "{pin.comment}" } }
      items.push(view(state, reader_id, pin))
    }
  }

  Page { items, next: none }
}

pub fn oldest_first(state: State, reconstruction: Str) -> List<Pin> {
  claim every pin: Pin { result.has(pin) == is_in(state, reconstruction, pin) }

  fragments = layout.fragments(state, reconstruction)
  var all = fragments.flat_map(placed => on_fragment(state, placed))
  prove every placed in fragments {
    every pin: Pin {
      if is_on(state, placed, pin) { all.has(pin) }
    }
  }

  all.sort_by_int(pin => pin.comment)
  all
}

fn on_fragment(state: State, placed: layout.Placed) -> List<Pin> {
  claim every pin in result { is_on(state, placed, pin) }
  claim every id: Int {
    if state.comments.row(id) is some(comment) and is_pinned_to(comment, placed.fragment) {
      any pin in result { pin.comment == id }
    }
  }

  state.comments.all_with_key(it => it.fragment, placed.fragment).map(row => {
    Pin { comment: row.key(), position: geometry.carry(row.value().point, placed.poses) }
  })
}

// Whether the pin is where one of the reconstruction's pieces, and the assemblies around that, put
// its comment's point. A withdrawn comment is on no piece.
pub spec fn is_in(state: State, reconstruction: Str, pin: Pin) -> Bool {
  any name: Text {
    is_on_piece(state, pin.comment, reconstruction, name)
      and tree.is_rooted(state, reconstruction, name, max_depth)
      and state.comments.row(pin.comment) is some(comment)
      and pin.position == geometry.carried(
        comment.point,
        tree.poses_outward(state, reconstruction, name, max_depth),
      )
  }
}

spec fn is_on(state: State, placed: layout.Placed, pin: Pin) -> Bool {
  state.comments.row(pin.comment) is some(comment)
    and is_pinned_to(comment, placed.fragment)
    and pin.position == geometry.carried(comment.point, placed.poses)
}

// Whether the piece with this name is the comment's fragment.
spec fn is_on_piece(state: State, id: Int, reconstruction: Str, name: Str) -> Bool {
  state.comments.row(id) is some(comment)
    and state.pieces.row((reconstruction, name))?.fragment is some(fragment)
    and is_pinned_to(comment, fragment)
}

spec fn is_pinned_to(comment: Comment, fragment: Str) -> Bool {
  comment.fragment == fragment and comment.withdrawal is none
}

spec fn is_listed(pin: Pin, items: [PinView]) -> Bool {
  any item in items {
    item.comment.id == pin.comment and item.position == pin.position
  }
}
