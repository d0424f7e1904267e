// Groups a reconstruction's pins into discussions. They're worked out for each request, since one
// move or one new pin can join or split any of them.
import error
import json { Json }
import server/http { Request, SignedIn }
import server/verbs { Verbs }
import ./access
import ./geometry { Distance, Position }
import ./grouping { Bounds, are_near, is_cut_off }
import ./long_reads
import ./marks
import ./paging { Page, Wanted }
import ./pins { Pin, PinView }
import ./state { State }

pub fn add_routes(edit router: http.Router<Text>) {
  // A million pins that are spread unevenly may need more memory than the usual limit.
  router.with(http.Options { ..long_reads.options, memory: 1 << 30 }, group => {
    group.read("GET /reconstructions/:id/discussions", list)
    group.read("GET /reconstructions/:id/discussions/:comment", list_pins)
    group.read("GET /watches/:id/discussions", list_watched)
  })
}

// Its pins go from oldest to newest.
data Discussion { pins: List<Pin> } where not pins.is_empty()

// A discussion is known by its oldest comment.
fn Discussion.id(self) -> Int { @pins[0].comment }

// Returns a reconstruction's discussions, in the order of their ids.
fn discussions_in(state: State, reconstruction: Str) -> List<Discussion> {
  claim if state.reconstructions.row(reconstruction) is some(row) {
    succeeds
      and are_discussions_of(
        result,
        pins.oldest_first(state, reconstruction),
        row.discussion_radius,
      )
  }

  radius = error.found(state.reconstructions.get(reconstruction)).discussion_radius
  gather(pins.oldest_first(state, reconstruction), radius)
}

fn gather(all: [Pin], radius: Distance) -> List<Discussion> {
  claim are_discussions_of(result, all, radius)

  positions = all.map(pin => pin.position)
  firsts = grouping.group(positions, radius)

  var by_first = Map<Size, List<Pin>>()
  for index, pin in all {
    invariant every i in 0..index {
      by_first.get(firsts[i]) is some(linked) and linked.has(all[i])
    }

    invariant every first, linked in by_first {
      not linked.is_empty() and every member in linked {
        any i in 0..index { all[i] == member and firsts[i] == first }
      }
    }

    by_first.get_or_insert(firsts[index], []).push(pin)
  }

  prove every _, linked in by_first { is_discussion_of(linked, all, radius) }

  spec entries = by_first.entry_list()
  var found = List<Discussion>()
  for done, (_, linked) in take by_first.into_list() {
    invariant found.size == done and every i, it in found { it.pins == entries[i].value }

    found.push(Discussion { pins: linked })
  }

  found
}

// Each pin is in a discussion, along with all those near it, and none that nothing links it to.
spec fn are_discussions_of(discussions: [Discussion], all: [Pin], radius: Int) -> Bool {
  (every pin in all {
    any it in discussions { it.pins.has(pin) }
  }) and every it in discussions { is_discussion_of(it.pins, all, radius) }
}

spec fn is_discussion_of(members: [Pin], all: [Pin], radius: Int) -> Bool {
  every pin in members {
    all.has(pin)
      and (every other in all {
        if are_near(pin.position, other.position, radius) { members.has(other) }
      })
      and every side: Set<Position> {
        if is_cut_off(side, all.map(it => it.position), radius) {
          every other in members { side.has(pin.position) == side.has(other.position) }
        }
      }
  }
}

data DiscussionView is Json { id: Int, size: Int, unread: Int, bounds: Bounds, opening: PinView }

fn view(state: State, reader_id: Str, discussion: Discussion) -> DiscussionView {
  opening = discussion.pins[0]
  var bounds = Bounds.at(opening.position)
  for pin in discussion.pins { bounds.include(pin.position) }

  DiscussionView {
    id: discussion.id(),
    size: discussion.pins.size,
    unread: discussion.pins.count(pin => not marks.has_read(state, reader_id, pin.comment)),
    bounds,
    opening: pins.view(state, reader_id, opening),
  }
}

fn list(caller: SignedIn<Text>, request: Request, id: Str, wanted: Wanted) -> Page<DiscussionView> {
  long_reads.read(caller, request, state => {
    wanted.page_of(discussions_in(state, id), it => it.id(), it => view(state, caller.id, it))
  })
}

// A discussion is in a region if any of its pins is.
fn list_watched(
  caller: SignedIn<Text>,
  request: Request,
  id: Str,
  wanted: Wanted,
) -> Page<DiscussionView> {
  long_reads.read(caller, request, state => {
    watch = access.watch(state, access.viewer_for(caller), id)
    var watched = discussions_in(state, watch.reconstruction)
    watched.retain(it => it.pins.any(pin => watch.region.contains(pin.position)))
    wanted.page_of(watched, it => it.id(), it => view(state, caller.id, it))
  })
}

// Any of its comments names a discussion here, so a link still works once two have joined.
fn list_pins(
  caller: SignedIn<Text>,
  request: Request,
  id: Str,
  comment: Int,
  wanted: Wanted,
) -> Page<PinView> {
  long_reads.read(caller, request, state => {
    all = discussions_in(state, id)
    found =
      all.first_where(it => it.pins.any(pin => pin.comment == comment)) else fail error.not_found()
    wanted.page_of(found.pins, pin => pin.comment, pin => pins.view(state, caller.id, pin))
  })
}
