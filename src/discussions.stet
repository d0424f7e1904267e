// Groups a reconstruction's pins into discussions. They're worked out for each request, since one
// move or one new pin can join or split any of them.
import error
import json { Json }
import server/http { Request, SignedIn }
import server/verbs { Verbs }
import ./access
import ./grouping { Bounds }
import ./paging { Page, Wanted }
import ./pins { Pin, PinView }
import ./state { database, State }

pub fn add_routes(edit router: http.Router<Text>) {
  // A million pins that are spread unevenly may need more memory than the usual limit.
  router.with(http.Options { memory: 1 << 30 }, group => {
    group.read("GET /reconstructions/:id/discussions", list)
    group.read("GET /reconstructions/:id/discussions/:comment", list_pins)
    group.read("GET /watches/:id/discussions", list_watched)
  })
}

// Its pins go from oldest to newest.
data Discussion { pins: List<Pin> } where not pins.is_empty()

// A discussion is known by its oldest comment.
fn Discussion.id(self) -> Int { @pins[0].comment }

// Returns a reconstruction's discussions, in the order of their ids.
fn discussions_in(state: State, reconstruction: Str) -> List<Discussion> {
  radius = error.found(state.reconstructions.get(reconstruction)).discussion_radius
  all = pins.oldest_first(state, reconstruction)
  firsts = grouping.group(all.map(pin => pin.position), radius)

  var by_first = Map<Size, List<Pin>>()
  for index, pin in all { by_first.get_or_insert(firsts[index], []).push(pin) }

  var found = List<Discussion>()
  for _, linked in take by_first { found.push(Discussion { pins: linked }) }
  found
}

data DiscussionView is Json { id: Int, size: Int, unread: Int, bounds: Bounds, opening: PinView }

fn view(state: State, reader_id: Str, discussion: Discussion) -> DiscussionView {
  opening = discussion.pins[0]
  var bounds = Bounds.at(opening.position)
  for pin in discussion.pins { bounds.include(pin.position) }

  DiscussionView {
    id: discussion.id(),
    size: discussion.pins.size,
    unread: discussion.pins.count(pin => not state.has_read(reader_id, pin.comment)),
    bounds,
    opening: pins.view(state, reader_id, opening),
  }
}

fn list(caller: SignedIn<Text>, request: Request, id: Str, wanted: Wanted) -> Page<DiscussionView> {
  database.read(request, state => {
    wanted.page_of(discussions_in(state, id), it => it.id(), it => view(state, caller.id, it))
  })
}

// A discussion is in a region if any of its pins is.
fn list_watched(
  caller: SignedIn<Text>,
  request: Request,
  id: Str,
  wanted: Wanted,
) -> Page<DiscussionView> {
  database.read(request, state => {
    watch = access.watch(state, access.viewer_for(caller), id)
    var watched = discussions_in(state, watch.reconstruction)
    watched.retain(it => it.pins.any(pin => watch.region.contains(pin.position)))
    wanted.page_of(watched, it => it.id(), it => view(state, caller.id, it))
  })
}

// Any of its comments names a discussion here, so a link still works once two have joined.
fn list_pins(
  caller: SignedIn<Text>,
  request: Request,
  id: Str,
  comment: Int,
  wanted: Wanted,
) -> Page<PinView> {
  database.read(request, state => {
    all = discussions_in(state, id)
    found =
      all.first_where(it => it.pins.any(pin => pin.comment == comment)) else fail error.not_found()
    wanted.page_of(found.pins, pin => pin.comment, pin => pins.view(state, caller.id, pin))
  })
}
