// Tells watchers which pins have entered or left their regions, or been corrected in them.
//
// A change saves only how each fragment moved, so it costs the same however many people watch. Each
// watcher's notices are worked out from those movements when they ask.
import json { Json }
import server/http { Request, SignedIn }
import server/store
import server/updates
import server/verbs { Verbs }
import ./access { Viewer }
import ./comment_views { CommentView }
import ./cursors { Cursor }
import ./geometry { Point, Pose, Position }
import ./marks
import ./state { database, Cause, Comment, Movement, State, Watch }

pub fn add_routes(edit router: http.Router<Text>) {
  router.read("GET /notices", list)

  // Unlike a read, a stream can't go past its CPU limit, and the largest batch takes over 100 ms.
  router.with(http.Options { cpu: 1s }, group => group.stream("GET /notices/wait", wait_and_list))
}

// What one movement of one fragment means to a watcher. Its id is the movement's number.
data Notice { id: Int, cause: Cause, reconstruction: Text, fragment: Text, pins: List<NoticedPin> }

// A pin that entered or left some watches, or was corrected inside them. The lists have those
// watches' ids. There's no position if the pin is no longer in the reconstruction.
data NoticedPin {
  entered: List<Text>,
  left: List<Text>,
  inside: List<Text>,
  position: Position?,
  comment: CommentView,
}

// `next` is at the last movement that was looked at, whether or not it led to a notice.
data Batch { notices: List<Notice>, next: Cursor, has_more: Bool }
Batch is Json { writes_null = true }

data Resume is http.Query { after: Cursor = Cursor {} }

fn list(caller: SignedIn<Text>, request: Request, resume: Resume) -> Batch {
  members = database.members()
  database.read(request, state => {
    resume.after.check(state, members, caller.id)
    next_batch(state, access.viewer_for(caller), resume.after.movement)
  })
}

// The same, as a long poll. It first waits for a pin to appear or move in a watched reconstruction.
fn wait_and_list(caller: SignedIn<Text>, edit out: http.Stream, request: Request, resume: Resume) {
  members = database.members()
  database.read(request, state => resume.after.check(state, members, caller.id))
  _ = updates.long_poll(request, caller.id, updates.PollOptions {}, edit out, () => {
    store.read_state(database.state(), state => {
      watches = access.watches(state, access.viewer_for(caller))
      not first_movements(state, watches, resume.after.movement).is_empty()
    })
  })

  out.send(http.json_of(200, list(caller, request, resume)))
}

// A batch ends with the movement that reaches one of these.
const max_batch_movements = 200
const max_batch_pins_carried = 10_000
const max_batch_pins_sent = 200

fn next_batch(state: State, viewer: Viewer, after: Int) -> Batch {
  watches = access.watches(state, viewer)
  var pending = first_movements(state, watches, after)
  var notices = List<Notice>(), next = after, pins_carried = 0, pins_sent = 0
  for _ in 0..max_batch_movements {
    earliest = pending.find_min_by(((_, number)) => number) else break
    (reconstruction, number) = pending.swap_remove(earliest)
    push_next(edit pending, state, reconstruction, number)
    next = number

    movement = state.movements.get((reconstruction, number)) else panic("its key was just found")
    watching = watches.filter(((_, watch)) => {
      watch.reconstruction == reconstruction and watch.since < number
    })

    pins = noticed_pins(state, viewer, number, movement, watching)
    pins_carried += most_pins(state, movement)
    pins_sent += pins.size
    if not pins.is_empty() {
      Movement { cause, fragment, .. } = movement
      notices.push(Notice { id: number, cause, reconstruction, fragment, pins })
    }

    if pins_carried >= max_batch_pins_carried or pins_sent >= max_batch_pins_sent { break }
  }

  Batch {
    notices,
    next: cursors.at(state, viewer.id(), Size(next)),
    has_more: not pending.is_empty(),
  }
}

// Returns the key of the first movement to look at in each watched reconstruction that has one.
fn first_movements(state: State, watches: [(Text, Watch)], after: Int) -> List<(Text, Int)> {
  var keys = List<(Text, Int)>()
  for reconstruction, its_watches in watches.group_by(((_, watch)) => watch.reconstruction) {
    oldest = its_watches.map(((_, watch)) => watch.since).min() else panic("no group is empty")
    push_next(edit keys, state, reconstruction, max(after, oldest))
  }

  keys
}

fn push_next(edit pending: List<(Text, Int)>, state: State, reconstruction: Str, after: Int) {
  later = state.movements.all().under(reconstruction).after((reconstruction, after))
  pending.append(later.limit(1).keys())
}

// The most comments that have to be looked at for a movement.
fn most_pins(state: State, movement: Movement) -> Int {
  ids = movement.last_comment - movement.first_comment + 1
  min(ids, state.comments.count_by(it => it.ever_on, movement.fragment))
}

fn noticed_pins(
  state: State,
  viewer: Viewer,
  number: Int,
  movement: Movement,
  watching: [(Text, Watch)],
) -> List<NoticedPin> {
  claim every pin in result {
    has_carried(state, number, movement, pin.comment.id)
      and is_told_right(state, movement, watching, pin)
  }

  // No pin that entered or left a watch, or was corrected in one, is left out.
  claim every id: Int {
    if has_carried(state, number, movement, id) and is_news(state, movement, watching, id) {
      any pin in result { pin.comment.id == id }
    }
  }

  claim has_no_repeat(result)

  claim every pin in result {
    pin.comment.is_read == marks.is_marked(state, viewer.id(), pin.comment.id)
  }

  var noticed = List<NoticedPin>()
  on_fragment = state.comments.all_with_key(it => it.ever_on, movement.fragment)
  for row in on_fragment.from(movement.first_comment).through(movement.last_comment) {
    invariant every id: Int {
      if has_carried(state, number, movement, id) and is_news(state, movement, watching, id) {
        _rest.rows_left().has(id) or any pin in noticed { pin.comment.id == id }
      }
    }

    invariant every pin in noticed {
      has_carried(state, number, movement, pin.comment.id)
        and is_told_right(state, movement, watching, pin)
    }

    invariant has_no_repeat(noticed)
    invariant every pin in noticed { not _rest.rows_left().has(pin.comment.id) }

    Comment { point, withdrawal, .. } = row.value()
    if withdrawal is some(it) and it.last_movement < number { continue }

    if news_of(state, viewer, movement, watching, row.key(), point) is some(pin) {
      noticed.push(pin)
    }
  }

  noticed
}

// Returns none if the movement meant nothing to these watches for this comment's pin.
fn news_of(
  state: State,
  viewer: Viewer,
  movement: Movement,
  watching: [(Text, Watch)],
  comment_id: Int,
  point: Point,
) -> NoticedPin? {
  proved require state.comments.row(comment_id)?.point == point
  claim (result is not none) == is_news(state, movement, watching, comment_id)
  claim if result is some(pin) {
    pin.comment.id == comment_id
      and is_told_right(state, movement, watching, pin)
      and pin.comment.is_read == marks.is_marked(state, viewer.id(), comment_id)
  }

  before = movement.before.map(poses => geometry.carry(point, poses))
  after = movement.after.map(poses => geometry.carry(point, poses))

  var entered = List<Text>(), left = List<Text>()
  for done, (id, watch) in watching {
    invariant entered == only_around(watching[..done], after, before)
    invariant left == only_around(watching[..done], before, after)

    match watch.region.crossing(before, after) {
      :entered => entered.push(id)
      :left => left.push(id)
      :neither => {}
    }
  }

  inside = corrected_in(movement, watching, after)
  if entered.is_empty() and left.is_empty() and inside.is_empty() { return none }
  comment = comment_views.view(state, viewer.id(), comment_id)
  NoticedPin { entered, left, inside, position: after, comment }
}

fn corrected_in(movement: Movement, watching: [(Text, Watch)], position: Position?) -> List<Text> {
  claim result == corrected_around(movement, watching, position)

  if movement.cause is not :corrected { return [] }
  var inside = List<Text>()
  for (id, watch) in watching {
    if position is some(known) and watch.region.contains(known) { inside.push(id) }
  }

  inside
}

spec fn has_no_repeat(pins: [NoticedPin]) -> Bool {
  every i, pin in pins {
    every j, other in pins {
      if i != j { pin.comment.id != other.comment.id }
    }
  }
}

spec fn has_carried(state: State, number: Int, movement: Movement, id: Int) -> Bool {
  state.comments.row(id) is some(comment)
    and comment.fragment == movement.fragment
    and number <= (comment.withdrawal?.last_movement else number)
    and movement.first_comment <= id <= movement.last_comment
}

spec fn position_by(state: State, id: Int, poses: List<Pose>?) -> Position? {
  comment = state.comments.row(id) else return none
  known = poses else return none
  geometry.carried(comment.point, known)
}

// The ids of the watches that have the first position, and not the second.
spec fn only_around(watching: [(Text, Watch)], inside: Position?, outside: Position?) -> [Text] {
  watching
    .filter(((_, watch)) => watch.region.has(inside) and not watch.region.has(outside))
    .map(((id, _)) => id)
}

spec fn corrected_around(movement: Movement, watching: [(Text, Watch)], at: Position?) -> [Text] {
  if movement.cause is :corrected { only_around(watching, at, none) } else { [] }
}

spec fn is_news(state: State, movement: Movement, watching: [(Text, Watch)], id: Int) -> Bool {
  opaque

  (before, after) =
    (position_by(state, id, movement.before), position_by(state, id, movement.after))
  not only_around(watching, after, before).is_empty()
    or not only_around(watching, before, after).is_empty()
    or not corrected_around(movement, watching, after).is_empty()
}

spec fn is_told_right(
  state: State,
  movement: Movement,
  watching: [(Text, Watch)],
  pin: NoticedPin,
) -> Bool {
  opaque

  id = pin.comment.id
  (before, after) =
    (position_by(state, id, movement.before), position_by(state, id, movement.after))
  is_news(state, movement, watching, id)
    and pin.position == after
    and pin.entered == only_around(watching, after, before)
    and pin.left == only_around(watching, before, after)
    and pin.inside == corrected_around(movement, watching, after)
}
