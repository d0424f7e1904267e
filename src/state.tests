// These tests break each rule in `State.rules` on purpose. The routes never do, so nothing else
// would notice if a rule were weakened or removed.
import ./layout
import ./movements

fn sample_state() -> State {
  var state = State {}
  state.fragments.put("jaw", Fragment { name: "Jaw", scan: "" })
  state.comments.put(1, comment_by("ann", "jaw"))
  state.reconstructions.put("upright", reconstruction_by("rex"))
  state.pieces.put(("upright", "body"), piece(none, none))
  state.pieces.put(("upright", "skull"), piece(none, "body"))
  state
}

fn piece(take fragment: Text?, take within: PieceName?) -> Piece {
  rotation = geometry.Rotation { w: 1, x: 0, y: 0, z: 0 }
  Piece { fragment, within, pose: Pose { position: Point { x: 0, y: 0, z: 0 }, rotation } }
}

fn reconstruction_by(author: Str) -> Reconstruction {
  Reconstruction { name: "Upright", author_id: author, author_name: author, discussion_radius: 5 }
}

fn comment_by(author: Str, fragment: Str) -> Comment {
  Comment {
    fragment,
    point: Point { x: 1, y: 2, z: 3 },
    text: "A tooth mark",
    author_id: author,
    author_name: author,
    posted_at: Moment.epoch(),
  }
}

// Returns whether the rules let this member make this edit to the sample.
fn is_allowed(user_id: Str, role: Int, make_edit: fn(edit State)) -> Bool {
  is_allowed_from(sample_state(), user_id, role, make_edit)
}

fn is_allowed_from(before: State, user_id: Str, role: Int, make_edit: fn(edit State)) -> Bool {
  var after = copy before, tx = saved_state.fake_tx(user_id, Moment.epoch(), role)
  make_edit(edit after)
  saved_state.run_rules(before, after, edit tx)
  tx.broken_rule is none
}

test "only a curator registers a fragment, and it's then permanent" {
  rib = Fragment { name: "Rib", scan: "" }
  expect is_allowed("cora", roles.curator, state => state.fragments.put("rib", rib))
  expect not is_allowed("rex", roles.researcher, state => state.fragments.put("rib", rib))
  expect not is_allowed("cora", roles.curator, state => state.fragments.put("jaw", rib))
  expect not is_allowed("cora", roles.curator, state => state.fragments.remove("jaw"))
}

fn State.correct(edit self, id: Int) {
  was = @comments.get(id) else panic("no such comment")
  @earlier_versions.put((id, was.version), was.latest() else panic("it's withdrawn"))
  @comments.put(id, Comment { ..was, text: "A claw mark", version: was.version + 1 })
}

test "not even its author can move or remove a comment" {
  moved = Comment { ..comment_by("ann", "jaw"), point: Point { x: 0, y: 2, z: 3 } }
  expect not is_allowed("ann", roles.curator, state => state.comments.put(1, moved))
  expect not is_allowed("ann", roles.curator, state => state.comments.remove(1))
  expect not is_allowed("ann", roles.curator, state => {
    state.correct(1)
    _ = state.comments.update(1, comment => comment.point = moved.point)
  })
}

test "only its author corrects a comment, while admitted" {
  (by, is_visitor) = (each("ann", "cora"), each(false, true))
  var before = sample_state()
  if is_visitor { before.visitors.put("ann", Moment.epoch()) }
  expect is_allowed_from(before, by, roles.curator, state => state.correct(1))
    == (by == "ann" and not is_visitor)
}

test "a correction adds a version, and the earlier ones stay as they were" {
  var before = sample_state()
  before.correct(1)
  forged = Version { text: "Forged", written_at: Moment.epoch() }
  slip = each(0..6)
  is_saved = is_allowed_from(before, "ann", roles.curator, state => {
    state.correct(1)
    match slip {
      1 => _ = state.comments.update(1, comment => comment.version = 2)
      2 => state.earlier_versions.remove((1, 2))
      3 => state.earlier_versions.remove((1, 1))
      4 => state.earlier_versions.put((1, 1), forged)
      5 => state.earlier_versions.put((1, 2), forged)
      else => {}
    }
  })

  expect is_saved == (slip == 0)
}

test "a new reply quotes the latest version of what it answers, and then keeps to that" {
  var before = sample_state()
  before.correct(1)
  (id, version) = (each(1, 3), each<Int?>(none, 1, 2, 3))
  reply = Comment { ..comment_by("bo", "jaw"), parent: Parent { id, author_id: "ann", version } }
  expect is_allowed_from(before, "bo", roles.scholar, state => state.comments.put(2, reply))
    == (id == 1 and version == 2)

  before.comments.put(2, reply)
  is_saved = is_allowed_from(before, "bo", roles.scholar, state => {
    state.correct(2)
    _ = state.comments.update(2, it => it.parent = Parent { id, author_id: "ann", version: 2 })
  })

  expect is_saved == (version == 2)
}

fn State.withdraw(edit self, id: Int, by: Withdrawer) {
  was = @comments.get(id) else panic("no such comment")
  withdrawal = Withdrawal { by, last_movement: @last_movement() }
  @comments.put(id, Comment { ..was, text: none, withdrawal })
  _ = @earlier_versions.remove_range(:under(id))
}

test "only its author or a curator withdraws a comment, and it says which" {
  (member, role) = (each("ann", "bo"), each(roles.scholar, roles.researcher, roles.curator))
  by = each(Withdrawer.all)
  var before = sample_state()
  before.visitors.put("ann", Moment.epoch())
  expect is_allowed_from(before, member, role, state => state.withdraw(1, by))
    == if member == "ann" { by is :author } else { by is :curator and role == roles.curator }
}

test "a withdrawal leaves no version, and is final" {
  var before = sample_state()
  before.correct(1)
  first = before.earlier_versions.get((1, 1)) else panic("it was just corrected")
  expect is_allowed_from(before, "ann", roles.scholar, state => state.withdraw(1, :author))
  expect not is_allowed_from(before, "ann", roles.scholar, state => {
    state.withdraw(1, :author)
    state.earlier_versions.put((1, 1), first)
  })

  before.withdraw(1, :author)
  expect not is_allowed_from(before, "cora", roles.curator, state => state.withdraw(1, :curator))
  expect not is_allowed_from(before, "ann", roles.curator, state => {
    state.comments.put(1, Comment { ..comment_by("ann", "jaw"), version: 3 })
  })

  expect not is_allowed_from(before, "ann", roles.curator, state => {
    state.earlier_versions.put((1, 1), first)
  })
}

test "nobody comments in another's name" {
  expect is_allowed("bo", roles.scholar, state => state.comments.put(2, comment_by("bo", "jaw")))
  expect not is_allowed(
    "bo",
    roles.scholar,
    state => state.comments.put(2, comment_by("ann", "jaw")),
  )
}

test "a visitor pins no comment, and only a curator admits them" {
  var before = sample_state()
  before.visitors.put("bo", Moment.epoch())
  expect not is_allowed_from(before, "bo", roles.scholar, state => {
    state.comments.put(2, comment_by("bo", "jaw"))
  })

  (by, role) = (each("ann", "bo"), each(roles.scholar, roles.researcher, roles.curator))
  expect is_allowed_from(before, by, role, state => state.visitors.remove("bo"))
    == (role == roles.curator)
  expect is_allowed(by, role, state => state.visitors.put("bo", Moment.epoch()))
    == (role == roles.curator or by == "bo")
}

test "a fragment and a member each have a quota of comments" {
  extra = each(0, 1)
  fits_fragment = is_allowed("bo", roles.scholar, state => {
    for id in 2..=1_000 + extra { state.comments.put(id, comment_by("bo", "jaw")) }
  })

  fits_member = is_allowed("ann", roles.scholar, state => {
    for id in 2..=10_000 + extra { state.comments.put(id, comment_by("ann", "rib {id}")) }
  })

  expect fits_fragment == (extra == 0) and fits_member == (extra == 0)
}

test "a withdrawn comment still counts toward its author's quota" {
  var before = sample_state()
  for id in 2..=10_000 { before.comments.put(id, comment_by("ann", "rib {id}")) }
  before.withdraw(1, :author)
  expect not is_allowed_from(before, "ann", roles.scholar, state => {
    state.comments.put(10_001, comment_by("ann", "jaw"))
  })
}

test "a member marks comments only for themselves" {
  expect is_allowed("bo", roles.scholar, state => state.reads.put(("bo", 1, 1), Moment.epoch()))
  expect not is_allowed("bo", roles.curator, state => state.reads.put(("cy", 1, 1), Moment.epoch()))
}

test "a reconstruction belongs to the researcher who started it" {
  by_bo = reconstruction_by("bo")
  expect is_allowed("bo", roles.researcher, state => state.reconstructions.put("new", by_bo))
  expect not is_allowed("bo", roles.scholar, state => state.reconstructions.put("new", by_bo))
  expect not is_allowed("cy", roles.researcher, state => state.reconstructions.put("new", by_bo))
  expect not is_allowed("bo", roles.curator, state => state.reconstructions.put("upright", by_bo))
}

test "a member has a quota of reconstructions" {
  extra = each(0, 1)
  fits = is_allowed("rex", roles.researcher, state => {
    for i in 1..1_000 + extra { state.reconstructions.put("{i}", reconstruction_by("rex")) }
  })

  expect fits == (extra == 0)
}

test "only its author arranges a reconstruction" {
  expect is_allowed("rex", roles.researcher, state => state.pieces.remove(("upright", "skull")))
  expect not is_allowed("bo", roles.curator, state => state.pieces.remove(("upright", "skull")))
}

test "no piece is within itself, or within a missing assembly" {
  body: (Text, Text) = ("upright", "body")
  expect not is_allowed(
    "rex",
    roles.researcher,
    state => state.pieces.put(body, piece(none, "skull")),
  )
  expect not is_allowed(
    "rex",
    roles.researcher,
    state => state.pieces.put(body, piece(none, "tail")),
  )
  expect not is_allowed("rex", roles.researcher, state => state.pieces.remove(body))
}

test "an assembly can't take the pieces within it past the deepest level" {
  var before = sample_state()
  before.pieces.put(("upright", "1"), piece(none, none))
  for level in 2..=16 {
    before.pieces.put(("upright", "{level}"), piece(none, PieceName("{level - 1}")))
  }

  level = each(1..=16)
  fits = is_allowed_from(before, "rex", roles.researcher, state => {
    state.pieces.put(("upright", "body"), piece(none, PieceName("{level}")))
  })

  expect fits == (level <= 14)
}

test "a reconstruction has a quota of pieces, and a fragment has one of uses" {
  extra = each(0, 1)
  pieces_fit = is_allowed("rex", roles.researcher, state => {
    for i in 2..1_000 + extra { state.pieces.put(("upright", "{i}"), piece(none, none)) }
  })

  var before = sample_state()
  for i in 1..1_200 + extra { before.pieces.put(("{i}", "rib"), piece("rib", none)) }
  uses_fit = is_allowed_from(before, "rex", roles.researcher, state => {
    state.pieces.put(("upright", "rib"), piece("rib", none))
  })

  expect pieces_fit == (extra == 0) and uses_fit == (extra == 0)
}

// What all members draw on together: the comments on a fragment, and its uses in reconstructions.
type Shared = comments | uses

// Has a member take this many more of the rib's in one change, and returns whether that's allowed.
fn State.try_take(edit self, shared: Shared, member: Str, count: Int) -> Bool {
  var after = copy self, tx = saved_state.fake_tx(member, Moment.epoch(), roles.researcher)
  for _ in 0..count {
    match shared {
      :comments => after.comments.insert(after.last_comment() + 1, comment_by(member, "rib"))
      :uses => {
        id = "{after.reconstructions.size()}"
        after.reconstructions.insert(id, reconstruction_by(member))
        after.pieces.insert((id, "rib"), piece("rib", none))
      }
    }
  }

  saved_state.run_rules(self, after, edit tx)
  if tx.broken_rule is not none { return false }
  self = after
  true
}

// Takes more until the member has what they want, or is refused even one. Returns how many it took.
fn State.take_up_to(edit self, shared: Shared, member: Str, wanted: Int) -> Int {
  var taken = 0
  for step in [100, 10, 1] {
    while taken + step <= wanted and @try_take(shared, member, step) { taken += step }
  }

  taken
}

test "after the first 1,000 of a fragment's places, twenty members get ten each" {
  shared = each(Shared.all)
  var state = sample_state(), taken = List<Int>()
  for member in 0..22 { taken.push(state.take_up_to(shared, "{member}", 2_000)) }
  expect taken == [1_000] + List.filled(20, 10) + [0]
}

type Member = Int where 0 <= it < 10
type Wanted = Int where 0 <= it <= 1_100
type Turns = List<(Member, Wanted)> where it.size <= 5

test "whatever ten members take of a fragment, a newcomer can still have some" (
  shared: Shared,
  turns: Turns,
) {
  var state = sample_state()
  for (member, wanted) in turns { _ = state.take_up_to(shared, "{member}", wanted) }
  for member in 0..10 { _ = state.take_up_to(shared, "{member}", 2_000) }
  expect state.try_take(shared, "newcomer", 1)
}

fn watch_of(owner: Str) -> Private<Watch> {
  sphere = region.Sphere { center: region.Spot { x: 0, y: 0, z: 0 }, radius: 1 }
  Private(owner, Watch { reconstruction: "upright", region: :sphere(sphere), since: 0 })
}

test "a member changes only their own watches" {
  (key_owner, row_owner) = (each("ann", "bo"), each("ann", "bo"))
  is_saved = is_allowed("ann", roles.curator, state => {
    state.watches.put((key_owner, "1"), watch_of(row_owner))
    for number in 0..=1 { state.watch_stamps.put((key_owner, number), "new") }
  })

  expect is_saved == (key_owner == "ann" and row_owner == "ann")
}

test "starting or ending a watch takes a new stamp of its owner's" {
  var before = sample_state()
  before.watches.put(("ann", "1"), watch_of("ann"))
  for number in 0..=1 { before.watch_stamps.put(("ann", number), "old") }
  starts = each(false, true)
  stamped = each<(Text, Int)?>(none, ("bo", 2), ("ann", 2), ("ann", 3))
  is_saved = is_allowed_from(before, "ann", roles.scholar, state => {
    if starts {
      state.watches.put(("ann", "2"), watch_of("ann"))
    } else {
      state.watches.remove(("ann", "1"))
    }

    if stamped is some(key) { state.watch_stamps.put(key, "new") }
  })

  expect is_saved == (stamped == ("ann", 2))
}

test "a stamp of a member's watches is permanent" {
  var before = sample_state()
  for number in 0..=1 { before.watch_stamps.put(("ann", number), "old") }
  key: (Text, Int) = ("ann", each(0, 1))
  expect not is_allowed_from(before, "ann", 0, state => state.watch_stamps.put(key, "new"))
  expect not is_allowed_from(before, "ann", 0, state => state.watch_stamps.remove(key))
}

fn idle_movement() -> Movement {
  Movement {
    cause: :placed,
    fragment: "jaw",
    first_comment: 1,
    last_comment: 1,
    before: none,
    after: none,
  }
}

test "a movement is never edited or removed" {
  key: (Text, Int) = ("upright", 1)
  movement = idle_movement()
  expect is_allowed("rex", roles.researcher, state => state.movements.put(key, movement))

  var before = sample_state()
  before.movements.put(key, movement)
  expect not is_allowed_from(before, "rex", roles.curator, state => state.movements.remove(key))
}

test "a stamp goes on the newest movement, and is then permanent" {
  var before = sample_state()
  for number in 1..=2 { before.movements.put(("upright", number), idle_movement()) }
  number = each(1..=3)
  expect is_allowed_from(before, "", 0, state => state.movement_stamps.put(number, "new"))
    == (number == 2)

  before.movement_stamps.put(2, "old")
  expect not is_allowed_from(before, "", 0, state => state.movement_stamps.put(2, "new"))
  expect not is_allowed_from(before, "", 0, state => state.movement_stamps.remove(2))
}

test "new comments take the next ids" {
  ids = each<List<Int>>([2], [2, 3], [3], [0], [-1], [2, 4])
  is_in_order = is_allowed("bo", roles.scholar, state => {
    for id in ids { state.comments.put(id, comment_by("bo", "jaw")) }
  })

  expect is_in_order == (ids == [2] or ids == [2, 3])
}

test "new movements take the next numbers, across all reconstructions" {
  var before = sample_state()
  before.movements.put(("older", 1), idle_movement())
  (first, second) = (each(0..5), each(0..5))
  is_in_order = is_allowed_from(before, "rex", roles.researcher, state => {
    state.movements.put(("upright", first), idle_movement())
    state.movements.put(("sprawling", second), idle_movement())
  })

  expect is_in_order == ((first, second) is (2, 3) | (3, 2))
}

// ## The history of movements

// The sample, with the jaw in its skull, and also alone in another reconstruction.
fn arranged_state() -> State {
  var state = sample_state()
  state.fragments.put("rib", Fragment { name: "Rib", scan: "" })
  state.comments.put(2, comment_by("ann", "jaw"))
  state.comments.put(3, comment_by("ann", "jaw"))
  state.reconstructions.put("sprawling", reconstruction_by("rex"))
  state.pieces.put(("upright", "jaw"), piece("jaw", "skull"))
  state.pieces.put(("sprawling", "jaw"), piece("jaw", none))
  state
}

fn may_arrange(make_edit: fn(edit State)) -> Bool {
  is_allowed_from(arranged_state(), "rex", roles.researcher, make_edit)
}

fn Piece.at(self, x: geometry.Coordinate) -> Piece {
  Piece { ..self, pose: Pose { ..@pose, position: Point { x, y: 0, z: 0 } } }
}

fn State.pin_on_jaw(edit self) {
  id = @last_comment() + 1
  @comments.put(id, comment_by("rex", "jaw"))
  movements.record_comment(edit self, :pinned, "jaw", id)
}

test "a change can't move pins without recording it" {
  (name, changed) = each<(Text, Piece?)>(
    ("jaw", piece("jaw", "skull").at(1)),
    ("jaw", piece("jaw", "body")),
    ("jaw", piece("rib", "skull")),
    ("jaw", none),
    ("skull", piece(none, none)),
    ("body", piece(none, none).at(1)),
  )

  expect not may_arrange(state => match changed {
    some(row) => state.pieces.put(("upright", name), row)
    none => state.pieces.remove(("upright", name))
  })
}

test "nor can it place a fragment without recording it, unless that has no pins" {
  fragment = each("jaw", "rib")
  is_saved = is_allowed("rex", roles.researcher, state => {
    state.pieces.put(("upright", "new"), piece(fragment, "skull"))
  })

  expect is_saved == (fragment == "rib")
}

test "a new comment has to be recorded in each reconstruction that uses its fragment" {
  expect may_arrange(state => state.pin_on_jaw())
  expect not may_arrange(state => state.comments.put(4, comment_by("rex", "jaw")))
  expect not may_arrange(state => {
    state.pin_on_jaw()
    state.movements.remove(("upright", 2))
  })
}

test "a withdrawal has to be recorded in each reconstruction, for just that pin" {
  (id, recorded) = (each(1..=3), each(0..=3))
  is_saved = is_allowed_from(arranged_state(), "ann", roles.scholar, state => {
    if recorded > 0 {
      movements.record_comment(edit state, :withdrawn, "jaw", recorded)
    }

    state.withdraw(id, :author)
  })

  expect is_saved == (recorded == id)
}

test "a withdrawal can't be recorded as taking the fragment's other pins along" {
  id = each(1..=3)
  expect not is_allowed_from(arranged_state(), "ann", roles.scholar, state => {
    for i, reconstruction in ["upright", "sprawling"] {
      before = tree.poses(state, reconstruction, "jaw")
      state.movements.put((reconstruction, i + 1), Movement {
        ..idle_movement(),
        last_comment: 3,
        before,
      })
    }

    state.withdraw(id, :author)
  })
}

test "a withdrawn pin can't be left out of the movements that withdraw it" {
  expect not is_allowed_from(arranged_state(), "ann", roles.scholar, state => {
    state.withdraw(2, :author)
    movements.record_comment(edit state, :withdrawn, "jaw", 2)
  })
}

test "a move has to be recorded once, and as it happened" {
  was = tree.poses(arranged_state(), "upright", "jaw")
  now = [was[0], was[1], piece(none, none).at(1).pose]
  right = Movement {
    cause: :moved,
    fragment: "jaw",
    first_comment: 1,
    last_comment: 3,
    before: was,
    after: copy now[..],
  }

  recorded = each<List<(Text, Movement)>>(
    [("upright", right)],
    [("upright", right), ("upright", right)],
    [("sprawling", right)],
    [("upright", right), ("sprawling", right)],
    [("upright", Movement { ..right, fragment: "rib" })],
    [("upright", Movement { ..right, before: none })],
    [("upright", Movement { ..right, after: copy now[..2] })],
    [("upright", Movement { ..right, first_comment: 2 })],
    [("upright", Movement { ..right, last_comment: 2 })],
    [("upright", Movement { ..right, last_comment: 4 })],
    [("upright", right), ("upright", Movement { ..right, first_comment: 2, last_comment: 2 })],
  )

  is_saved = may_arrange(state => {
    state.pieces.put(("upright", "body"), piece(none, none).at(1))
    for i, (id, movement) in recorded { state.movements.put((id, i + 1), movement) }
  })

  expect is_saved == (recorded.size == 1 and recorded[0] == ("upright", right))
}

test "one change may move and pin several times, in any order" {
  steps = List.filled_by(3, _ => each(0..4))
  expect may_arrange(state => {
    for i, step in steps {
      match step {
        0 => state.pin_on_jaw()
        1 => layout.place(edit state, "upright", "body", piece(none, none).at(i))
        2 => layout.place(edit state, "upright", "jaw", piece("jaw", "body").at(i))
        else => if state.pieces.has(("upright", "jaw")) {
          layout.remove(edit state, "upright", "jaw")
        }
      }
    }
  })
}
