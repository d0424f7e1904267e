// Checks, for `State.rules`, that a change's movements tell just what it did to the pins.
//
// It works from the rows that changed, and not from what layout.stet or movements.stet meant to do.
// So it also holds a later route to the rule, even one that makes several moves at once.
import ./geometry { Pose }
import ./state { Movement, State }
import ./tree

// A reconstruction and a fragment, which need not be in it.
type Use = (Text, Text)

// Whether the new movements take each pin, in each reconstruction, from where it was to where it
// is.
pub fn is_true_to(before: State, after: State) -> Bool {
  var changed = Map<Text, List<Int>>()  // the comments that are new or edited, by fragment
  _ = after.comments.all_changes(before.comments, (id, _, comment) => {
    if comment is some(row) { changed.get_or_insert(row.fragment, []).push(id) }
    true
  })

  var to_check = new_movements(before, after)
  for use in moved_fragments(before, after) { _ = to_check.get_or_insert(use, []) }
  for fragment, _ in changed {
    for (reconstruction, _) in after.pieces.all_by(it => it.fragment).under(fragment).keys() {
      _ = to_check.get_or_insert((reconstruction, fragment), [])
    }
  }

  to_check.all((use, movements) => {
    its_changed: List<Int> = changed.get(use.1) else []
    (starts, ends) = (poses(before, use), poses(after, use))

    had_pins = before.comments.count_by(it => it.fragment, use.1)
    has_unchanged = had_pins > its_changed.count(id => is_pinned(before, id))

    // Each movement has all the unchanged comments or none, so one id can stand for them all.
    var stand_in = 1
    while its_changed.has(stand_in) { stand_in += 1 }

    movements.all(movement => has_fitting_range(movement, its_changed, before, after))
      and (not has_unchanged or leads(movements, stand_in, starts, ends))
      and its_changed.all(id => {
        leads(movements, id, if_pinned(before, id, starts), if_pinned(after, id, ends))
      })
  })
}

// This is false if the comment isn't there yet, or has been withdrawn.
fn is_pinned(state: State, id: Int) -> Bool {
  state.comments.read(id, comment => not comment.is_withdrawn()) else false
}

fn if_pinned(state: State, id: Int, poses: List<Pose>?) -> List<Pose>? {
  if is_pinned(state, id) { poses } else { none }
}

// A range that went past the newest comment would later tell of pins that weren't there.
fn has_fitting_range(movement: Movement, changed: [Int], before: State, after: State) -> Bool {
  Movement { first_comment, last_comment, .. } = movement
  has_all_older = first_comment == 1 and last_comment >= before.last_comment()
  has_only_changed = first_comment > before.last_comment()
    or (first_comment == last_comment and changed.has(first_comment))
  (has_all_older or has_only_changed) and last_comment <= after.last_comment()
}

// Whether the movements that have this comment lead from `start` to `end`, with no jump.
fn leads(movements: [Movement], comment: Int, start: List<Pose>?, end: List<Pose>?) -> Bool {
  var reached = start
  for movement in movements {
    if comment < movement.first_comment or comment > movement.last_comment { continue }
    if movement.before != reached { return false }
    reached = movement.after
  }

  reached == end
}

// Each use's are in the order of their numbers.
fn new_movements(before: State, after: State) -> Map<Use, List<Movement>> {
  var added = List<(Int, Text, Movement)>()
  _ = after.movements.all_changes(before.movements, ((reconstruction, number), _, movement) => {
    if movement is some(row) { added.push((number, reconstruction, row)) }
    true
  })

  added.sort_by_int(row => row.0)
  var by_use = Map<Use, List<Movement>>()
  for (_, reconstruction, movement) in take added {
    by_use.get_or_insert((reconstruction, movement.fragment), []).push(movement)
  }

  by_use
}

// Returns each fragment whose piece has changed, or is now within one that has.
fn moved_fragments(before: State, after: State) -> List<Use> {
  var uses = List<Use>()
  for key in moved_pieces(before, after) {
    if before.pieces.get(key)?.fragment is some(fragment) { uses.push((key.0, fragment)) }
    if after.pieces.get(key)?.fragment is some(fragment) { uses.push((key.0, fragment)) }
  }

  uses
}

// Returns the keys of the pieces that have been added, edited or removed, and of all that's now
// within those.
fn moved_pieces(before: State, after: State) -> Set<(Text, Text)> {
  var found = Set<(Text, Text)>(), to_visit = List<(Text, Text)>()
  _ = after.pieces.all_changes(before.pieces, (key, _, _) => {
    to_visit.push(key)
    true
  })

  while to_visit.pop() is some(key) {
    if found.has(key) { continue }
    to_visit.append(after.pieces.all_with_key(it => it.within, key).keys())
    found.add(key)
  }

  found
}

// Returns none if the fragment isn't in the reconstruction.
fn poses(state: State, use: Use) -> List<Pose>? {
  (reconstruction, fragment) = use
  keys = state.pieces.all_with_key(it => it.fragment, (fragment, reconstruction)).keys()
  (_, name) = try keys.first()
  lineage = try tree.lineage(state, reconstruction, name)
  lineage.map(((_, pose)) => pose)
}
