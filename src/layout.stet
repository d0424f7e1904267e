// Places and removes a reconstruction's pieces so that they stay a tree, and lists its fragments.
import error
import ./geometry { Pose }
import ./movements
import ./state { Piece, State }
import ./tree { max_depth }

// A fragment, and the poses that carry its points into a reconstruction.
pub data Placed { fragment: Text, poses: List<Pose> }

// Whether the piece with this name is that fragment, and has those poses.
pub spec fn is_piece(state: State, reconstruction: Str, name: Str, placed: Placed) -> Bool {
  state.pieces.row((reconstruction, name))?.fragment == placed.fragment
    and tree.is_rooted(state, reconstruction, name, max_depth)
    and placed.poses == tree.poses_outward(state, reconstruction, name, max_depth)
}

// Returns all of a reconstruction's fragments, in the order of their ids.
pub fn fragments(state: State, reconstruction: Str) -> List<Placed> {
  claim every placed in result {
    any name: Text { is_piece(state, reconstruction, name, placed) }
  }

  claim every name: Text {
    if state.pieces.row((reconstruction, name))?.fragment is not none {
      any placed in result { is_piece(state, reconstruction, name, placed) }
    }
  }

  var found = List<Placed>()
  for row in state.pieces.all().under(reconstruction) {
    invariant every name: Text {
      if state.pieces.row((reconstruction, name))?.fragment is not none {
        _rest.rows_left().has((reconstruction, name))
          or any placed in found { is_piece(state, reconstruction, name, placed) }
      }
    }

    fragment = row.value().fragment else continue
    found.push(Placed { fragment, poses: tree.poses(state, reconstruction, row.key().1) })
  }

  found.sort_by(placed => placed.fragment[..])
  found
}

// Returns the fragments that move with a piece, which are none if there's no such piece.
fn fragments_within(state: State, reconstruction: Str, name: Str) -> List<Placed> {
  var found = List<Placed>(), to_visit: List<Text> = [name]
  while to_visit.pop() is some(next) {
    if state.pieces.get((reconstruction, next))?.fragment is some(fragment) {
      found.push(Placed { fragment, poses: tree.poses(state, reconstruction, next) })
    }

    to_visit.append(children(state, reconstruction, next))
  }

  found
}

// Adds a piece, or moves one along with all that's within it.
pub fn place(edit state: State, reconstruction: Str, name: Str, piece: Piece) {
  // The proof of `State.rules` needs this.
  claim identical(state.movement_stamps, old state.movement_stamps)

  if state.pieces.get((reconstruction, name)) is some(existing) {
    if existing.fragment != piece.fragment {
      fail error.conflict("A piece can't change which fragment it is.", code: "other_fragment")
    }
  } else if piece.fragment is some(fragment) {
    check_unused(state, reconstruction, fragment)
  }

  if piece.within is some(assembly) { check_fits_within(state, reconstruction, name, assembly) }

  before = Map.of(fragments_within(state, reconstruction, name), it => (it.fragment, it.poses))
  state.pieces.put((reconstruction, name), piece)
  for Placed { fragment, poses } in fragments_within(state, reconstruction, name) {
    movements.record_piece(edit state, reconstruction, fragment, before.get(fragment), poses)
  }
}

pub fn remove(edit state: State, reconstruction: Str, name: Str) {
  // The proof of `State.rules` needs this.
  claim identical(state.movement_stamps, old state.movement_stamps)

  if not state.pieces.has((reconstruction, name)) { fail error.not_found() }
  if not children(state, reconstruction, name).is_empty() {
    fail error.conflict("The assembly still has pieces.", code: "not_empty")
  }

  for Placed { fragment, poses } in fragments_within(state, reconstruction, name) {
    movements.record_piece(edit state, reconstruction, fragment, poses, none)
  }

  state.pieces.remove((reconstruction, name))
}

fn check_unused(state: State, reconstruction: Str, fragment: Str) {
  if not state.fragments.has(fragment) {
    fail error.conflict("There is no such fragment.", code: "no_fragment")
  }

  if state.pieces.all_by(it => it.fragment).under((fragment, reconstruction)).count() > 0 {
    fail error.conflict("Another piece already is that fragment.", code: "fragment_in_use")
  }
}

fn check_fits_within(state: State, reconstruction: Str, name: Str, assembly: Str) {
  if state.pieces.get((reconstruction, assembly)) is not some(Piece { fragment: none, .. }) {
    fail error.conflict("There is no such assembly.", code: "no_assembly")
  }

  around = tree.lineage(state, reconstruction, assembly) else panic("every piece has a lineage")
  if around.any(((outer, _)) => outer == name) {
    fail error.conflict("An assembly can't be within itself.", code: "cycle")
  }

  if around.size + height(state, reconstruction, name) > max_depth {
    fail error.conflict("The assemblies would be nested too deeply.", code: "too_deep")
  }
}

fn children(state: State, reconstruction: Str, name: Str) -> List<Text> {
  state.pieces.all_with_key(it => it.within, (reconstruction, name)).keys().map(key => key.1)
}

// How many levels a piece takes up, counting its own.
fn height(state: State, reconstruction: Str, name: Str) -> Int {
  // allow(may-not-terminate): `State.rules` refuses a cycle, and `place` limits the depth.
  heights = children(state, reconstruction, name).map(child => height(state, reconstruction, child))
  1 + (heights.max() else 0)
}
