// Reads the tree that a reconstruction's pieces form, whose branches are assemblies. layout.stet
// changes it.
import ./geometry { Pose }
import ./state { State }

pub const max_depth = 16  // a piece and the assemblies around it

// Returns a piece and the assemblies around it, from the inside out, each with its name. Returns
// none if one is missing or there are too many, as there would be in a cycle.
pub fn lineage(state: State, reconstruction: Str, name: Str) -> List<(Text, Pose)>? {
  claim (result is not none) == is_rooted(state, reconstruction, name, max_depth)
  claim if result is some(found) {
    found.map(((_, pose)) => pose) == poses_outward(state, reconstruction, name, max_depth)
  }

  var found = List<(Text, Pose)>(), next: Text = name
  while found.size < max_depth {
    invariant is_rooted(state, reconstruction, name, max_depth)
      == is_rooted(state, reconstruction, next, max_depth - found.size)
    invariant poses_outward(state, reconstruction, name, max_depth)
      == found.map(((_, pose)) => pose)
        + poses_outward(state, reconstruction, next, max_depth - found.size)

    piece = try state.pieces.get((reconstruction, next))
    found.push((next, piece.pose))
    next = piece.within else return found
  }

  none
}

// The poses that carry a stored piece's points into its reconstruction.
pub fn poses(state: State, reconstruction: Str, name: Str) -> List<Pose> {
  claim is_rooted(state, reconstruction, name, max_depth)
  claim result == poses_outward(state, reconstruction, name, max_depth)

  found = lineage(state, reconstruction, name) else panic("every piece has a lineage")
  found.map(((_, pose)) => pose)
}

// Whether the piece and all that's around it exist, and take up no more than this many levels.
pub spec fn is_rooted(state: State, reconstruction: Str, name: Str, levels: Int) -> Bool {
  decreases levels

  if levels <= 0 { return false }
  piece = state.pieces.row((reconstruction, name)) else return false
  assembly = piece.within else return true
  is_rooted(state, reconstruction, assembly, levels - 1)
}

// The piece's own pose, then that of the assembly that it's within, and so on.
pub spec fn poses_outward(state: State, reconstruction: Str, name: Str, levels: Int) -> [Pose] {
  decreases levels

  if levels <= 0 { return [] }
  piece = state.pieces.row((reconstruction, name)) else return []
  assembly = piece.within else return [piece.pose]
  [piece.pose] + poses_outward(state, reconstruction, assembly, levels - 1)
}

// Whether the pieces within this one take up no more than this many levels.
pub fn has_room_within(state: State, key: (Text, Text), levels: Int) -> Bool {
  within = state.pieces.all_with_key(it => it.within, key).keys()

  // allow(may-not-terminate): `levels` starts below `max_depth`, and counts down.
  within.all(inner => levels > 0 and has_room_within(state, inner, levels - 1))
}
