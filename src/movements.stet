// Keeps the history from which notices.stet works out what to tell each watcher. Whatever changes
// where pins are has to call this, in the same change, or `State.rules` refuses that.
import ./geometry { Pose }
import ./state { Cause, Movement, State }
import ./tree

// Records that a fragment was placed, moved or removed, along with all the pins that it has now.
pub fn record_piece(
  edit state: State,
  reconstruction: Str,
  fragment: Str,
  take before: List<Pose>?,
  take after: List<Pose>?,
) {
  if before == after or state.comments.count_by(it => it.fragment, fragment) == 0 { return }

  cause: Cause = if before is none { :placed } else if after is none { :removed } else { :moved }
  last_comment = state.last_comment()
  movement = Movement { cause, fragment, first_comment: 1, last_comment, before, after }
  append(edit state, reconstruction, movement)
}

// Records what has happened to one comment, in each reconstruction that uses its fragment.
pub fn record_comment(edit state: State, cause: Cause, fragment: Str, comment_id: Int) {
  for (reconstruction, name) in state.pieces.all_by(it => it.fragment).under(fragment).keys() {
    poses = tree.poses(state, reconstruction, name)
    append(edit state, reconstruction, Movement {
      cause,
      fragment,
      first_comment: comment_id,
      last_comment: comment_id,
      before: if cause is :pinned { none } else { poses },
      after: if cause is :withdrawn { none } else { poses },
    })
  }
}

fn append(edit state: State, reconstruction: Str, take movement: Movement) {
  state.movements.insert((reconstruction, state.last_movement() + 1), movement)
}
