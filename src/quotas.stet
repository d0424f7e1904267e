// The quotas that keep one member from filling the server, and bound the work that a move causes.
import server/saved_state { Tx }
import ./state { State }

const max_comments_per_fragment = 1_200
const max_comments_per_member = 10_000
pub const max_versions_per_comment = 20
pub const max_watches_per_member = 100
const max_reconstructions_per_member = 1_000
const max_reconstructions_per_fragment = 1_200
const max_pieces_per_reconstruction = 1_000

// All members share a fragment's two quotas. So that a few can't use one up, its last places are
// kept for those who end up with a small share.
const reserved_places = 200
const small_share = 10

// `State.rules` calls this after every change. A request can run into these, so each has a message,
// which is sent with a 409.
pub fn guard(before: State, after: State, edit tx: Tx) {
  State { comments, reconstructions, pieces, watches, .. } = after

  fragment_has_room = comments.all_new_values(
    before.comments,
    it => it.fragment,
    id => {
      fits_shared_quota(comments.count_by(it => it.fragment, id), max_comments_per_fragment, () => {
        rows = comments.all_with_key(it => it.fragment, id)
        rows.map(row => row.value().author_id == tx.user_id).count(is_own => is_own)
      })
    },
  )

  tx.guard_rule(
    "comments on a fragment",
    fragment_has_room,
    message: "The fragment has too many comments.",
  )

  author_has_room = comments.count_by(it => it.author, tx.user_id) <= max_comments_per_member
  tx.guard_rule("a member's comments", author_has_room, message: "You have too many comments.")

  tx.guard_rule(
    "a comment's versions",
    comments.all_new_values(
      before.comments,
      it => it.version,
      it => it <= max_versions_per_comment,
    ),
    message: "The comment has too many versions.",
  )

  tx.guard_rule(
    "a member's reconstructions",
    reconstructions.count_by(it => it.author, tx.user_id) <= max_reconstructions_per_member,
    message: "You have too many reconstructions.",
  )

  watches_fit = watches.count_under(tx.user_id) <= max_watches_per_member
  tx.guard_rule("a member's watches", watches_fit, message: "You have too many watches.")

  pieces_fit = pieces.all_changes(before.pieces, ((id, _), _, _) => {
    pieces.count_under(id) <= max_pieces_per_reconstruction
  })

  tx.guard_rule(
    "a reconstruction's pieces",
    pieces_fit,
    message: "The reconstruction has too many pieces.",
  )

  uses_fit = pieces.all_new_values(
    before.pieces,
    it => it.fragment,
    fragment => {
      id = fragment else return true
      total = pieces.all_by(it => it.fragment).under(id).count()
      fits_shared_quota(total, max_reconstructions_per_fragment, () => {
        uses = pieces.all_by(it => it.fragment).under(id).keys()
        uses.count(((used_in, _)) => reconstructions.get(used_in)?.author_id == tx.user_id)
      })
    },
  )

  tx.guard_rule(
    "a fragment's uses",
    uses_fit,
    message: "Too many reconstructions use the fragment.",
  )
}

// `total` and the member's own count both include what they're adding.
fn fits_shared_quota(total: Int, quota: Int, count_own: fn() -> Int) -> Bool {
  total <= quota - reserved_places or (total <= quota and count_own() <= small_share)
}
