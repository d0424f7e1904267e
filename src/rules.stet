// The rules that every change to the saved data has to follow.
//
// "Rule 3" below is rule 3 in NOTES.md, so search for a number to find its checks. Rules 4, 10, 15
// and 16 aren't about which changes can be saved, and have none here. README.md names the files
// that have each rule's claims.
//
// `guard_rule` tests a rule at every change. `keeps_rule` does too, and with the `proved require`
// after it, no route can break the rule.
part of state

import server/saved_state { Tx }
import ./cursors
import ./history
import ./quotas
import ./roles
import ./tree
import ./versions

pub State is saved_state.Stored {
  keeps_members = true

  fn add_to_change(before: State, edit after: State, edit tx: Tx) {
    if after.last_movement() > before.last_movement() {
      cursors.stamp_movements(edit after, edit tx)
    }
  }

  // This runs after every change, whichever route made it. If a rule is broken, nothing is saved.
  fn rules(before: State, after: State, edit tx: Tx) {
    // A new table won't compile until it's listed here.
    State {
      fragments: _,
      comments: _,
      earlier_versions: _,
      reads: _,
      reconstructions: _,
      pieces: _,
      watches: _,
      watch_stamps: _,
      movements: _,
      movement_stamps: _,
      visitors: _,
    } = after

    // Keep the stamps first. The proof that they stay isn't found after the rules on comments.
    guard_stamps(before, after, edit tx)
    guard_watches(before, after, edit tx)
    guard_roles(before, after, edit tx)
    guard_comments(before, after, edit tx)
    guard_corrections(before, after, edit tx)
    guard_withdrawals(before, after, edit tx)
    guard_marks(before, after, edit tx)
    guard_pieces(before, after, edit tx)
    guard_movements(before, after, edit tx)
    quotas.guard(before, after, edit tx)

    if not tx.skips_proof {
      // Rule 3: a cursor and a movement's range of ids can't skip anything.
      proved require if before.has_numbered_comments() { after.has_numbered_comments() }
      proved require if before.has_numbered_movements() { after.has_numbered_movements() }

      // Rule 14: the version that a reply quotes keeps its words.
      proved require keeps_what_was_said(before, after)
    }
  }
}

fn guard_stamps(before: State, after: State, edit tx: Tx) {
  State { movement_stamps, watch_stamps, .. } = after

  // Rule 11: a cursor's stamp stands for one history of movements.
  stamps_stay = movement_stamps.all_old_rows(before.movement_stamps, _ => false)
  kept_stamps_stay = tx.keeps_rule("a stamp is never edited or removed", stamps_stay)
  proved require kept_stamps_stay

  on_newest = movement_stamps.all_changes(
    before.movement_stamps,
    (number, _, _) => number == after.last_movement(),
  )
  tx.guard_rule("a stamp goes on the newest movement", on_newest)

  // Rule 11: its other stamp stands for one history of its member's watches.
  watch_stamps_stay = watch_stamps.all_old_rows(before.watch_stamps, _ => false)
  kept_watch_stamps_stay =
    tx.keeps_rule("a stamp of a member's watches is never edited or removed", watch_stamps_stay)
  proved require kept_watch_stamps_stay
}

fn guard_watches(before: State, after: State, edit tx: Tx) {
  State { watches, watch_stamps, .. } = after

  // Rule 7.
  own_watches = watches.all_changes(before.watches, ((owner, _), _, watch) => {
    owner == tx.user_id and (watch?.owner else owner) == owner
  })

  kept_own_watches = tx.keeps_rule("a member changes only their own watches", own_watches)
  proved require kept_own_watches

  // Rule 11.
  is_stamped = watches.all_changes(before.watches, ((owner, _), _, _) => {
    newest = (owner, cursors.last_watch_change(after, owner))
    newest.1 > 0 and watch_stamps.has(newest) and not before.watch_stamps.has(newest)
  })

  kept_is_stamped = tx.keeps_rule("each change to a member's watches adds a stamp", is_stamped)
  proved require kept_is_stamped
}

fn guard_roles(before: State, after: State, edit tx: Tx) {
  State { fragments, reconstructions, visitors, .. } = after

  // Rule 6.
  by_curators = fragments.all_changes(before.fragments, (_, old_fragment, _) => {
    old_fragment is none and tx.role >= roles.curator
  })

  kept_by_curators =
    tx.keeps_rule("only a curator registers a fragment, and it's then permanent", by_curators)
  proved require kept_by_curators

  by_researchers = reconstructions.all_changes(before.reconstructions, (_, old_row, new_row) => {
    old_row is none and new_row?.author_id == tx.user_id and tx.role >= roles.researcher
  })

  kept_by_researchers =
    tx.keeps_rule("a reconstruction belongs to the researcher who started it", by_researchers)
  proved require kept_by_researchers

  // Rule 8.
  curators_admit = visitors.all_changes(before.visitors, (id, _, since) => {
    tx.role >= roles.curator or (id == tx.user_id and since is not none)
  })

  kept_curators_admit =
    tx.keeps_rule("only a curator admits a visitor, or makes someone else one", curators_admit)
  proved require kept_curators_admit
}

fn guard_comments(before: State, after: State, edit tx: Tx) {
  State { comments, .. } = after

  // Rule 1. Rule 14 needs it too, since it fixes which version a reply quotes.
  pins_stay = comments.all_changes(before.comments, (_, old_row, new_row) => {
    was = old_row else return true
    new_row is some(now) and now.is_pinned_as(was)
  })

  kept_pins_stay = tx.keeps_rule("a comment is never moved, reassigned or removed", pins_stay)
  proved require kept_pins_stay

  // Rule 3: a movement names its pins by a range of ids.
  comments_in_order = comments.all_changes(before.comments, (id, old_row, _) => {
    old_row is not none or before.last_comment() < id <= after.last_comment()
  })

  kept_comments_in_order = tx.keeps_rule("new comments take the next ids", comments_in_order)
  proved require kept_comments_in_order

  // Rule 8.
  by_admitted = comments.all_changes(before.comments, (_, old_row, new_row) => {
    not before.visitors.has(tx.user_id) or (old_row is not none and new_row?.withdrawal is not none)
  })

  kept_by_admitted = tx.keeps_rule("a visitor pins or corrects no comment", by_admitted)
  proved require kept_by_admitted

  // Rule 9.
  is_signed = comments.all_new_values(before.comments, it => it.author_id, id => id == tx.user_id)
  kept_is_signed = tx.keeps_rule("a comment's author is whoever pinned it", is_signed)
  proved require kept_is_signed

  // Rule 14.
  quotes_latest = comments.all_changes(before.comments, (_, old_row, new_row) => {
    parent = new_row?.parent else return true
    old_row is not none
      or (before.comments.get(parent.id) is some(answered) and parent.version == answered.version)
  })

  kept_quotes_latest =
    tx.keeps_rule("a new reply quotes the latest version of what it answers", quotes_latest)
  proved require kept_quotes_latest
}

// Whether all that can never change about a comment is the same.
fn Comment.is_pinned_as(self, other: Comment) -> Bool {
  Comment { text, version, corrected_at, withdrawal, .. } = self
  self == Comment { ..other, text, version, corrected_at, withdrawal }
}

fn guard_corrections(before: State, after: State, edit tx: Tx) {
  State { comments, earlier_versions, .. } = after

  // Rule 13.
  authors_correct = comments.all_changes(before.comments, (id, old_row, new_row) => {
    was = old_row else return true
    if new_row?.withdrawal is not none { return true }
    was.author_id == tx.user_id
      and new_row?.version == was.version + 1
      and earlier_versions.get((id, was.version)) == was.latest()
  })

  kept_authors_correct =
    tx.keeps_rule("only its author corrects a comment, by adding a version", authors_correct)
  proved require kept_authors_correct

  // Rule 14: a quote is read from these versions.
  versions_stay = earlier_versions.all_changes(before.earlier_versions, ((id, number), _, row) => {
    if row is none { return comments.get(id)?.withdrawal is not none }
    before.comments.get(id) is some(was)
      and number == was.version
      and row == was.latest()
      and comments.get(id)?.version == number + 1
  })

  kept_versions_stay = tx.keeps_rule("an earlier version is what the comment said", versions_stay)
  proved require kept_versions_stay
}

fn guard_withdrawals(before: State, after: State, edit tx: Tx) {
  State { comments, earlier_versions, .. } = after

  // Rule 13.
  may_withdraw = comments.all_changes(before.comments, (_, _, row) => {
    comment = row else return true
    match comment.withdrawal?.by {
      some(:author) => comment.author_id == tx.user_id
      some(:curator) => comment.author_id != tx.user_id and tx.role >= roles.curator
      none => true
    }
  })

  kept_may_withdraw =
    tx.keeps_rule("only its author or a curator withdraws a comment", may_withdraw)
  proved require kept_may_withdraw

  // Rule 12. The `where` on `Comment` adds that a withdrawn one has no text.
  is_final = comments.all_old_rows(before.comments, was => not was.is_withdrawn())
  kept_is_final = tx.keeps_rule("a withdrawn comment never changes", is_final)
  proved require kept_is_final

  is_erased = comments.all_changes(before.comments, (id, _, row) => {
    row?.withdrawal is none or earlier_versions.count_under(id) == 0
  })

  kept_is_erased = tx.keeps_rule("a withdrawn comment has no earlier versions", is_erased)
  proved require kept_is_erased

  // Rule 2. Rule 3 needs it too, so that earlier notices stay as they were.
  ends_now = comments.all_changes(before.comments, (_, _, row) => {
    withdrawal = row?.withdrawal else return true
    withdrawal.last_movement == after.last_movement()
  })

  tx.guard_rule("a withdrawn pin is in the movements so far, and in no later one", ends_now)
}

fn guard_marks(before: State, after: State, edit tx: Tx) {
  State { reads, .. } = after

  // Rule 5.
  own_reads = reads.all_changes(before.reads, ((reader_id, _, _), _, _) => reader_id == tx.user_id)
  kept_own_reads = tx.keeps_rule("a member marks comments only for themselves", own_reads)
  proved require kept_own_reads
}

fn guard_pieces(before: State, after: State, edit tx: Tx) {
  State { reconstructions, pieces, .. } = after

  // Rule 6.
  by_author = pieces.all_changes(before.pieces, ((id, _), _, _) => {
    reconstructions.get(id)?.author_id == tx.user_id
  })

  kept_by_author = tx.keeps_rule("only its author arranges a reconstruction", by_author)
  proved require kept_by_author

  // Rule 2: a pin has a position only if the pieces form a tree.
  is_tree = pieces.all_changes(before.pieces, (key, _, piece) => match piece {
    some(_) => tree.lineage(after, key.0, key.1) is some(found)
      and tree.has_room_within(after, key, tree.max_depth - found.size)
    none => pieces.count_by(it => it.within, key) == 0
  })

  tx.guard_rule("no piece is within itself or a missing assembly, or is too deep", is_tree)
}

fn guard_movements(before: State, after: State, edit tx: Tx) {
  State { movements, .. } = after

  // Rule 3: notices are worked out from the movements.
  history_stays = movements.all_old_rows(before.movements, _ => false)
  kept_history_stays = tx.keeps_rule("a movement is never edited or removed", history_stays)
  proved require kept_history_stays

  tx.guard_rule("new movements take the next numbers", movements_are_in_order(before, after))

  tx.guard_rule("the movements tell just how pins have moved", history.is_true_to(before, after))
}

// A movement with an earlier number would be behind some watcher's cursor, and one that shares its
// number could be skipped when a batch of notices ends there.
fn movements_are_in_order(before: State, after: State) -> Bool {
  var numbers = List<Int>()
  _ = after.movements.all_changes(before.movements, ((_, number), _, _) => {
    numbers.push(number)
    true
  })

  first = before.last_movement() + 1
  numbers.sorted() == List.filled_by(numbers.size, i => first + i)
}

// ## Terms for the proofs at the end of `State.rules`

// Each version that a comment had still has the same words, unless the comment is now withdrawn.
spec fn keeps_what_was_said(before: State, after: State) -> Bool {
  every id: Int {
    every version: Int {
      if before.comments.row(id) is some(was) and version <= was.version {
        after.comments.row(id)?.withdrawal is not none
          or versions.said(after, id, version) == versions.said(before, id, version)
      }
    }
  }
}

// The comments' ids are just 1, 2 and so on, up to how many there are.
spec fn State.has_numbered_comments(self) -> Bool {
  every id: Int {
    (@comments.row(id) is not none) == (1 <= id <= @comments.count_in(:all))
  }
}

// The movements' numbers are between 1 and how many there are, and no two are the same. So none is
// left out.
spec fn State.has_numbered_movements(self) -> Bool {
  every key: (Text, Int) {
    if @movements.row(key) is not none {
      1 <= key.1 <= @movements.count_in(:all) and every other: Text {
        if @movements.row((other, key.1)) is not none { other == key.0 }
      }
    }
  }
}

pub proof fn a_new_server_is_numbered() {
  claim State {}.has_numbered_comments() and State {}.has_numbered_movements()
}
