// The stored data, and the rules that every change to it has to follow.
import codec
import sha256
import server/private_rows { Private }
import server/saved_state { Tx }
import server/store
import ./geometry { Distance, Point, Pose }
import ./history
import ./quotas
import ./region { Region }
import ./roles
import ./tree

pub type Name = Text
  where not it.is_blank() and it.char_count() <= 200, "must have 1 to 200 characters"

// Where a fragment's scan can be found, such as a URL or a catalog number.
pub type ScanReference = Text where it.char_count() <= 2_000, "must have at most 2,000 characters"

pub data Fragment { name: Name, scan: ScanReference }

pub type CommentText = Text
  where not it.is_blank() and it.char_count() <= 2_000, "must have 1 to 2,000 characters"

// The comment that a reply answers. Its author is kept here, so that an index can find their
// replies. `version` is the one that the reply quotes, or none if it's from before there were
// quotes. The words aren't copied here, so a withdrawal leaves none behind.
pub data Parent { id: Int, author_id: Text, version: Int? = none }

pub type Withdrawer = author | curator

// Movements up to `last_movement` still have the pin, so that their notices stay as they were.
pub data Withdrawal { by: Withdrawer, last_movement: Int }

// `point` is in the fragment's own coordinates. Where it is in a reconstruction is never stored.
pub data Comment {
  fragment: Text,
  point: Point,
  text: CommentText?,
  author_id: Text,
  author_name: Text,
  posted_at: Moment,
  parent: Parent? = none,
  version: Int = 1,
  corrected_at: Moment? = none,
  withdrawal: Withdrawal? = none,
} where (text is none) == (withdrawal is not none)

pub fn Comment.is_withdrawn(self) -> Bool { @withdrawal is not none }

pub data Version { text: CommentText, written_at: Moment }

pub fn Comment.latest(self) -> Version? {
  Version { text: try @text, written_at: @corrected_at else @posted_at }
}

// Whether all that can never change about a comment is the same.
fn Comment.is_pinned_as(self, other: Comment) -> Bool {
  Comment { text, version, corrected_at, withdrawal, .. } = self
  self == Comment { ..other, text, version, corrected_at, withdrawal }
}

// Only the first two have the comments that are withdrawn.
pub data CommentIndexes {
  author: store.Index<Text>,
  ever_on: store.Index<Text>,  // by fragment
  fragment: store.Index<Text>,
  answered: store.Index<Text>,  // by the parent's author, if that's someone else
}

pub CommentIndexes is store.Indexes<Int, Comment> {
  fn add_keys(edit self, _id: Int, comment: Comment) {
    @author.add(comment.author_id)
    @ever_on.add(comment.fragment)
    if comment.is_withdrawn() { return }

    @fragment.add(comment.fragment)
    if comment.parent is some(parent) and parent.author_id != comment.author_id {
      @answered.add(parent.author_id)
    }
  }
}

// Pins that are at most `discussion_radius` apart are in the same discussion.
pub data Reconstruction {
  name: Name,
  author_id: Text,
  author_name: Text,
  discussion_radius: Distance,
}

pub data ReconstructionIndexes { author: store.Index<Text> }

pub ReconstructionIndexes is store.Indexes<Text, Reconstruction> {
  fn add_keys(edit self, _id: Text, row: Reconstruction) { @author.add(row.author_id) }
}

pub type PieceName = Text
  where 1 <= it.size <= 100 and it.bytes.all(b => b.is_letter() or b.is_digit() or b is '-' | '_'),
    "must have 1 to 100 of a-z, A-Z, 0-9, - and _"

// A piece with no fragment is an assembly. A pose is relative to the assembly that the piece is
// within, or else to the reconstruction.
pub data Piece { fragment: Text?, within: PieceName?, pose: Pose }

pub data PieceIndexes {
  fragment: store.Index<(Text, Text)>,  // by fragment and reconstruction
  within: store.Index<(Text, Text)>,    // by reconstruction and assembly
}

pub PieceIndexes is store.Indexes<(Text, Text), Piece> {
  fn add_keys(edit self, key: (Text, Text), piece: Piece) {
    if piece.fragment is some(fragment) { @fragment.add_unique((fragment, key.0)) }
    if piece.within is some(assembly) { @within.add((key.0, assembly)) }
  }
}

// `since` is the number of the last movement before the watch began.
pub data Watch { reconstruction: Text, region: Region, since: Int }

pub type Cause = pinned | placed | moved | removed | corrected | withdrawn

// How those of a fragment's comments whose ids are in a range moved in one reconstruction. `before`
// and `after` are the poses that carried them there, or none if they weren't in it. A correction is
// a movement too, which leaves its pin where it was.
pub data Movement {
  cause: Cause,
  fragment: Text,
  first_comment: Int,
  last_comment: Int,
  before: List<Pose>?,
  after: List<Pose>?,
}

pub type State {
  pub fragments: store.Table<Text, Fragment> = store.Table(),

  // Comments are numbered from 1, so a range of ids says which ones there were at some time.
  pub comments: store.Table<Int, Comment, store.InMemory, CommentIndexes> = store.Table(),

  // What corrections have replaced, by comment and version. A withdrawn comment has none.
  pub earlier_versions: store.Table<(Int, Int), Version, store.OnDisk> = store.Table(),

  // When a member last marked a comment as read, by member, comment and version. So a correction
  // needn't touch anyone else's marks. No reconstruction is part of the key.
  pub reads: store.Table<(Text, Int, Int), Moment> = store.Table(),

  pub reconstructions: store.Table<Text, Reconstruction, store.InMemory, ReconstructionIndexes> =
    store.Table(),

  // By reconstruction and name.
  pub pieces: store.Table<(Text, Text), Piece, store.InMemory, PieceIndexes> = store.Table(),

  // By owner and id. Only access.stet can look inside these.
  pub watches: store.Table<(Text, Text), Private<Watch>> = store.Table(),

  // A random id for each change to a member's watches, by member and its number from 1. Any state
  // that has the same stamp has the same changes up to there. Their first also saves stamp 0, which
  // is the digest of the watches that they had before it.
  pub watch_stamps: store.Table<(Text, Int), Text, store.OnDisk> = store.Table(),

  // By reconstruction and number. The numbers start at 1, and run across all reconstructions.
  pub movements: store.Table<(Text, Int), Movement, store.OnDisk> = store.Table(),

  // A random id for each change that added movements, by the number of its last one. Any state that
  // has the same stamp has the same movements up to there, whatever backups have been restored.
  pub stamps: store.Table<Int, Text, store.OnDisk> = store.Table(),

  // The members who can't comment, and since when. Those who joined before there were visitors
  // start with no row, and so are still scholars.
  pub visitors: store.Table<Text, Moment> = store.Table(),
}

pub State is store.Tables { reads as store.key_version(2, by: on_first_version) }

// Marks that were saved before there were corrections name no version.
fn on_first_version(key: (Text, Int)) -> (Text, Int, Int)? { (key.0, key.1, 1) }

// The id of the newest comment, or 0 if there are none.
pub fn State.last_comment(self) -> Int { @comments.size() }

// The number of the newest movement, or 0 if there are none.
pub fn State.last_movement(self) -> Int { @movements.size() }

pub fn State.stamp_history(edit self, edit tx: Tx) { @stamps.insert(@last_movement(), tx.new_id()) }

// The number of the member's newest stamped change to their watches, or 0 if there are none.
pub fn State.last_watch_change(self, member_id: Str) -> Int {
  max(@watch_stamps.count_under(member_id) - 1, 0)
}

// Returns none if the member has made no such change.
pub fn State.watch_stamp(self, member_id: Str, number: Int) -> Text? {
  claim match @watch_stamps.row((member_id, number)) {
    some(saved) => result == saved
    none => (result is not none) == (number == 0)
  }

  @watch_stamps.get((member_id, number))
    else if number == 0 { @digest_of_watches(member_id) } else { none }
}

// Earlier versions kept no record of starting or ending a watch. But no watch's id is ever reused,
// so this differs in a backup that's from before one of those.
fn State.digest_of_watches(self, member_id: Str) -> Text {
  ids = @watches.all().under(member_id).keys().map(key => key.1)
  codec.hex(sha256.sha256(ids.join(" "))[..16])
}

// Call this before starting or ending one of the member's watches. It's inline so that the proof of
// `State.rules` sees its edits.
pub inline fn State.stamp_watches(edit self, edit tx: Tx) {
  if @watch_stamps.count_under(tx.user_id) == 0 {
    @watch_stamps.insert((tx.user_id, 0), @digest_of_watches(tx.user_id))
  }

  @watch_stamps.insert((tx.user_id, @watch_stamps.count_under(tx.user_id)), tx.new_id())
}

pub fn State.has_read(self, member_id: Str, comment_id: Int) -> Bool {
  @reads.has((member_id, comment_id, @version_of(comment_id)))
}

pub spec fn State.is_marked(self, member_id: Str, comment_id: Int) -> Bool {
  @comments.row(comment_id) is some(comment)
    and @reads.row((member_id, comment_id, comment.version)) is not none
}

pub fn State.mark_read(edit self, tx: Tx, comment_id: Int) {
  @mark_unread(tx, comment_id)
  @reads.put((tx.user_id, comment_id, @version_of(comment_id)), tx.now)
}

// This also drops a mark on an earlier version, so that those don't pile up.
pub fn State.mark_unread(edit self, tx: Tx, comment_id: Int) {
  _ = @reads.remove_range(:under((tx.user_id, comment_id)))
}

fn State.version_of(self, comment_id: Int) -> Int {
  @comments.read(comment_id, comment => comment.version) else panic("comments are never removed")
}

// What a comment said at one of its versions, or none if it's withdrawn.
pub fn State.text_at(self, comment_id: Int, version: Int) -> CommentText? {
  claim result == @said(comment_id, version)

  comment = @comments.get(comment_id) else panic("comments are never removed")
  if comment.is_withdrawn() or comment.version == version { return comment.text }
  earlier = @earlier_versions.get((comment_id, version)) else panic("a correction keeps a version")
  earlier.text
}

pub spec fn State.said(self, comment_id: Int, version: Int) -> CommentText? {
  comment = @comments.row(comment_id) else return none
  if comment.withdrawal is not none { return none }
  if version == comment.version { return comment.text }
  @earlier_versions.row((comment_id, version))?.text
}

pub const database = saved_state.Database<State>.new()

pub State is saved_state.Stored {
  keeps_members = true

  fn add_to_change(before: State, edit after: State, edit tx: Tx) {
    if after.last_movement() > before.last_movement() { after.stamp_history(edit tx) }
  }

  // This runs after every change, whichever route made it. If a rule is broken, nothing is saved.
  fn rules(before: State, after: State, edit tx: Tx) {
    // A new table won't compile until it's listed here.
    State {
      fragments,
      comments,
      earlier_versions,
      reads,
      reconstructions,
      pieces,
      watches,
      watch_stamps,
      movements,
      stamps,
      visitors,
    } = after

    // This is first because its proof isn't found after the rules on comments.
    stamps_stay = stamps.all_old_rows(before.stamps, _ => false)
    kept_stamps_stay = tx.keeps_rule("a stamp is never edited or removed", stamps_stay)
    proved require kept_stamps_stay

    watch_stamps_stay = watch_stamps.all_old_rows(before.watch_stamps, _ => false)
    kept_watch_stamps_stay =
      tx.keeps_rule("a stamp of a member's watches is never edited or removed", watch_stamps_stay)
    proved require kept_watch_stamps_stay

    is_stamped = watches.all_changes(before.watches, ((owner, _), _, _) => {
      newest = (owner, after.last_watch_change(owner))
      newest.1 > 0 and watch_stamps.has(newest) and not before.watch_stamps.has(newest)
    })

    kept_is_stamped = tx.keeps_rule("each change to a member's watches adds a stamp", is_stamped)
    proved require kept_is_stamped

    curators_admit = visitors.all_changes(before.visitors, (id, _, since) => {
      tx.role >= roles.curator or (id == tx.user_id and since is not none)
    })

    kept_curators_admit =
      tx.keeps_rule("only a curator admits a visitor, or makes someone else one", curators_admit)
    proved require kept_curators_admit

    by_admitted = comments.all_changes(before.comments, (_, old_row, new_row) => {
      not before.visitors.has(tx.user_id)
        or (old_row is not none and new_row?.withdrawal is not none)
    })

    kept_by_admitted = tx.keeps_rule("a visitor pins or corrects no comment", by_admitted)
    proved require kept_by_admitted

    by_curators = fragments.all_changes(before.fragments, (_, old_fragment, _) => {
      old_fragment is none and tx.role >= roles.curator
    })

    kept_by_curators =
      tx.keeps_rule("only a curator registers a fragment, and it's then permanent", by_curators)
    proved require kept_by_curators

    pins_stay = comments.all_changes(before.comments, (_, old_row, new_row) => {
      was = old_row else return true
      new_row is some(now) and now.is_pinned_as(was)
    })

    kept_pins_stay = tx.keeps_rule("a comment is never moved, reassigned or removed", pins_stay)
    proved require kept_pins_stay

    authors_correct = comments.all_changes(before.comments, (id, old_row, new_row) => {
      was = old_row else return true
      if new_row?.withdrawal is not none { return true }
      was.author_id == tx.user_id
        and new_row?.version == was.version + 1
        and earlier_versions.get((id, was.version)) == was.latest()
    })

    kept_authors_correct =
      tx.keeps_rule("only its author corrects a comment, by adding a version", authors_correct)
    proved require kept_authors_correct

    versions_stay = earlier_versions.all_changes(
      before.earlier_versions,
      ((id, number), _, row) => {
        if row is none { return comments.get(id)?.withdrawal is not none }
        before.comments.get(id) is some(was)
          and number == was.version
          and row == was.latest()
          and comments.get(id)?.version == number + 1
      },
    )

    kept_versions_stay = tx.keeps_rule("an earlier version is what the comment said", versions_stay)
    proved require kept_versions_stay

    quotes_latest = comments.all_changes(before.comments, (_, old_row, new_row) => {
      parent = new_row?.parent else return true
      old_row is not none
        or (before.comments.get(parent.id) is some(answered) and parent.version == answered.version)
    })

    kept_quotes_latest =
      tx.keeps_rule("a new reply quotes the latest version of what it answers", quotes_latest)
    proved require kept_quotes_latest

    may_withdraw = comments.all_changes(before.comments, (_, _, row) => {
      comment = row else return true
      match comment.withdrawal?.by {
        some(:author) => comment.author_id == tx.user_id
        some(:curator) => comment.author_id != tx.user_id and tx.role >= roles.curator
        none => true
      }
    })

    kept_may_withdraw =
      tx.keeps_rule("only its author or a curator withdraws a comment", may_withdraw)
    proved require kept_may_withdraw

    is_final = comments.all_old_rows(before.comments, was => not was.is_withdrawn())
    kept_is_final = tx.keeps_rule("a withdrawn comment never changes", is_final)
    proved require kept_is_final

    is_erased = comments.all_changes(before.comments, (id, _, row) => {
      row?.withdrawal is none or earlier_versions.count_under(id) == 0
    })

    kept_is_erased = tx.keeps_rule("a withdrawn comment has no earlier versions", is_erased)
    proved require kept_is_erased

    ends_now = comments.all_changes(before.comments, (_, _, row) => {
      withdrawal = row?.withdrawal else return true
      withdrawal.last_movement == after.last_movement()
    })

    tx.guard_rule("a withdrawn pin is in the movements so far, and in no later one", ends_now)

    is_signed = comments.all_new_values(before.comments, it => it.author_id, id => id == tx.user_id)
    kept_is_signed = tx.keeps_rule("a comment's author is whoever pinned it", is_signed)
    proved require kept_is_signed

    own_reads =
      reads.all_changes(before.reads, ((reader_id, _, _), _, _) => reader_id == tx.user_id)
    kept_own_reads = tx.keeps_rule("a member marks comments only for themselves", own_reads)
    proved require kept_own_reads

    by_researchers = reconstructions.all_changes(before.reconstructions, (_, old_row, new_row) => {
      old_row is none and new_row?.author_id == tx.user_id and tx.role >= roles.researcher
    })

    kept_by_researchers =
      tx.keeps_rule("a reconstruction belongs to the researcher who started it", by_researchers)
    proved require kept_by_researchers

    by_author = pieces.all_changes(before.pieces, ((id, _), _, _) => {
      reconstructions.get(id)?.author_id == tx.user_id
    })

    kept_by_author = tx.keeps_rule("only its author arranges a reconstruction", by_author)
    proved require kept_by_author

    is_tree = pieces.all_changes(before.pieces, (key, _, piece) => match piece {
      some(_) => tree.lineage(after, key.0, key.1) is some(found)
        and tree.has_room_within(after, key, tree.max_depth - found.size)
      none => pieces.count_by(it => it.within, key) == 0
    })

    tx.guard_rule("no piece is within itself or a missing assembly, or is too deep", is_tree)

    own_watches = watches.all_changes(before.watches, ((owner, _), _, watch) => {
      owner == tx.user_id and (watch?.owner else owner) == owner
    })

    kept_own_watches = tx.keeps_rule("a member changes only their own watches", own_watches)
    proved require kept_own_watches

    history_stays = movements.all_old_rows(before.movements, _ => false)
    kept_history_stays = tx.keeps_rule("a movement is never edited or removed", history_stays)
    proved require kept_history_stays

    on_newest = stamps.all_changes(before.stamps, (number, _, _) => number == after.last_movement())
    tx.guard_rule("a stamp goes on the newest movement", on_newest)

    comments_in_order = comments.all_changes(before.comments, (id, old_row, _) => {
      old_row is not none or before.last_comment() < id <= after.last_comment()
    })

    kept_comments_in_order = tx.keeps_rule("new comments take the next ids", comments_in_order)
    proved require kept_comments_in_order

    tx.guard_rule("new movements take the next numbers", movements_are_in_order(before, after))

    tx.guard_rule("the movements tell just how pins have moved", history.is_true_to(before, after))

    quotas.guard(before, after, edit tx)

    if not tx.skips_proof {
      proved require if before.has_numbered_comments() { after.has_numbered_comments() }
      proved require if before.has_numbered_movements() { after.has_numbered_movements() }
      proved require keeps_what_was_said(before, after)
    }
  }
}

// Each version that a comment had still has the same words, unless the comment is now withdrawn.
spec fn keeps_what_was_said(before: State, after: State) -> Bool {
  every id: Int {
    every version: Int {
      if before.comments.row(id) is some(was) and version <= was.version {
        after.comments.row(id)?.withdrawal is not none
          or after.said(id, version) == before.said(id, version)
      }
    }
  }
}

// The comments' ids are just 1, 2 and so on, up to how many there are.
spec fn State.has_numbered_comments(self) -> Bool {
  every id: Int {
    (@comments.row(id) is not none) == (1 <= id <= @comments.count_in(:all))
  }
}

// The movements' numbers are between 1 and how many there are, and no two are the same. So none is
// left out.
spec fn State.has_numbered_movements(self) -> Bool {
  every key: (Text, Int) {
    if @movements.row(key) is not none {
      1 <= key.1 <= @movements.count_in(:all) and every other: Text {
        if @movements.row((other, key.1)) is not none { other == key.0 }
      }
    }
  }
}

pub proof fn a_new_server_is_numbered() {
  claim State {}.has_numbered_comments() and State {}.has_numbered_movements()
}

// A movement with an earlier number would be behind some watcher's cursor, and one that shares its
// number could be skipped when a batch of notices ends there.
fn movements_are_in_order(before: State, after: State) -> Bool {
  var numbers = List<Int>()
  _ = after.movements.all_changes(before.movements, ((_, number), _, _) => {
    numbers.push(number)
    true
  })

  first = before.last_movement() + 1
  numbers.sorted() == List.filled_by(numbers.size, i => first + i)
}
