// The saved data. rules.stet has the rules that every change to it has to follow.
part rules

import server/private_rows { Private }
import server/saved_state
import server/store
import ./geometry { Distance, Point, Pose }
import ./region { Region }

pub type Name = Text
  where not it.is_blank() and it.char_count() <= 200, "must have 1 to 200 characters"

// Where a fragment's scan can be found, such as a URL or a catalog number.
pub type ScanReference = Text where it.char_count() <= 2_000, "must have at most 2,000 characters"

pub data Fragment { name: Name, scan: ScanReference }

pub type CommentText = Text
  where not it.is_blank() and it.char_count() <= 2_000, "must have 1 to 2,000 characters"

// The comment that a reply answers. Its author is kept here, so that an index can find their
// replies. `version` is the one that the reply quotes, or none if it's from before there were
// quotes. The words aren't copied here, so a withdrawal leaves none behind.
pub data Parent { id: Int, author_id: Text, version: Int? = none }

pub type Withdrawer = author | curator

// Movements up to `last_movement` still have the pin, so that their notices stay as they were.
pub data Withdrawal { by: Withdrawer, last_movement: Int }

// `point` is in the fragment's own coordinates. Where it is in a reconstruction is never stored.
pub data Comment {
  fragment: Text,
  point: Point,
  text: CommentText?,
  author_id: Text,
  author_name: Text,
  posted_at: Moment,
  parent: Parent? = none,
  version: Int = 1,
  corrected_at: Moment? = none,
  withdrawal: Withdrawal? = none,
} where (text is none) == (withdrawal is not none)

pub fn Comment.is_withdrawn(self) -> Bool { @withdrawal is not none }

pub data Version { text: CommentText, written_at: Moment }

pub fn Comment.latest(self) -> Version? {
  Version { text: try @text, written_at: @corrected_at else @posted_at }
}

// Only the first two have the comments that are withdrawn.
pub data CommentIndexes {
  author: store.Index<Text>,
  ever_on: store.Index<Text>,  // by fragment
  fragment: store.Index<Text>,
  answered: store.Index<Text>,  // by the parent's author, if that's someone else
}

pub CommentIndexes is store.Indexes<Int, Comment> {
  fn add_keys(edit self, _id: Int, comment: Comment) {
    @author.add(comment.author_id)
    @ever_on.add(comment.fragment)
    if comment.is_withdrawn() { return }

    @fragment.add(comment.fragment)
    if comment.parent is some(parent) and parent.author_id != comment.author_id {
      @answered.add(parent.author_id)
    }
  }
}

// Pins that are at most `discussion_radius` apart are in the same discussion.
pub data Reconstruction {
  name: Name,
  author_id: Text,
  author_name: Text,
  discussion_radius: Distance,
}

pub data ReconstructionIndexes { author: store.Index<Text> }

pub ReconstructionIndexes is store.Indexes<Text, Reconstruction> {
  fn add_keys(edit self, _id: Text, row: Reconstruction) { @author.add(row.author_id) }
}

// `pieces.place` repeats this message, since a `where` can't take it from a constant. Change both.
pub type PieceName = Text
  where 1 <= it.size <= 100 and it.bytes.all(b => b.is_letter() or b.is_digit() or b is '-' | '_'),
    "must have 1 to 100 of a-z, A-Z, 0-9, - and _"

// A piece with no fragment is an assembly. A pose is relative to the assembly that the piece is
// within, or else to the reconstruction.
pub data Piece { fragment: Text?, within: PieceName?, pose: Pose }

pub data PieceIndexes {
  fragment: store.Index<(Text, Text)>,  // by fragment and reconstruction
  within: store.Index<(Text, Text)>,    // by reconstruction and assembly
}

pub PieceIndexes is store.Indexes<(Text, Text), Piece> {
  fn add_keys(edit self, key: (Text, Text), piece: Piece) {
    if piece.fragment is some(fragment) { @fragment.add_unique((fragment, key.0)) }
    if piece.within is some(assembly) { @within.add((key.0, assembly)) }
  }
}

// `since` is the number of the last movement before the watch began.
pub data Watch { reconstruction: Text, region: Region, since: Int }

pub type Cause = pinned | placed | moved | removed | corrected | withdrawn

// How those of a fragment's comments whose ids are in a range moved in one reconstruction. `before`
// and `after` are the poses that carried them there, or none if they weren't in it. A correction is
// a movement too, which leaves its pin where it was.
pub data Movement {
  cause: Cause,
  fragment: Text,
  first_comment: Int,
  last_comment: Int,
  before: List<Pose>?,
  after: List<Pose>?,
}

pub type State {
  pub fragments: store.Table<Text, Fragment> = store.Table(),

  // Comments are numbered from 1, so a range of ids says which ones there were at some time.
  pub comments: store.Table<Int, Comment, store.InMemory, CommentIndexes> = store.Table(),

  // What corrections have replaced, by comment and version. A withdrawn comment has none.
  pub earlier_versions: store.Table<(Int, Int), Version, store.OnDisk> = store.Table(),

  // When a member last marked a comment as read, by member, comment and version. So a correction
  // needn't touch anyone else's marks. No reconstruction is part of the key.
  pub reads: store.Table<(Text, Int, Int), Moment> = store.Table(),

  pub reconstructions: store.Table<Text, Reconstruction, store.InMemory, ReconstructionIndexes> =
    store.Table(),

  // By reconstruction and name.
  pub pieces: store.Table<(Text, Text), Piece, store.InMemory, PieceIndexes> = store.Table(),

  // By owner and id. Only access.stet can look inside these.
  pub watches: store.Table<(Text, Text), Private<Watch>> = store.Table(),

  // A random id for each change to a member's watches, by member and its number from 1. Any state
  // that has the same stamp has the same changes up to there. cursors.stet explains stamp 0.
  pub watch_stamps: store.Table<(Text, Int), Text, store.OnDisk> = store.Table(),

  // By reconstruction and number. The numbers start at 1, and run across all reconstructions.
  pub movements: store.Table<(Text, Int), Movement, store.OnDisk> = store.Table(),

  // A random id for each change that added movements, by the number of its last one. Any state that
  // has the same stamp has the same movements up to there, whatever backups have been restored.
  pub movement_stamps: store.Table<Int, Text, store.OnDisk> = store.Table(),

  // The members who can't comment, and since when. Those who joined before there were visitors
  // start with no row, and so are still scholars.
  pub visitors: store.Table<Text, Moment> = store.Table(),
}

pub State is store.Tables {
  reads as store.key_version(2, by: on_first_version)
  movement_stamps as "stamps"
}

// Marks that were saved before there were corrections name no version.
fn on_first_version(key: (Text, Int)) -> (Text, Int, Int)? { (key.0, key.1, 1) }

// The id of the newest comment, or 0 if there are none.
pub fn State.last_comment(self) -> Int { @comments.size() }

// The number of the newest movement, or 0 if there are none.
pub fn State.last_movement(self) -> Int { @movements.size() }

pub const database = saved_state.Database<State>.new()
