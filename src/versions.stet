// Looks up a comment's versions, and checks the one that a request names. corrections.stet adds
// them.
import error
import server/http
import ./quotas { max_versions_per_comment }
import ./state { Comment, CommentText, State }

pub fn current(state: State, comment_id: Int) -> Int {
  state.comments.read(comment_id, comment => comment.version)
    else panic("comments are never removed")
}

// What a comment said at one of its versions, or none if it's withdrawn.
pub fn text_at(state: State, comment_id: Int, version: Int) -> CommentText? {
  claim result == said(state, comment_id, version)

  comment = state.comments.get(comment_id) else panic("comments are never removed")
  if comment.is_withdrawn() or comment.version == version { return comment.text }
  earlier =
    state.earlier_versions.get((comment_id, version)) else panic("a correction keeps a version")
  earlier.text
}

pub spec fn said(state: State, comment_id: Int, version: Int) -> CommentText? {
  comment = state.comments.row(comment_id) else return none
  if comment.withdrawal is not none { return none }
  if version == comment.version { return comment.text }
  state.earlier_versions.row((comment_id, version))?.text
}

pub type VersionNumber = Int where 1 <= it <= max_versions_per_comment

// The version of a comment that the sender saw, if they say. An empty one is refused.
pub data Seen { version: VersionNumber? }
pub Seen is http.Query { null_is_none = false }

pub fn Seen.check(self, comment: Comment) {
  if @version is some(version) and version != comment.version {
    fail error.conflict("The comment has another version. Read it again.", code: "other_version")
  }
}
