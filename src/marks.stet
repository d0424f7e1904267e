// Which comments each member has read. A mark is on one version of a comment, so a correction makes
// that unread again.
import error
import server/http { Request, Response, SignedIn }
import server/saved_state { Tx }
import server/verbs { Verbs }
import ./state { database, State }
import ./versions { Seen }

pub fn add_routes(edit router: http.Router<Text>) {
  router.write("PUT /comments/:id/read", mark_read)
  router.write("DELETE /comments/:id/read", mark_unread)
}

fn mark_read(caller: SignedIn<Text>, request: Request, id: Int, seen: Seen) -> Response {
  database.write(request, caller, (state, tx) => {
    put_if_seen(edit state, tx, id, seen)
    http.empty(204)
  })
}

fn put_if_seen(edit state: State, tx: Tx, id: Int, seen: Seen) {
  claim if succeeds and seen.version is some(version) {
    every marked: Int {
      (state.reads.row((tx.user_id, id, marked)) is not none) == (marked == version)
    }
  }

  seen.check(error.found(state.comments.get(id)))
  put(edit state, tx, id)
}

fn mark_unread(caller: SignedIn<Text>, request: Request, id: Int) -> Response {
  database.write(request, caller, (state, tx) => {
    if not state.comments.has(id) { fail error.not_found() }
    remove(edit state, tx, id)
    http.empty(204)
  })
}

// Marks a comment's current version as read by the change's member.
pub fn put(edit state: State, tx: Tx, comment_id: Int) {
  remove(edit state, tx, comment_id)
  put_on_unmarked(edit state, tx, comment_id, versions.current(state, comment_id))
}

// For a comment that the member has no mark on, such as a new one. It saves `put`'s lookups.
pub fn put_on_unmarked(edit state: State, tx: Tx, comment_id: Int, version: Int) {
  state.reads.put((tx.user_id, comment_id, version), tx.now)
}

// This also drops a mark on an earlier version, so that those don't pile up.
fn remove(edit state: State, tx: Tx, comment_id: Int) {
  _ = state.reads.remove_range(:under((tx.user_id, comment_id)))
}

pub fn has_read(state: State, member_id: Str, comment_id: Int) -> Bool {
  state.reads.has((member_id, comment_id, versions.current(state, comment_id)))
}

pub spec fn is_marked(state: State, member_id: Str, comment_id: Int) -> Bool {
  state.comments.row(comment_id) is some(comment)
    and state.reads.row((member_id, comment_id, comment.version)) is not none
}
