// The routes that correct a comment's text, and list what it has said.
import error
import json { Json }
import server/http { Request, Response, SignedIn }
import server/saved_state { Tx }
import server/verbs { Verbs }
import ./comment_views
import ./comments { NewText }
import ./marks
import ./movements
import ./paging { Page, Wanted }
import ./repeats
import ./roles
import ./state { database, Comment, CommentText, State }

pub fn add_routes(edit router: http.Router<Text>) {
  router.write("PATCH /comments/:id", correct)
  router.read("GET /comments/:id/versions", list)
}

fn correct(caller: SignedIn<Text>, request: Request, id: Int, new: NewText) -> Response {
  response = database.write(request, caller, (state, tx) => {
    comment = error.found(state.comments.get(id))
    if comment.author_id != tx.user_id {
      fail error.forbidden("Only its author can correct a comment.", code: "not_author")
    }

    roles.check_admitted(state, tx.user_id)
    comments.check_not_withdrawn(comment)
    if new.text != comment.text { add_version(edit state, tx, id, comment, new.text) }
    http.json_of(200, comment_views.view(state, tx.user_id, id))
  })

  repeats.without_withdrawn_text(caller, response)
}

fn add_version(edit state: State, tx: Tx, id: Int, was: Comment, take text: CommentText) {
  replaced = was.latest() else panic("a withdrawn comment isn't corrected")
  state.earlier_versions.insert((id, was.version), replaced)
  state.comments.put(id, Comment { ..was, text, version: was.version + 1, corrected_at: tx.now })
  movements.record_comment(edit state, :corrected, was.fragment, id)
  marks.put(edit state, tx, id)
}

data VersionView is Json { version: Int, text: Text, written_at: Moment }

fn list(_: SignedIn<Text>, request: Request, id: Int, wanted: Wanted) -> Page<VersionView> {
  database.read(request, state => {
    comment = error.found(state.comments.get(id))
    var all = state.earlier_versions.all().under(id).map(row => (row.key().1, row.value()))
    if comment.latest() is some(latest) { all.push((comment.version, latest)) }
    wanted.page_of(
      all,
      it => it.0,
      ((version, it)) => {
        VersionView { version, text: it.text, written_at: it.written_at }
      },
    )
  })
}
