// The route that withdraws a comment. Its text is dropped, but its row stays for earlier notices.
import error
import server/http { Request, Response, SignedIn }
import server/saved_state { Tx }
import server/verbs { Verbs }
import ./movements
import ./roles
import ./state { database, Comment, Withdrawal, Withdrawer }

pub fn add_routes(edit router: http.Router<Text>) { router.write("DELETE /comments/:id", withdraw) }

fn withdraw(caller: SignedIn<Text>, request: Request, id: Int) -> Response {
  database.write(request, caller, (state, tx) => {
    comment = error.found(state.comments.get(id))
    by = withdrawer(tx, comment)
    if comment.is_withdrawn() { return http.empty(204) }

    tx.allow_when_full()  // A comment that gives away a dig site can't wait for more disk.
    movements.record_comment(edit state, :withdrawn, comment.fragment, id)
    withdrawal = Withdrawal { by, last_movement: state.last_movement() }
    state.comments.put(id, Comment { ..comment, text: none, withdrawal })
    _ = state.earlier_versions.remove_range(:under(id))
    http.empty(204)
  })
}

fn withdrawer(tx: Tx, comment: Comment) -> Withdrawer {
  if comment.author_id == tx.user_id { return :author }
  if tx.role >= roles.curator { return :curator }
  fail error.forbidden("Only its author or a curator can withdraw a comment.", code: "not_author")
}
