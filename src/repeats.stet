// A write that repeats an idempotency key gets its first response, which the library has kept. That
// may have words that have since been withdrawn.
import json
import server/http { Response, SignedIn }
import server/store
import ./comment_views { CommentView }
import ./state { database }

// Each write that responds with a comment has to pass its response through here.
pub fn without_withdrawn_text(caller: SignedIn<Text>, take response: Response) -> Response {
  if not response.is_repeat or response.status >= 300 { return response }
  body = response.bytes() else panic("only a plain response is kept")
  id = json.parse(body).at("id").int() catch _ { panic("a kept response has its comment's id") }
  now = store.read_state(database.state(), state => comment_views.view(state, caller.id, id))
  if now.withdrawn_by is not none { return http.json_of(response.status, now).as_repeat() }
  if now.quoted_version is none or now.quote is not none { return response }

  // The comment that it quotes has been withdrawn.
  first = json.decode<CommentView>(body) catch _ { panic("a kept response is a comment") }
  http.json_of(response.status, CommentView { ..first, quote: none }).as_repeat()
}
