// The routes that pin, answer and list comments. A comment is pinned to a fragment, and belongs to
// no reconstruction. A reply is a comment that answers another.
import error
import json { Json }
import server/http { Request, Response, SignedIn }
import server/saved_state { Tx }
import server/verbs { Verbs }
import ./comment_views { CommentView }
import ./geometry { Point }
import ./marks
import ./movements
import ./paging { Filter, Page, Wanted }
import ./repeats
import ./roles { Admitted }
import ./state { database, Comment, CommentText, Parent, State }
import ./versions { Seen }

pub fn add_routes(edit router: http.Router<Text>) {
  router.write("POST /fragments/:id/comments", pin)
  router.read("GET /fragments/:id/comments", list)
  router.read("GET /comments/:id", show)
  router.write("POST /comments/:id/replies", pin_reply)
  router.read("GET /replies", list_replies)
}

data NewComment is Json { point: Point, text: CommentText }

fn pin(admitted: Admitted, request: Request, id: Str, new: NewComment) -> Response {
  response = database.write(request, admitted.caller, (state, tx) => {
    // A curator may have set them back since the request began.
    roles.check_admitted(state, tx.user_id)
    if not state.fragments.has(id) { fail error.not_found() }
    comment_id = add(edit state, tx, id, new.point, new.text, parent: none)
    http.json_of(201, comment_views.view(state, tx.user_id, comment_id))
  })

  repeats.without_withdrawn_text(admitted.caller, response)
}

pub data NewText is Json { text: CommentText }

fn pin_reply(admitted: Admitted, request: Request, id: Int, seen: Seen, new: NewText) -> Response {
  response = database.write(request, admitted.caller, (state, tx) => {
    roles.check_admitted(state, tx.user_id)
    comment_id = add_reply(edit state, tx, id, seen, new.text)
    http.json_of(201, comment_views.view(state, tx.user_id, comment_id))
  })

  repeats.without_withdrawn_text(admitted.caller, response)
}

// Answers a comment, and returns the reply's id.
fn add_reply(edit state: State, tx: Tx, id: Int, seen: Seen, take text: CommentText) -> Int {
  claim if succeeds and seen.version is some(version) {
    state.comments.row(result)?.parent is some(parent)
      and parent.id == id
      and parent.version == version
  }

  answered = error.found(state.comments.get(id))
  check_not_withdrawn(answered)
  seen.check(answered)
  parent = Parent { id, author_id: answered.author_id, version: answered.version }
  add(edit state, tx, answered.fragment, answered.point, text, parent)
}

pub fn check_not_withdrawn(comment: Comment) {
  if comment.is_withdrawn() {
    fail error.conflict("The comment is withdrawn.", code: "withdrawn")
  }
}

// Pins a comment by the change's member, and returns its id.
fn add(
  edit state: State,
  tx: Tx,
  fragment: Str,
  point: Point,
  take text: CommentText,
  take parent: Parent?,
) -> Int {
  author = tx.members.get(tx.user_id) else panic("members are never removed")
  comment = Comment {
    fragment,
    point,
    text,
    author_id: tx.user_id,
    author_name: author.name,
    posted_at: tx.now,
    parent,
  }

  id = state.last_comment() + 1
  marks.put_on_unmarked(edit state, tx, id, comment.version)  // It starts as read for its author.
  state.comments.insert(id, comment)
  movements.record_comment(edit state, :pinned, fragment, id)
  id
}

fn list(caller: SignedIn<Text>, request: Request, id: Str, wanted: Wanted) -> Page<CommentView> {
  database.read(request, state => {
    if not state.fragments.has(id) { fail error.not_found() }
    rows = state.comments.all_with_key(it => it.fragment, id)
    paging.of_rows(
      rows.page(
        wanted.from,
        wanted.limit,
        (comment_id, _) => comment_views.view(state, caller.id, comment_id),
      )
    )
  })
}

fn list_replies(
  caller: SignedIn<Text>,
  request: Request,
  wanted: Wanted,
  filter: Filter,
) -> Page<CommentView> {
  database.read(request, state => {
    rows = state.comments.all_with_key(it => it.answered, caller.id)
    paging.of_rows(rows.page<CommentView>(wanted.from, wanted.limit, (id, _) => {
      if filter.unread and marks.has_read(state, caller.id, id) {
        none
      } else {
        comment_views.view(state, caller.id, id)
      }
    }))
  })
}

fn show(caller: SignedIn<Text>, request: Request, id: Int) -> CommentView {
  database.read(request, state => {
    if not state.comments.has(id) { fail error.not_found() }
    comment_views.view(state, caller.id, id)
  })
}
