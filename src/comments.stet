// The routes for comments. A comment is pinned to a fragment, and belongs to no reconstruction.
import error
import json { Json }
import server/http { Created, Reply, Request, Response, SignedIn }
import server/saved_state { Tx }
import server/store
import server/verbs { Verbs }
import ./geometry { Point }
import ./marks
import ./movements
import ./paging { Filter, Page, Wanted }
import ./state { database, Comment, CommentText, Parent, State, Withdrawer }
import ./versions { Seen }

pub fn add_routes(edit router: http.Router<Text>) {
  router.write("POST /fragments/:id/comments", pin)
  router.read("GET /fragments/:id/comments", list)
  router.read("GET /comments/:id", show)
  router.write("POST /comments/:id/replies", pin_reply)
  router.read("GET /replies", list_replies)
}

pub data CommentView {
  id: Int,
  fragment: Text,
  point: Point,
  text: Text?,
  author: Text,
  author_id: Text,
  posted_at: Moment,
  reply_to: Int?,
  quote: Text?,
  quoted_version: Int?,
  version: Int,
  withdrawn_by: Withdrawer?,
  is_read: Bool,
}

pub CommentView is Json { writes_null = true }

// Every reply that has a comment gets it from here. `id` has to be that of a stored comment.
pub fn view(state: State, reader_id: Str, id: Int) -> CommentView {
  claim state.comments.row(id) is some(stored)
    and result.point == stored.point
    and result.fragment == stored.fragment
    and result.author_id == stored.author_id
    and result.text == stored.text
  claim if state.comments.row(id)?.withdrawal is not none { result.text is none }
  claim result.is_read == marks.is_marked(state, reader_id, id)
  claim result.reply_to == state.comments.row(id)?.parent?.id
  claim result.quoted_version == state.comments.row(id)?.parent?.version
  claim match (result.reply_to, result.quoted_version) {
    (some(answered), some(version)) =>
      is_quote_of(result.quote, versions.said(state, answered, version))
    else => result.quote is none
  }

  // A reply never gives away the words of a withdrawn comment.
  claim if result.reply_to is some(answered) and result.quote is not none {
    state.comments.row(answered) is some(quoted) and quoted.withdrawal is none
  }

  comment = state.comments.get(id) else panic("comments are never removed")
  CommentView {
    id,
    fragment: comment.fragment,
    point: comment.point,
    text: comment.text,
    author: comment.author_name,
    author_id: comment.author_id,
    posted_at: comment.posted_at,
    reply_to: comment.parent?.id,
    quote: quote_of(state, comment.parent),
    quoted_version: comment.parent?.version,
    version: comment.version,
    withdrawn_by: comment.withdrawal?.by,
    is_read: marks.has_read(state, reader_id, id),
  }
}

const max_quoted_chars = 100

fn quote_of(state: State, parent: Parent?) -> Text? {
  Parent { id, version, .. } = try parent
  text = try versions.text_at(state, id, try version)
  start = text.first_chars(max_quoted_chars)
  if start.size < text.size { start + "…" } else { start }
}

spec fn is_quote_of(quote: Text?, said: CommentText?) -> Bool {
  text = said else return quote is none
  shown = quote else return false
  if text.char_count() <= 100 { return shown == text }
  shown.bytes == text.first_chars(100).bytes + "…".bytes
}

// A write that repeats an idempotency key gets its first response, which the library has kept. So
// each write that responds with a comment has to pass its response through here.
pub fn without_withdrawn_text(caller: SignedIn<Text>, take response: Response) -> Response {
  if not response.is_repeat or response.status >= 300 { return response }
  body = response.bytes() else panic("only a plain response is kept")
  id = json.parse(body).at("id").int() catch _ { panic("a kept response has its comment's id") }
  now = store.read_state(database.state(), state => view(state, caller.id, id))
  if now.withdrawn_by is not none { return http.json_of(response.status, now).as_repeat() }
  if now.quoted_version is none or now.quote is not none { return response }

  // The comment that it quotes has been withdrawn.
  first = json.decode<CommentView>(body) catch _ { panic("a kept response is a comment") }
  http.json_of(response.status, CommentView { ..first, quote: none }).as_repeat()
}

// A caller who isn't a visitor. As with other roles, they're refused before the request is read.
check Admitted { caller: SignedIn<Text> }

Admitted is verbs.Caller<Text> {
  checks = ["admitted"]

  fn admit(take by: SignedIn<Text>, _given: (), edit _tx: verbs.NoDatabase) -> Admitted {
    check_admitted(database.state(), by.id)
    Admitted { caller: by }
  }
}

pub fn check_admitted(state: State, member_id: Str) {
  if state.visitors.has(member_id) {
    fail error.forbidden("A curator has to admit you before you can comment.", code: "not_admitted")
  }
}

pub fn check_not_withdrawn(comment: Comment) {
  if comment.is_withdrawn() {
    fail error.conflict("The comment is withdrawn.", code: "withdrawn")
  }
}

data NewComment is Json { point: Point, text: CommentText }

fn pin(admitted: Admitted, request: Request, id: Str, new: NewComment) -> Response {
  response = database.write(request, admitted.caller, (state, tx) => {
    check_admitted(state, tx.user_id)  // A curator may have set them back since the request began.
    if not state.fragments.has(id) { fail error.not_found() }
    comment_id = add(edit state, tx, id, new.point, new.text, parent: none)
    Created(view(state, tx.user_id, comment_id)).respond()
  })

  without_withdrawn_text(admitted.caller, response)
}

pub data NewText is Json { text: CommentText }

fn pin_reply(admitted: Admitted, request: Request, id: Int, seen: Seen, new: NewText) -> Response {
  response = database.write(request, admitted.caller, (state, tx) => {
    check_admitted(state, tx.user_id)
    comment_id = add_reply(edit state, tx, id, seen, new.text)
    Created(view(state, tx.user_id, comment_id)).respond()
  })

  without_withdrawn_text(admitted.caller, response)
}

// Answers a comment, and returns the answer's id.
fn add_reply(edit state: State, tx: Tx, id: Int, seen: Seen, take text: CommentText) -> Int {
  claim if succeeds and seen.version is some(version) {
    state.comments.row(result)?.parent is some(parent)
      and parent.id == id
      and parent.version == version
  }

  answered = error.found(state.comments.get(id))
  check_not_withdrawn(answered)
  seen.check(answered)
  parent = Parent { id, author_id: answered.author_id, version: answered.version }
  add(edit state, tx, answered.fragment, answered.point, text, parent)
}

// Pins a comment by the change's member, and returns its id.
fn add(
  edit state: State,
  tx: Tx,
  fragment: Str,
  point: Point,
  take text: CommentText,
  take parent: Parent?,
) -> Int {
  author = tx.members.get(tx.user_id) else panic("members are never removed")
  comment = Comment {
    fragment,
    point,
    text,
    author_id: tx.user_id,
    author_name: author.name,
    posted_at: tx.now,
    parent,
  }

  id = state.last_comment() + 1
  marks.put_on_unmarked(edit state, tx, id, comment.version)  // It starts as read for its author.
  state.comments.insert(id, comment)
  movements.record_comment(edit state, :pinned, fragment, id)
  id
}

fn list(caller: SignedIn<Text>, request: Request, id: Str, wanted: Wanted) -> Page<CommentView> {
  database.read(request, state => {
    if not state.fragments.has(id) { fail error.not_found() }
    rows = state.comments.all_with_key(it => it.fragment, id)
    paging.of_rows(
      rows.page(wanted.from, wanted.limit, (comment_id, _) => view(state, caller.id, comment_id))
    )
  })
}

fn list_replies(
  caller: SignedIn<Text>,
  request: Request,
  wanted: Wanted,
  filter: Filter,
) -> Page<CommentView> {
  database.read(request, state => {
    rows = state.comments.all_with_key(it => it.answered, caller.id)
    paging.of_rows(rows.page<CommentView>(wanted.from, wanted.limit, (id, _) => {
      if filter.unread and marks.has_read(state, caller.id, id) {
        none
      } else {
        view(state, caller.id, id)
      }
    }))
  })
}

fn show(caller: SignedIn<Text>, request: Request, id: Int) -> CommentView {
  database.read(request, state => {
    if not state.comments.has(id) { fail error.not_found() }
    view(state, caller.id, id)
  })
}
