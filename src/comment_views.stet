// How a comment is shown to a reader, with its quote if it's a reply.
import json { Json }
import ./geometry { Point }
import ./marks
import ./state { CommentText, Parent, State, Withdrawer }
import ./versions

pub data CommentView {
  id: Int,
  fragment: Text,
  point: Point,
  text: Text?,
  author: Text,
  author_id: Text,
  posted_at: Moment,
  reply_to: Int?,
  quote: Text?,
  quoted_version: Int?,
  version: Int,
  withdrawn_by: Withdrawer?,
  is_read: Bool,
}

pub CommentView is Json { writes_null = true }

// Every response that has a comment gets it from here. `id` has to be that of a stored comment.
pub fn view(state: State, reader_id: Str, id: Int) -> CommentView {
  claim state.comments.row(id) is some(stored)
    and result.point == stored.point
    and result.fragment == stored.fragment
    and result.author_id == stored.author_id
    and result.text == stored.text
  claim if state.comments.row(id)?.withdrawal is not none { result.text is none }
  claim result.is_read == marks.is_marked(state, reader_id, id)
  claim result.reply_to == state.comments.row(id)?.parent?.id
  claim result.quoted_version == state.comments.row(id)?.parent?.version
  claim match (result.reply_to, result.quoted_version) {
    (some(answered), some(version)) =>
      is_quote_of(result.quote, versions.said(state, answered, version))
    else => result.quote is none
  }

  // A quote never gives away the words of a withdrawn comment.
  claim if result.reply_to is some(answered) and result.quote is not none {
    state.comments.row(answered) is some(quoted) and quoted.withdrawal is none
  }

  comment = state.comments.get(id) else panic("comments are never removed")
  CommentView {
    id,
    fragment: comment.fragment,
    point: comment.point,
    text: comment.text,
    author: comment.author_name,
    author_id: comment.author_id,
    posted_at: comment.posted_at,
    reply_to: comment.parent?.id,
    quote: quote_of(state, comment.parent),
    quoted_version: comment.parent?.version,
    version: comment.version,
    withdrawn_by: comment.withdrawal?.by,
    is_read: marks.has_read(state, reader_id, id),
  }
}

const max_quoted_chars = 100

fn quote_of(state: State, parent: Parent?) -> Text? {
  Parent { id, version, .. } = try parent
  text = try versions.text_at(state, id, try version)
  start = text.first_chars(max_quoted_chars)
  if start.size < text.size { start + "…" } else { start }
}

spec fn is_quote_of(quote: Text?, said: CommentText?) -> Bool {
  text = said else return quote is none
  shown = quote else return false
  if text.char_count() <= 100 { return shown == text }
  shown.bytes == text.first_chars(100).bytes + "…".bytes
}
