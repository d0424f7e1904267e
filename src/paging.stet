// Lists are sent a page at a time. A page's `next` is the `from` of the following one.
import error
import json { Json }
import server/http
import server/store

pub type PageSize = Int where 1 <= it <= 200

pub data Wanted is http.Query { from: Text = "", limit: PageSize = 50 }

pub data Filter is http.Query { unread: Bool = false }

// For a list whose `from` is a number: a comment's id, or a version. It's 0 for the first page.
pub fn Wanted.first_id(self) -> Int {
  if @from.is_empty() { 0 } else { @from.to_int() else fail bad_cursor() }
}

pub fn bad_cursor() -> error.Error {
  error.bad_request("`from` isn't the `next` of a page.", code: "bad_cursor")
}

pub data Page<T> { items: List<T>, next: Text? }
pub Page<T: Json> is Json { writes_null = true }

pub fn of_rows<T: Owned>(take rows: store.Page<T>) -> Page<T> {
  Page { items: take rows.items, next: take rows.next }
}

// Returns a page of a list that's in the order of `id_of`.
pub fn Wanted.page_of<T: Copy, View: Owned>(
  self,
  all: [T],
  id_of: fn(T) -> Int,
  view: fn(T) -> View,
) -> Page<View> {
  first_id = @first_id()
  rest = all[all.partition_point(item => id_of(item) < first_id)..]
  Page {
    items: rest.first_items(@limit).map(item => view(item)),
    next: rest.get(@limit).map(item => "{id_of(item)}"),
  }
}
