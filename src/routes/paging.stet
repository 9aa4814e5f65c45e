// Every list is asked for, and sent, in the same way.
import format
import json { Json }
import server/http
import server/store

pub type PageSize = Int where 1 <= it <= 200
pub data Wanted is http.Query { cursor: Text = "", limit: PageSize = 50 }

// `next` is the cursor of the following page, and is left out on the last.
pub data Page<T> { items: List<T>, next: Text? }
pub Page<T: Json> is Json

pub fn Page.of<T: Owned>(take page: store.Page<T>) -> Page<T> {
  Page { items: page.items, next: page.next }
}

// A row's fields, with its id beside them.
pub data Listed<T> { id: Text, row: format.Flat<T> }
pub Listed<T: Json> is Json

pub fn listed<T>(id: Str, take row: T) -> Listed<T> { Listed { id, row: format.Flat(row) } }
