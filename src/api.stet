// The shapes that many routes' requests and replies share.
import format
import json { Json }
import server/http
import server/store

// A stored row, with its id as one more field.
pub data Identified<T> { id: Text, row: format.Flat<T> }
pub Identified<T: Json> is Json

pub fn identified<T>(id: Str, take row: T) -> Identified<T> {
  Identified { id, row: format.Flat(row) }
}

pub type PageSize = Int where 1 <= it <= 1_000
pub data Paging { cursor: Text = "", limit: PageSize = 100 }
pub Paging is http.Query

pub data Page<T> { items: List<T>, next: Text? }
pub Page<T: Json> is Json { writes_null = true }

pub fn page<T: Owned>(take found: store.Page<T>) -> Page<T> {
  Page { items: found.items, next: found.next }
}
