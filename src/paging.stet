// What every list's query and reply have in common.
import json { Json }
import server/http
import server/store

pub type PageSize = Int where 1 <= it <= 500

// `cursor` is the `next` of the page before.
pub data Paging { cursor: Text = "", limit: PageSize = 100 }
pub Paging is http.Query

// The page of `rows` that was asked for, with their keys.
pub fn Paging.page_of<K: store.SavedKey, V: Copy + Owned, O: store.Order<K, V, store.InMemory>>(
  self,
  take rows: store.Iter<K, V, store.InMemory, O>,
) -> store.Page<(K, V)> {
  require not rows.has_started

  rows.page<(K, V)>(@cursor, @limit, (key, row) => (key, row))
}

// `next` is null on the last page.
pub data Listing<T> { items: List<T>, next: Text? }
pub Listing<T: Json> is Json { writes_null = true }
