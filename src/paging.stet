// What every list's query and reply have in common.
import json { Json }
import server/http

pub type PageSize = Int where 1 <= it <= 500

// `cursor` is the `next` of the page before.
pub data Paging { cursor: Text = "", limit: PageSize = 100 }
pub Paging is http.Query

// `next` is null on the last page.
pub data Listing<T> { items: List<T>, next: Text? }
pub Listing<T: Json> is Json { writes_null = true }
