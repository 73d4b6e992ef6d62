// The query and the reply of every route that lists something.
import json { Json }
import server/http
import server/store

pub type PageSize = Int where 1 <= it <= 200
pub data Wanted { from: Text = "", limit: PageSize = 50 }
pub Wanted is http.Query

// `next` is the `from` of the following page, if there is one.
pub data Listing<T> { items: List<T>, next: Text? }
pub Listing<T: Json> is Json

pub fn listing<T: Owned>(take page: store.Page<T>) -> Listing<T> {
  Listing { items: page.items, next: page.next }
}
