// What a request for a list sends, and the reply that it gets.
import json { Json }
import server/http
import server/store

pub type PageSize = Int where 1 <= it <= 200

// `from` is the `next` of the page before.
pub data PageQuery is http.Query { from: Text = "", limit: PageSize = 50 }

pub data Listing<Item: Owned> { items: List<Item>, next: Text? }
pub Listing<Item: Json> is Json

pub fn listing<Item: Owned>(take page: store.Page<Item>) -> Listing<Item> {
  Listing { items: page.items, next: page.next }
}
