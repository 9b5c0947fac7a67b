// How a client asks for one page of a list.
import codec
import server/http
import server/store

pub type PageSize = Int where 1 <= it <= 200

// `from` is the previous page's `next`.
pub data Paging { from: Text = "", limit: PageSize = 50 }
pub Paging is http.Query

// Returns a page of a list whose items aren't the rows of one table. `first_key` returns the first
// key that's at least the one it's given, and `to_item` returns none to leave a key out. As in the
// store's pages, a cursor can go in a URL as it is, and one that can't be read gets the first page.
pub fn page_by_key<Item: Owned>(
  paging: Paging,
  first_key: fn(Text) -> Text?,
  to_item: fn(Text) -> Item?,
) -> store.Page<Item> {
  var items = List<Item>(), from = codec.from_hex(paging.from)?.into_text() else ""
  while first_key(from) is some(key) {
    if to_item(key) is some(item) {
      if items.size == paging.limit { return store.Page { items, next: codec.hex(key) } }
      items.push(item)
    }

    from = "{key}\u{0}"  // Nothing comes between this and the key.
  }

  store.Page { items }
}
