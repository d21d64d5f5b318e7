// Cutting a list into pages. A visit's lists never change, so a cursor is just a position.
import server/http

pub type PageSize = Int where 1 <= it <= 200

// Asks for a page of `GET /views` or of the inbox. Views come and go between pages, so here the
// cursor is the store's own, which holds a key.
pub data WantedViews is http.Query { from: Text = "", limit: PageSize = 50 }

// `next` is where the following page starts, or none if this is the last.
pub data Page<T> { items: List<T>, next: Size? }

// `items` is the part of `all` that starts at `from`. Either it's full and `next` is where the rest
// begin, or it reaches the end.
pub spec fn is_page<T: Exact>(items: [T], next: Int?, all: [T], from: Int, limit: Int) -> Bool {
  end = min(from + limit, all.size)
  items.size == max(end - from, 0)
    and (every i, item in items { 0 <= from + i < all.size and identical(item, all[from + i]) })
    and if next is some(start) { start == end and end < all.size } else { end == all.size }
}

pub fn page_of<T: Copy>(all: [T], from: Size, limit: PageSize) -> Page<T> {
  // What came before a page, and then the page, is all that comes before the next one. So a reader
  // who follows `next` from 0 gets each item once, in order, whatever limits they ask for.
  claim if from <= all.size {
    identical(all[..from] + result.items, all[..(result.next else all.size)])
  }

  claim if result.next is some(next) { next == from + limit and next < all.size }
  claim result.items.size <= limit
  claim is_page(result.items, result.next, all, from, limit)

  start = min(from, all.size)
  end = min(start + limit, all.size)
  Page { items: copy all[start..end], next: if end < all.size { end } else { none } }
}
