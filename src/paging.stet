// Cutting a list into pages. A visit's lists never change, so a cursor is just a position.

pub type PageSize = Int where 1 <= it <= 200

// `next` is where the following page starts, or none if this is the last.
pub data Page<T> { items: List<T>, next: Size? }

pub fn page_of<T: Copy>(all: [T], from: Size, limit: PageSize) -> Page<T> {
  start = min(from, all.size)
  end = min(start + limit, all.size)
  Page { items: copy all[start..end], next: if end < all.size { end } else { none } }
}
