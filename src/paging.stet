// Cuts a list into pages.

// `number` counts from 1. Its items are those from `start`, up to but not including `end`.
pub data Page { number: Size, count: Size, start: Size, end: Size }

// There's always a first page, and one that doesn't exist gives the nearest that does.
pub fn nearest_page(asked: Int, item_count: Size, page_size: Size) -> Page {
  count = max(1, item_count.ceil_div(page_size))
  number = asked.clamp(1, count)
  Page { number, count, start: (number - 1) * page_size, end: min(number * page_size, item_count) }
}

expect nearest_page(1, 0, 10) == Page { number: 1, count: 1, start: 0, end: 0 }
expect nearest_page(2, 10, 10) == Page { number: 1, count: 1, start: 0, end: 10 }
expect nearest_page(Int.max_value(), 11, 10) == Page { number: 2, count: 2, start: 10, end: 11 }
expect nearest_page(Int.min_value(), 11, 10) == Page { number: 1, count: 2, start: 0, end: 10 }
