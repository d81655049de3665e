// Describes a list that holds rows of one width, one after another. Nothing here is compiled.

// Returns a row, or nothing if the list doesn't have all of it.
pub spec fn row_of<T: Exact>(items: [T], width: Int, number: Int) -> [T] {
  start = number * width
  if 0 <= number and 0 <= width and 0 <= start <= items.size - width {
    items[start..start + width]
  } else {
    []
  }
}

pub proof fn row_is_whole<T: Exact>(items: [T], width: Int, count: Int, number: Int) {
  require 0 <= width and items.size >= count * width and 0 <= number < count
  claim 0 <= number * width and number * width + width <= count * width
  claim row_of(items, width, number) == items[number * width..number * width + width]

  scaling_keeps_order(number, count, width)
}

// The first `count` rows stay the same while their items do.
pub proof fn first_rows_stay<T: Exact>(before: [T], after: [T], width: Int, count: Int) {
  require 0 <= width and 0 <= count and count * width <= min(before.size, after.size)
  require every at in 0..count * width { after[at] == before[at] }
  claim every number in 0..count {
    row_of(after, width, number) == row_of(before, width, number)
  } by {
    row_is_whole(before, width, count, number)
    row_is_whole(after, width, count, number)
  }
}
