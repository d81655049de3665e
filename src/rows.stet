// Lists that hold rows of one width, one after another.

// Returns `count` rows, whose items are `item(row, column)`.
pub inline fn filled_by(count: Size, width: Size, item: fn(Size, Size) -> u32) -> List<u32> {
  claim result.size == count * width
  claim every row in 0..count {
    row_of(result, width, row).size == width
      and every column in 0..width { row_of(result, width, row)[column] == item(row, column) }
  }

  var items = List<u32>()
  items.reserve_exact(count * width)
  for row in 0..count {
    invariant items.size == row * width
    invariant every done in 0..row {
      row_of(items, width, done).size == width
        and every column in 0..width { row_of(items, width, done)[column] == item(done, column) }
    }

    spec earlier = items
    for column in 0..width {
      invariant earlier.is_prefix_of(items) and items.size == earlier.size + column
      invariant every done in 0..column { items[earlier.size + done] == item(row, done) }

      items.push(item(row, column))
    }

    proof first_rows_stay(earlier, items, width, row)
    proof row_is_whole(items, width, row + 1, row)
  }

  items
}

// Returns a row, or nothing if the list doesn't have all of it.
pub spec fn row_of<T: Exact>(items: [T], width: Int, number: Int) -> [T] {
  start = number * width
  if 0 <= number and 0 <= width and 0 <= start <= items.size - width {
    items[start..start + width]
  } else {
    []
  }
}

pub proof fn row_is_whole<T: Exact>(items: [T], width: Int, count: Int, number: Int) {
  require 0 <= width and items.size >= count * width and 0 <= number < count
  claim 0 <= number * width and number * width + width <= count * width
  claim row_of(items, width, number) == items[number * width..number * width + width]
}

// The first `count` rows stay the same while their items do.
pub proof fn first_rows_stay<T: Exact>(before: [T], after: [T], width: Int, count: Int) {
  require 0 <= width and 0 <= count and count * width <= min(before.size, after.size)
  require every at in 0..count * width { after[at] == before[at] }
  claim every number in 0..count {
    row_of(after, width, number) == row_of(before, width, number)
  }
}

// An edit inside one row leaves the others alone.
pub proof fn other_rows_stay<T: Exact>(before: [T], after: [T], width: Int, edited: Int) {
  require 0 <= width and after.size == before.size
  require every at in 0..after.size {
    edited * width <= at < edited * width + width or identical(after[at], before[at])
  }

  claim every number: Size {
    number == edited or row_of(after, width, number) == row_of(before, width, number)
  }
}
