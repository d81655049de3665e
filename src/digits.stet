// Describes numbers whose digits each have a base of their own, as a cell's index does. The last
// digit varies fastest. Nothing here is compiled.

// How many numbers the digits from `start` on can make.
pub spec fn total(bases: [Int], start: Int) -> Int {
  decreases max(bases.size - start, 0)
  claim result >= 0

  if 0 <= start < bases.size { max(bases[start], 0) * total(bases, start + 1) } else { 1 }
}

pub spec fn digit(bases: [Int], number: Int, at: Int) -> Int {
  opaque

  claim 0 <= result < max(bases.get(at) else 0, 1)

  max(number, 0) / max(total(bases, at + 1), 1) % max(bases.get(at) else 0, 1)
}

// The number that has `value` as one digit, and this one's others.
pub spec fn with_digit(bases: [Int], number: Int, at: Int, value: Int) -> Int {
  number + (value - digit(bases, number, at)) * total(bases, at + 1)
}

// The number that starts with the first `count` of these digits, and goes on with zeros.
pub spec fn number_of(bases: [Int], values: [u32], count: Int) -> Int {
  decreases max(count, 0)

  if not 0 < count <= values.size { return 0 }
  number_of(bases, values, count - 1) + values[count - 1] * total(bases, count)
}

pub spec fn are_digits(bases: [Int], values: [u32]) -> Bool {
  values.size <= bases.size and every at, value in values { value < bases[at] }
}

pub spec fn are_positive(bases: [Int]) -> Bool {
  every base in bases { base > 0 }
}

pub proof fn total_is_positive(bases: [Int], start: Int) {
  require 0 <= start
  decreases max(bases.size - start, 0)
  claim (total(bases, start) > 0) == every at in start..bases.size { bases[at] > 0 }

  if start < bases.size { total_is_positive(bases, start + 1) }
}

pub proof fn total_only_grows(bases: [Int], start: Int) {
  require are_positive(bases) and 0 <= start <= bases.size
  decreases start
  claim 0 < total(bases, start) <= total(bases, 0)

  if start > 0 { total_only_grows(bases, start - 1) }
}

pub proof fn digit_is_remainder(bases: [Int], number: Int, at: Int) {
  spec stride = total(bases, at + 1)

  require total(bases, 0) > 0 and 0 <= number and 0 <= at < bases.size

  claim stride > 0 and bases[at] > 0 and total(bases, at) == bases[at] * stride
  claim digit(bases, number, at) == number / stride % bases[at]
  claim number / total(bases, at) == number / stride / bases[at]

  total_is_positive(bases, 0)
  runs = number / stride
  scaling_keeps_order(runs % bases[at], bases[at], stride)
}

proof fn high_part_changes_no_low_digit(bases: [Int], high: Int, low: Int, start: Int, at: Int) {
  require total(bases, 0) > 0 and 0 <= high and 0 <= low and 0 <= start <= at < bases.size
  decreases at - start
  claim digit(bases, high * total(bases, start) + low, at) == digit(bases, low, at)

  stride = total(bases, start + 1)
  number = high * total(bases, start) + low
  digit_is_remainder(bases, low, start)
  if start < at {
    high_part_changes_no_low_digit(bases, high * bases[start], low, start + 1, at)
  } else {
    division_is_unique(number, stride, high * bases[at] + low / stride, low % stride)
    division_is_unique(
      number / stride,
      bases[at],
      high + low / stride / bases[at],
      low / stride % bases[at],
    )
  }
}

pub proof fn low_part_changes_no_high_digit(bases: [Int], a: Int, b: Int, end: Int) {
  require total(bases, 0) > 0 and 0 <= a and 0 <= b and 0 <= end <= bases.size
  require a / max(total(bases, end), 1) == b / max(total(bases, end), 1)
  decreases end
  claim every at in 0..end { digit(bases, a, at) == digit(bases, b, at) }

  if end > 0 {
    digit_is_remainder(bases, a, end - 1)
    digit_is_remainder(bases, b, end - 1)
    low_part_changes_no_high_digit(bases, a, b, end - 1)
  }
}

// The numbers that share their digits before `at` are a block, which has a run for each value of
// that digit.
pub proof fn block_has_runs(bases: [Int], block: Int, at: Int, value: Int, offset: Int) {
  spec span = total(bases, at)
  spec stride = total(bases, at + 1)
  spec number = block * span + value * stride + offset

  require 0 <= at < bases.size and 0 <= block and block * span < total(bases, 0)
  require 0 <= value < bases[at] and 0 <= offset < stride

  claim 0 <= value * stride + offset < span and block * span + span <= total(bases, 0)
  claim digit(bases, number, at) == value and number / span == block
  claim every later in at + 1..bases.size {
    digit(bases, number, later) == digit(bases, offset, later)
  } by {
    high_part_changes_no_low_digit(bases, block * bases[at] + value, offset, at + 1, later)
  }

  index_splits(block * bases[at] + value, offset, stride)
  index_splits(block, value, bases[at])
  blocks_are_whole(bases, block, at)
}

pub proof fn blocks_are_whole(bases: [Int], block: Int, at: Int) {
  require 0 <= at <= bases.size and 0 <= block and block * total(bases, at) < total(bases, 0)
  claim (block + 1) * total(bases, at) <= total(bases, 0)

  count_is_blocks(bases, at)
}

spec fn block_count(bases: [Int], end: Int) -> Int {
  decreases max(end, 0)

  if 0 < end <= bases.size { block_count(bases, end - 1) * max(bases[end - 1], 0) } else { 1 }
}

proof fn count_is_blocks(bases: [Int], end: Int) {
  require 0 <= end <= bases.size
  decreases end
  claim total(bases, 0) == block_count(bases, end) * total(bases, end)

  if end > 0 { count_is_blocks(bases, end - 1) }
}

pub proof fn number_splits(bases: [Int], number: Int, at: Int) {
  spec span = total(bases, at)
  spec stride = total(bases, at + 1)

  require 0 <= number < total(bases, 0) and 0 <= at < bases.size

  claim span > 0 and stride > 0 and bases[at] > 0
  claim number == number / span * span + digit(bases, number, at) * stride + number % stride

  digit_is_remainder(bases, number, at)
}

pub proof fn only_one_digit_changes(bases: [Int], number: Int, at: Int, value: Int) {
  spec changed = with_digit(bases, number, at, value)

  require 0 <= number < total(bases, 0) and 0 <= at < bases.size and 0 <= value < bases[at]

  claim 0 <= changed < total(bases, 0)
  claim every other in 0..bases.size {
    digit(bases, changed, other) == if other == at { value } else { digit(bases, number, other) }
  }

  claim (changed < number) == (value < digit(bases, number, at))

  number_splits(bases, number, at)
  block = number / total(bases, at)
  stride = total(bases, at + 1)
  block_has_runs(bases, block, at, value, number % stride)
  block_has_runs(bases, block, at, digit(bases, number, at), number % stride)
  low_part_changes_no_high_digit(bases, number, changed, at)
}

// A number is at least another if each of its digits is. So the digits decide the number.
pub proof fn digits_keep_order(bases: [Int], a: Int, b: Int, end: Int) {
  require 0 <= a < total(bases, 0) and 0 <= b < total(bases, 0) and 0 <= end <= bases.size
  require every at in 0..end { digit(bases, a, at) >= digit(bases, b, at) }
  decreases end
  claim total(bases, end) > 0 and a / total(bases, end) >= b / total(bases, end)
  claim if end == bases.size { a >= b }

  if end > 0 {
    digit_is_remainder(bases, a, end - 1)
    digit_is_remainder(bases, b, end - 1)
    digits_keep_order(bases, a, b, end - 1)
    mul_monotonic(b / total(bases, end - 1), a / total(bases, end - 1), bases[end - 1])
  }
}

pub proof fn digits_decide(bases: [Int], a: Int, b: Int) {
  require 0 <= a < total(bases, 0) and 0 <= b < total(bases, 0)
  claim if every at in 0..bases.size { digit(bases, a, at) == digit(bases, b, at) } { a == b }

  if every at in 0..bases.size { digit(bases, a, at) == digit(bases, b, at) } {
    digits_keep_order(bases, a, b, bases.size)
    digits_keep_order(bases, b, a, bases.size)
  }
}

pub proof fn number_has_digits(bases: [Int], values: [u32], count: Int) {
  spec number = number_of(bases, values, count)

  require total(bases, 0) > 0 and are_digits(bases, values) and 0 <= count <= values.size
  decreases count

  claim 0 <= number < total(bases, 0)
  claim every at in 0..bases.size {
    digit(bases, number, at) == if at < count { values[at] } else { 0 }
  }

  if count == 0 {} else {
    number_has_digits(bases, values, count - 1)
    only_one_digit_changes(bases, number_of(bases, values, count - 1), count - 1, values[count - 1])
  }
}

pub proof fn zeros_add_nothing(bases: [Int], a: [u32], b: [u32], same: Int, count: Int) {
  require 0 <= same <= count <= b.size and same <= a.size
  require every at in 0..count {
    b[at] == if at < same { a[at] } else { 0 }
  }

  decreases count
  claim number_of(bases, b, count) == number_of(bases, a, same)

  if count > 0 {
    zeros_add_nothing(bases, a, b, min(same, count - 1), count - 1)
  }
}

pub proof fn totals_shrink(bases: [Int], start: Int, end: Int) {
  require total(bases, 0) > 0 and 0 <= start <= end <= bases.size
  decreases end - start
  claim total(bases, start) >= total(bases, end)

  if start < end {
    digit_is_remainder(bases, 0, start)
    totals_shrink(bases, start + 1, end)
  }
}

// The lesser of two numbers has the lesser digit where they first differ.
pub proof fn first_difference_decides(bases: [Int], a: Int, b: Int, end: Int) {
  require 0 <= a < total(bases, 0) and 0 <= b < total(bases, 0) and 0 <= end <= bases.size
  require a / max(total(bases, end), 1) < b / max(total(bases, end), 1)
  decreases end
  claim any at in 0..end {
    digit(bases, a, at) < digit(bases, b, at)
      and every earlier in 0..at { digit(bases, a, earlier) == digit(bases, b, earlier) }
  }

  if end > 0 {
    digit_is_remainder(bases, a, end - 1)
    digit_is_remainder(bases, b, end - 1)
    if a / total(bases, end - 1) < b / total(bases, end - 1) {
      first_difference_decides(bases, a, b, end - 1)
    } else {
      low_part_changes_no_high_digit(bases, a, b, end - 1)
    }
  }
}
