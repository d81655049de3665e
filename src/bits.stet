// Sets of small numbers, with one bit for each. They're slices, so that many can share one list.

import masks
import ./search { is_ascending }

// Returns an empty set that has room for the numbers below `limit`.
pub fn empty(limit: Size) -> List<u64> {
  claim result.size == (limit + 63) / 64 and every number: Size { not holds(result, number) }

  List.filled(limit.ceil_div(64), u64(0))
}

pub fn has(set: [u64], number: Size) -> Bool {
  claim result == holds(set, number)

  (set[number / 64] >> (number % 64)) & 1 == 1
}

pub fn add(edit set: [u64], number: Size) {
  claim every other: Size {
    holds(set, other) == (holds(old set, other) or other == number)
  }

  set[number / 64] |= u64(1) << (number % 64)
}

// Whether `set` has every number that `other` has.
pub inline fn has_all(set: [u64], other: [u64]) -> Bool {
  require set.size == other.size
  claim result == every number in 0..other.size * 64 {
    if holds(other, number) { holds(set, number) }
  }

  for at, word in other {
    if word & ~set[at] != 0 { return false }
  }

  true
}

// Returns the least number in a set that's at least `start`.
pub inline fn first_from(set: [u64], start: Size) -> Size? {
  claim if result is some(first) {
    start <= first and holds(set, first) and every number in start..first { not holds(set, number) }
  }

  claim if result is none {
    every number: Size { number < start or not holds(set, number) }
  }

  var at = start / 64
  var word = (try set.get(at)) & (u64.max_value() <<% (start % 64))
  while word == 0 {
    invariant start / 64 <= at < set.size
    invariant every bit in 0..64 {
      has_bit(word, bit) == (has_bit(set[at], bit) and at * 64 + bit >= start)
    }

    at += 1
    word = try set.get(at)
  }

  at * 64 + masks.first_set_bit(word)
}

// Clears a word's lowest bit, and returns its position.
pub inline fn take_first(edit word: u64) -> Size {
  proved require word != 0
  claim has_bit(old word, result) and every bit in 0..result { not has_bit(old word, bit) }
  claim every bit in 0..64 {
    has_bit(word, bit) == (has_bit(old word, bit) and bit != result)
  }

  first = masks.first_set_bit(word)
  word = masks.clear_first_set_bit(word)
  first
}

// Returns the indexes of the flags that are true, in ascending order.
pub fn marked(flags: [Bool]) -> List<Size> {
  claim is_ascending(result)
  claim every index: Size { result.has(index) == (index < flags.size and flags[index]) }

  var found = List<Size>()
  for index, is_marked in flags {
    if is_marked { found.push(index) }
  }

  found
}

// This is `has` for claims, where it has to have an answer for any number.
pub spec fn holds(set: [u64], number: Int) -> Bool {
  0 <= number and number / 64 < set.size and has_bit(set[number / 64], number % 64)
}

pub proof fn same_numbers_are_equal(a: [u64], b: [u64]) {
  require a.size == b.size
    and every number in 0..a.size * 64 { holds(a, number) == holds(b, number) }
  claim a == b

  prove every at in 0..a.size { a[at] == b[at] } by { same_bits_are_equal(a[at], b[at]) }
}

proof fn same_bits_are_equal(a: u64, b: u64) {
  require every bit in 0..64 { has_bit(a, bit) == has_bit(b, bit) }
  claim a == b by bits
}
