// Sets of small numbers, with one bit for each. They're slices, so that many can share one list.

import masks

// Returns an empty set that has room for the numbers below `limit`.
pub fn empty(limit: Size) -> List<u64> { List.filled(limit.ceil_div(64), u64(0)) }

pub fn has(set: [u64], number: Size) -> Bool { (set[number / 64] >> (number % 64)) & 1 == 1 }

pub fn add(edit set: [u64], number: Size) { set[number / 64] |= u64(1) << (number % 64) }

// Calls `visit` with each number in a set, in ascending order.
pub inline fn for_each(set: [u64], visit: fn(Size)) {
  for at, word in set { for_each_in(word, bit => visit(at * 64 + bit)) }
}

pub inline fn for_each_in<E>(word: u64, visit: fn(Size) fails E) fails E {
  var rest = word
  while rest != 0 {
    visit(masks.first_set_bit(rest))
    rest = masks.clear_first_set_bit(rest)
  }
}
