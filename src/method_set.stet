// A set of methods' numbers, with one bit for each. It's here because a bitset.BitSet can't be a
// key, and building a table is mostly a matter of looking these up.

import masks

// Sets can only be combined or compared if they were made for the same number of methods.
pub type MethodSet { words: List<u64> }

pub fn MethodSet.empty(method_count: Size) -> MethodSet {
  MethodSet { words: List.filled(method_count.ceil_div(64), u64(0)) }
}

pub fn MethodSet.full(method_count: Size) -> MethodSet {
  var words = List.filled(method_count.ceil_div(64), u64.max_value())
  if method_count % 64 != 0 {
    words[method_count / 64] = (u64(1) << (method_count % 64)) - 1
  }

  MethodSet { words }
}

pub fn MethodSet.is_empty(self) -> Bool { @words.all(word => word == 0) }

pub fn MethodSet.has(self, method: Size) -> Bool { (@words[method / 64] >> (method % 64)) & 1 == 1 }

pub fn MethodSet.has_all(self, other: MethodSet) -> Bool {
  require @words.size == other.words.size

  for at, word in other.words {
    if word & ~@words[at] != 0 { return false }
  }

  true
}

pub fn MethodSet.add(edit self, method: Size) { @words[method / 64] |= u64(1) << (method % 64) }

pub fn MethodSet.add_all(edit self, other: MethodSet) {
  require @words.size == other.words.size

  for at in 0..@words.size { @words[at] |= other.words[at] }
}

pub fn MethodSet.retain_all(edit self, other: MethodSet) {
  require @words.size == other.words.size

  for at in 0..@words.size { @words[at] &= other.words[at] }
}

pub fn MethodSet.remove_all(edit self, other: MethodSet) {
  require @words.size == other.words.size

  for at in 0..@words.size { @words[at] &= ~other.words[at] }
}

// Returns the methods in ascending order.
pub fn MethodSet.list(self) -> List<Size> {
  var methods = List<Size>()
  for at, word in @words {
    var rest = word
    while rest != 0 {
      methods.push(at * 64 + masks.first_set_bit(rest))
      rest = masks.clear_first_set_bit(rest)
    }
  }

  methods
}
