// A set of methods' numbers, with one bit for each. It's here because a bitset.BitSet can't be a
// key, and building a table is mostly a matter of looking these up.

// Sets can only be combined or compared if they were made for the same number of methods.
pub type MethodSet { words: List<u64> }

pub fn MethodSet.empty(method_count: Size) -> MethodSet {
  MethodSet { words: List.filled(method_count.ceil_div(64), u64(0)) }
}

pub fn MethodSet.has(self, method: Size) -> Bool { (@words[method / 64] >> (method % 64)) & 1 == 1 }

pub fn MethodSet.add(edit self, method: Size) { @words[method / 64] |= u64(1) << (method % 64) }

pub fn MethodSet.add_all(edit self, other: MethodSet) {
  require @words.size == other.words.size

  for at in 0..@words.size { @words[at] |= other.words[at] }
}
