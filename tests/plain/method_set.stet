// A set of methods' numbers, with one bit for each. It's here because a bitset.BitSet can't be a
// key, and building a table is mostly a matter of looking these up.

import masks
import /src/search { is_ascending }

// Sets can only be combined or compared if they were made for the same number of methods.
pub type MethodSet { words: List<u64> }

pub fn MethodSet.empty(method_count: Size) -> MethodSet {
  claim result.is_for(method_count)
  claim every method: Size { not result.holds(method) }

  MethodSet { words: List.filled(method_count.ceil_div(64), u64(0)) }
}

pub fn MethodSet.full(method_count: Size) -> MethodSet {
  claim result.is_for(method_count)
  claim every method: Size { result.holds(method) == (method < method_count) }

  var words = List.filled(method_count.ceil_div(64), u64.max_value())
  if method_count % 64 != 0 {
    words[method_count / 64] = (u64(1) << (method_count % 64)) - 1
  }

  MethodSet { words }
}

pub fn MethodSet.is_empty(self) -> Bool {
  claim result == every method: Size { not @holds(method) }

  @words.all(word => word == 0)
}

pub fn MethodSet.has(self, method: Size) -> Bool {
  claim result == @holds(method)

  (@words[method / 64] >> (method % 64)) & 1 == 1
}

pub fn MethodSet.has_all(self, other: MethodSet) -> Bool {
  require @words.size == other.words.size
  claim result == every method: Size {
    if other.holds(method) { @holds(method) }
  }

  for at, word in other.words {
    if word & ~@words[at] != 0 { return false }
  }

  true
}

pub fn MethodSet.add(edit self, added: Size) {
  claim @width() == (old self).width()
  claim every method: Size {
    @holds(method) == ((old self).holds(method) or method == added)
  }

  @words[added / 64] |= u64(1) << (added % 64)
}

pub fn MethodSet.add_all(edit self, other: MethodSet) {
  require @words.size == other.words.size
  claim @width() == (old self).width()
  claim every method: Size {
    @holds(method) == ((old self).holds(method) or other.holds(method))
  }

  for at in 0..@words.size { @words[at] |= other.words[at] }
}

pub fn MethodSet.retain_all(edit self, other: MethodSet) {
  require @words.size == other.words.size
  claim @width() == (old self).width()
  claim every method: Size {
    @holds(method) == ((old self).holds(method) and other.holds(method))
  }

  for at in 0..@words.size { @words[at] &= other.words[at] }
}

pub fn MethodSet.remove_all(edit self, other: MethodSet) {
  require @words.size == other.words.size
  claim @width() == (old self).width()
  claim every method: Size {
    @holds(method) == ((old self).holds(method) and not other.holds(method))
  }

  for at in 0..@words.size { @words[at] &= ~other.words[at] }
}

// Returns the methods in ascending order.
pub fn MethodSet.list(self) -> List<Size> {
  claim every method: Size { result.has(method) == @holds(method) }
  claim is_ascending(result)

  var methods = List<Size>()
  for at, word in @words {
    var rest = word
    spec var next = 0
    while rest != 0 {
      invariant 0 <= next <= 64
      invariant every k in 0..64 { has_bit(rest, k) == (k >= next and has_bit(word, k)) }
      invariant every method: Size {
        methods.has(method) == (@holds(method) and method < at * 64 + next)
      }

      invariant is_ascending(methods)

      bit = masks.first_set_bit(rest)
      methods.push(at * 64 + bit)
      rest = masks.clear_first_set_bit(rest)
      spec next = bit + 1
    }
  }

  methods
}

// This is `has` for claims, where it has to have an answer for any number.
pub spec fn MethodSet.holds(self, method: Int) -> Bool {
  0 <= method and method / 64 < @words.size and has_bit(@words[method / 64], method % 64)
}

pub spec fn MethodSet.width(self) -> Int { @words.size }

pub spec fn MethodSet.is_for(self, method_count: Int) -> Bool {
  @width() == (method_count + 63) / 64
}

pub proof fn same_methods_are_equal(a: MethodSet, b: MethodSet) {
  require a.width() == b.width()
  require every method: Size { a.holds(method) == b.holds(method) }
  claim a == b

  prove every at in 0..a.words.size { a.words[at] == b.words[at] } by {
    same_bits(a.words[at], b.words[at])
  }
}

proof fn same_bits(a: u64, b: u64) {
  require every k in 0..64 { has_bit(a, k) == has_bit(b, k) }
  claim a == b by bits
}
