// What the steps of a contest find. Nothing here is compiled.

part of contest

// These are methods' numbers, and none is repeated.
pub spec fn are_methods(signatures: [List<Kind>], methods: [Size]) -> Bool {
  (every method in methods { method < signatures.size }) and methods.all_distinct(method => method)
}

// All of these methods accept the call, and each unbeaten one is among them.
pub spec fn are_contenders(
  hierarchy: Hierarchy,
  signatures: [List<Kind>],
  call: [Kind],
  methods: [Size],
) -> Bool {
  (every method in methods { applies(hierarchy, signatures, call, method) })
    and every method: Size {
      if is_unbeaten(hierarchy, signatures, call, method) { methods.has(method) }
    }
}

spec fn beats(hierarchy: Hierarchy, signatures: [List<Kind>], method: Int, other: Int) -> Bool {
  method != other
    and 0 <= method < signatures.size
    and applies(hierarchy, signatures, signatures[method], other)
}

// `best` has just those of the methods that none of the others beats.
spec fn lists_best(
  hierarchy: Hierarchy,
  signatures: [List<Kind>],
  methods: [Size],
  best: [Size],
) -> Bool {
  is_ascending(best) and every method: Size {
    best.has(method)
      == (methods.has(method)
        and every other in methods { not beats(hierarchy, signatures, other, method) })
  }
}

proof fn best_are_unbeaten(
  hierarchy: Hierarchy,
  signatures: [List<Kind>],
  call: [Kind],
  methods: [Size],
  best: [Size],
) {
  require search.are_distinct(signatures) and are_contenders(hierarchy, signatures, call, methods)
  require signatures.size <= 1 << 48 and lists_best(hierarchy, signatures, methods, best)
  claim search.lists_unbeaten(hierarchy, signatures, call, best)

  search.unbeaten_are_lowest(hierarchy, signatures, call)
}

// The flags say which of the methods are beaten by one of the first `count`.
spec fn are_beaten(
  hierarchy: Hierarchy,
  signatures: [List<Kind>],
  methods: [Size],
  count: Int,
  flags: [Bool],
) -> Bool {
  count <= methods.size and flags.size == methods.size and every number, method in methods {
    flags[number] == any other in 0..count { beats(hierarchy, signatures, methods[other], method) }
  }
}

spec fn Column.kind_of(self, number: Int) -> Kind { @ancestry.kind_in(@places.get(number) else 0) }

spec fn Column.is_for(self, hierarchy: Hierarchy, count: Int) -> Bool {
  @ancestry.is_for(hierarchy, @floor) and @places.size == count and every place in @places {
    place < @ancestry.kinds.size and @ancestry.kind_in(place).index + 1 >= @floor
  }
}

spec fn are_columns(
  hierarchy: Hierarchy,
  signatures: [List<Kind>],
  methods: [Size],
  columns: [Column],
) -> Bool {
  every at, column in columns {
    column.is_for(hierarchy, methods.size) and every number, method in methods {
      method < signatures.size and signatures[method].get(at) == column.kind_of(number)
    }
  }
}

// A method's word has a bit for each other in the batch that's at or below it in the first columns.
spec fn are_beaters(
  hierarchy: Hierarchy,
  columns: [Column],
  count: Int,
  start: Int,
  end: Int,
  words: [u64],
) -> Bool {
  count <= columns.size and every number, word in words {
    every bit in 0..64 {
      has_bit(word, bit)
        == (not (start + bit == number < end) and every at in 0..count {
          start + bit < end
            and hierarchy.is_a(columns[at].kind_of(start + bit), columns[at].kind_of(number))
        })
    }
  }
}

proof fn batch_is_compared(
  hierarchy: Hierarchy,
  signatures: [List<Kind>],
  methods: [Size],
  columns: [Column],
  start: Int,
  end: Int,
  words: [u64],
  earlier: [Bool],
  later: [Bool],
) {
  require are_signatures(hierarchy, columns.size, signatures) and are_methods(signatures, methods)
  require columns.size > 0 and are_columns(hierarchy, signatures, methods, columns)
  require 0 <= start <= end <= min(start + batch_size, methods.size) and words.size == methods.size
  require are_beaters(hierarchy, columns, columns.size, start, end, words)
  require are_beaten(hierarchy, signatures, methods, start, earlier) and later.size == methods.size
  require every number, flag in later { flag == (earlier[number] or words[number] != 0) }
  claim are_beaten(hierarchy, signatures, methods, end, later)

  prove every number, word in words {
    every bit in 0..64 {
      has_bit(word, bit)
        == (start + bit < end
          and beats(hierarchy, signatures, methods[start + bit], methods[number]))
    }
  }
}

// Whatever a beaten method beats is beaten already.
proof fn beaten_methods_add_nothing(
  hierarchy: Hierarchy,
  signatures: [List<Kind>],
  methods: [Size],
  start: Int,
  end: Int,
  flags: [Bool],
) {
  require search.are_distinct(signatures)
    and are_beaten(hierarchy, signatures, methods, start, flags)
  require 0 <= start <= end <= methods.size and every number in start..end { flags[number] }
  claim are_beaten(hierarchy, signatures, methods, end, flags)

  prove every low in methods {
    every middle in methods {
      every top in methods {
        if beats(hierarchy, signatures, low, middle) and beats(hierarchy, signatures, middle, top) {
          beats(hierarchy, signatures, low, top)
        }
      }
    }
  } by {
    search.fits_is_transitive(hierarchy, signatures[low], signatures[middle], signatures[top])
  }
}
