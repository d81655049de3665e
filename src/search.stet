// What a direct search for the most specific method finds. The table's claims are written in these
// terms, which know nothing of groups or cells, and are never compiled.

import ./answers { Answer }
import ./kinds { Hierarchy, Kind }

pub spec fn search_finds(
  hierarchy: Hierarchy,
  signatures: [List<Kind>],
  call: [Kind],
  answer: Answer,
) -> Bool {
  match answer {
    :missing => not is_covered(hierarchy, signatures, call)
    :method(method) => wins(hierarchy, signatures, call, method)
    :ambiguous(tied) => tied.size >= 2 and lists_unbeaten(hierarchy, signatures, call, tied)
  }
}

// Whether a signature accepts a call. If `call` is a signature too, this says that it's at least as
// specific as the other.
pub spec fn fits(hierarchy: Hierarchy, call: [Kind], signature: [Kind]) -> Bool {
  call.size == signature.size
    and every position in 0..call.size { hierarchy.is_a(call[position], signature[position]) }
}

pub spec fn applies(
  hierarchy: Hierarchy,
  signatures: [List<Kind>],
  call: [Kind],
  method: Int,
) -> Bool {
  0 <= method < signatures.size and fits(hierarchy, call, signatures[method])
}

pub spec fn is_covered(hierarchy: Hierarchy, signatures: [List<Kind>], call: [Kind]) -> Bool {
  any method in 0..signatures.size { applies(hierarchy, signatures, call, method) }
}

// The method applies, and is at least as specific as every other that does.
pub spec fn wins(
  hierarchy: Hierarchy,
  signatures: [List<Kind>],
  call: [Kind],
  method: Int,
) -> Bool {
  applies(hierarchy, signatures, call, method) and every other in 0..signatures.size {
    if applies(hierarchy, signatures, call, other) {
      applies(hierarchy, signatures, signatures[method], other)
    }
  }
}

// Some method applies, but none wins.
pub spec fn is_ambiguous(hierarchy: Hierarchy, signatures: [List<Kind>], call: [Kind]) -> Bool {
  is_covered(hierarchy, signatures, call)
    and every method in 0..signatures.size { not wins(hierarchy, signatures, call, method) }
}

// The method applies, and no other that does is as specific.
pub spec fn is_unbeaten(
  hierarchy: Hierarchy,
  signatures: [List<Kind>],
  call: [Kind],
  method: Int,
) -> Bool {
  applies(hierarchy, signatures, call, method) and every other in 0..signatures.size {
    if other != method and applies(hierarchy, signatures, call, other) {
      not applies(hierarchy, signatures, signatures[other], method)
    }
  }
}

pub spec fn lists_unbeaten(
  hierarchy: Hierarchy,
  signatures: [List<Kind>],
  call: [Kind],
  methods: [Size],
) -> Bool {
  is_ascending(methods) and every method: Size {
    methods.has(method) == is_unbeaten(hierarchy, signatures, call, method)
  }
}

pub spec fn is_ascending(numbers: [Int]) -> Bool {
  every later in 0..numbers.size {
    every earlier in 0..later { numbers[earlier] < numbers[later] }
  }
}

// Whether a new signature accepts the call, and is as specific as every method that does.
pub spec fn would_win(
  hierarchy: Hierarchy,
  signatures: [List<Kind>],
  call: [Kind],
  added: [Kind],
) -> Bool {
  fits(hierarchy, call, added) and every signature in signatures {
    if fits(hierarchy, call, signature) { fits(hierarchy, added, signature) }
  }
}

pub spec fn is_settled(hierarchy: Hierarchy, arity: Int, signatures: [List<Kind>]) -> Bool {
  every call: List<Kind> {
    if is_call(hierarchy, arity, call) { not is_ambiguous(hierarchy, signatures, call) }
  }
}

pub spec fn is_call(hierarchy: Hierarchy, arity: Int, call: [Kind]) -> Bool {
  call.size == arity and every kind in call { hierarchy.has(kind) }
}

// Whether a value can have this kind, and it's within the bound if there is one.
pub spec fn is_allowed(hierarchy: Hierarchy, bound: Kind?, kind: Kind) -> Bool {
  hierarchy.is_concrete(kind) and if bound is some(top) { hierarchy.is_a(kind, top) } else { true }
}

pub spec fn bound_at(bounds: [Kind]?, at: Int) -> Kind? {
  if bounds is some(own) { own.get(at) } else { none }
}

// Whether the call's kinds are all concrete, and within the bounds if there are any.
pub spec fn is_possible(hierarchy: Hierarchy, arity: Int, bounds: [Kind]?, call: [Kind]) -> Bool {
  is_call(hierarchy, arity, call)
    and every at, kind in call { is_allowed(hierarchy, bound_at(bounds, at), kind) }
}

pub spec fn has_possible_tie(hierarchy: Hierarchy, arity: Int, signatures: [List<Kind>]) -> Bool {
  any call: List<Kind> {
    is_possible(hierarchy, arity, none, call) and is_ambiguous(hierarchy, signatures, call)
  }
}

pub spec fn wins_possible_call(
  hierarchy: Hierarchy,
  arity: Int,
  signatures: [List<Kind>],
  bounds: [Kind]?,
  method: Int,
) -> Bool {
  any call: List<Kind> {
    is_possible(hierarchy, arity, bounds, call) and wins(hierarchy, signatures, call, method)
  }
}

pub spec fn are_signatures(hierarchy: Hierarchy, arity: Int, signatures: [List<Kind>]) -> Bool {
  (every signature in signatures { is_call(hierarchy, arity, signature) })
    and are_distinct(signatures)
}

pub spec fn are_distinct(signatures: [List<Kind>]) -> Bool {
  every second in 0..signatures.size {
    every first in 0..second { signatures[first] != signatures[second] }
  }
}

pub proof fn fits_is_transitive(hierarchy: Hierarchy, low: [Kind], middle: [Kind], top: [Kind]) {
  claim if fits(hierarchy, low, middle) and fits(hierarchy, middle, top) {
    fits(hierarchy, low, top)
  }

  if fits(hierarchy, low, middle) and fits(hierarchy, middle, top) {
    prove every at in 0..low.size { hierarchy.is_a(low[at], top[at]) } by {
      kinds.is_a_is_transitive(hierarchy, low[at], middle[at], top[at])
    }
  }
}

pub proof fn fits_is_antisymmetric(hierarchy: Hierarchy, a: [Kind], b: [Kind]) {
  claim if fits(hierarchy, a, b) and fits(hierarchy, b, a) { a == b }
}

// A search has only one right answer.
pub proof fn answer_is_unique(
  hierarchy: Hierarchy,
  signatures: [List<Kind>],
  call: [Kind],
  a: Answer,
  b: Answer,
) {
  require are_distinct(signatures)
  require search_finds(hierarchy, signatures, call, a)
    and search_finds(hierarchy, signatures, call, b)
  claim a == b

  if a is :ambiguous(first) and b is :ambiguous(second) {
    same_members_sorted(first, second, (x, y) => x < y)
  }
}

// Returns a method that applies and is at least as specific as `method`, and that none of the
// first `count` beats.
pub spec fn lowest_below(
  hierarchy: Hierarchy,
  signatures: [List<Kind>],
  call: [Kind],
  method: Int,
  count: Int,
) -> Int {
  decreases max(count, 0)

  if not 0 < count <= signatures.size { return method }
  lowest = lowest_below(hierarchy, signatures, call, method, count - 1)
  is_lower = applies(hierarchy, signatures, call, count - 1)
    and applies(hierarchy, signatures, signatures[count - 1], lowest)
  if is_lower { count - 1 } else { lowest }
}

proof fn lowest_is_below(
  hierarchy: Hierarchy,
  signatures: [List<Kind>],
  call: [Kind],
  method: Int,
  count: Int,
) {
  spec lowest = lowest_below(hierarchy, signatures, call, method, count)

  require are_distinct(signatures) and applies(hierarchy, signatures, call, method)
  require 0 <= count <= signatures.size
  decreases count

  claim applies(hierarchy, signatures, call, lowest)
    and applies(hierarchy, signatures, signatures[lowest], method)
  claim every other in 0..count {
    if other != lowest and applies(hierarchy, signatures, call, other) {
      not applies(hierarchy, signatures, signatures[other], lowest)
    }
  }

  if count > 0 {
    lowest_is_below(hierarchy, signatures, call, method, count - 1)
    earlier = lowest_below(hierarchy, signatures, call, method, count - 1)
    fits_is_transitive(hierarchy, signatures[count - 1], signatures[earlier], signatures[method])
  }
}

// Each method that applies is unbeaten, or is beaten by one that is.
pub proof fn unbeaten_are_lowest(hierarchy: Hierarchy, signatures: [List<Kind>], call: [Kind]) {
  require are_distinct(signatures)
  claim every method in 0..signatures.size {
    if applies(hierarchy, signatures, call, method) {
      lowest = lowest_below(hierarchy, signatures, call, method, signatures.size)
      is_unbeaten(hierarchy, signatures, call, lowest)
        and applies(hierarchy, signatures, signatures[lowest], method)
    }
  } by {
    lowest_is_below(hierarchy, signatures, call, method, signatures.size)
  }
}

// A call misses if no method is unbeaten, and a method wins if it's the only one.
pub proof fn unbeaten_make_the_answer(
  hierarchy: Hierarchy,
  signatures: [List<Kind>],
  call: [Kind],
  methods: [Size],
) {
  require signatures.size <= 1 << 48 and are_distinct(signatures)
  require lists_unbeaten(hierarchy, signatures, call, methods)
  claim if methods.is_empty() { not is_covered(hierarchy, signatures, call) }
  claim if methods.size == 1 { wins(hierarchy, signatures, call, methods[0]) }

  unbeaten_are_lowest(hierarchy, signatures, call)

  // Each method that applies has one of these at or below it.
  prove every method in 0..signatures.size {
    if applies(hierarchy, signatures, call, method) {
      methods.has(Size(lowest_below(hierarchy, signatures, call, method, signatures.size)))
    }
  }
}

// A method that wins is the only one that's unbeaten.
pub proof fn answer_has_the_unbeaten(
  hierarchy: Hierarchy,
  signatures: [List<Kind>],
  call: [Kind],
  answer: Answer,
) {
  require are_distinct(signatures)
  claim if answer is :method(winner) and wins(hierarchy, signatures, call, winner) {
    every method: Size {
      is_unbeaten(hierarchy, signatures, call, method) == (method == winner)
    }
  }
}

// If an added signature wins a call, then the earlier methods treat the two alike.
pub proof fn winner_stands_for_call(
  hierarchy: Hierarchy,
  given: [List<Kind>],
  all: [List<Kind>],
  call: [Kind],
  winner: Int,
  answer: Answer,
) {
  require given.is_prefix_of(all) and wins(hierarchy, all, call, winner)
  require search_finds(hierarchy, given, all[winner], answer)
  claim search_finds(hierarchy, given, call, answer)

  prove every method in 0..given.size {
    applies(hierarchy, given, call, method) == applies(hierarchy, given, all[winner], method)
  } by {
    fits_is_transitive(hierarchy, call, all[winner], given[method])
  }
}

// A call that neither ties nor goes to an added signature has the same answer without those.
pub proof fn unchanged_without_additions(
  hierarchy: Hierarchy,
  given: [List<Kind>],
  all: [List<Kind>],
  call: [Kind],
  answer: Answer,
) {
  require given.is_prefix_of(all) and search_finds(hierarchy, all, call, answer)
  require not is_ambiguous(hierarchy, all, call)
  require not (answer is :method(method) and method >= given.size)
  claim search_finds(hierarchy, given, call, answer)
}

pub proof fn new_kinds_change_nothing(
  earlier: Hierarchy,
  later: Hierarchy,
  signatures: [List<Kind>],
  call: [Kind],
  answer: Answer,
) {
  require later.extends(earlier) and is_call(earlier, call.size, call)
  require are_signatures(earlier, call.size, signatures)
  require search_finds(earlier, signatures, call, answer)
  claim search_finds(later, signatures, call, answer)

  same_methods_apply(earlier, later, signatures, call)
}

proof fn same_methods_apply(
  earlier: Hierarchy,
  later: Hierarchy,
  signatures: [List<Kind>],
  call: [Kind],
) {
  require later.extends(earlier) and is_call(earlier, call.size, call)
  claim every method in 0..signatures.size {
    applies(later, signatures, call, method) == applies(earlier, signatures, call, method)
  }

  prove every at in 0..call.size {
    every ancestor: Kind {
      later.is_a(call[at], ancestor) == earlier.is_a(call[at], ancestor)
    }
  } by {
    kinds.ancestors_never_change(earlier, later, call[at], ancestor)
  }
}

// Whether the same methods accept both kinds at this position.
pub spec fn are_alike(
  hierarchy: Hierarchy,
  signatures: [List<Kind>],
  at: Int,
  a: Kind,
  b: Kind,
) -> Bool {
  every signature in signatures {
    if signature.get(at) is some(declared) {
      hierarchy.is_a(a, declared) == hierarchy.is_a(b, declared)
    }
  }
}

// Whether no table that keeps unlike kinds apart can fit in max_cells. That's so if there's a list
// of unlike kinds for each position, and more than that many ways to pick one from every list.
pub spec fn needs_more_cells(
  hierarchy: Hierarchy,
  arity: Int,
  signatures: [List<Kind>],
  max_cells: Int,
) -> Bool {
  any samples: List<List<Kind>> {
    are_samples(hierarchy, arity, signatures, samples) and ways_to_pick(samples, 0) > max_cells
  }
}

pub spec fn are_samples(
  hierarchy: Hierarchy,
  arity: Int,
  signatures: [List<Kind>],
  samples: [List<Kind>],
) -> Bool {
  samples.size == arity
    and every at, sample in samples { are_unlike(hierarchy, signatures, at, sample) }
}

pub spec fn are_unlike(
  hierarchy: Hierarchy,
  signatures: [List<Kind>],
  at: Int,
  sample: [Kind],
) -> Bool {
  every later, kind in sample {
    hierarchy.has(kind) and every earlier in 0..later {
      not are_alike(hierarchy, signatures, at, kind, sample[earlier])
    }
  }
}

pub spec fn ways_to_pick(samples: [List<Kind>], start: Int) -> Int {
  decreases max(samples.size - start, 0)
  claim result >= 0

  if 0 <= start < samples.size { samples[start].size * ways_to_pick(samples, start + 1) } else { 1 }
}

// Whether `a` has the lesser group at the first position where they differ.
pub spec fn comes_before(a: [Size], b: [Size]) -> Bool {
  any at in 0..min(a.size, b.size) {
    a[at] < b[at] and every earlier in 0..at { a[earlier] == b[earlier] }
  }
}

pub proof fn alike_kinds_stay_alike(
  earlier: Hierarchy,
  later: Hierarchy,
  signatures: [List<Kind>],
  at: Int,
  a: Kind,
  b: Kind,
) {
  require later.extends(earlier) and earlier.has(a) and earlier.has(b)
  claim are_alike(later, signatures, at, a, b) == are_alike(earlier, signatures, at, a, b)

  prove every declared: Kind {
    later.is_a(a, declared) == earlier.is_a(a, declared)
      and later.is_a(b, declared) == earlier.is_a(b, declared)
  } by {
    kinds.ancestors_never_change(earlier, later, a, declared)
  }
}

pub proof fn same_kinds_need_same_cells(
  earlier: Hierarchy,
  later: Hierarchy,
  arity: Int,
  signatures: [List<Kind>],
  max_cells: Int,
) {
  require later.extends(earlier) and later.size() == earlier.size()
  require not needs_more_cells(earlier, arity, signatures, max_cells)
  claim not needs_more_cells(later, arity, signatures, max_cells)

  prove every at in 0..arity {
    every a: Kind {
      every b: Kind {
        if earlier.has(a) and earlier.has(b) {
          are_alike(later, signatures, at, a, b) == are_alike(earlier, signatures, at, a, b)
        }
      }
    }
  } by {
    alike_kinds_stay_alike(earlier, later, signatures, at, a, b)
  }
}
