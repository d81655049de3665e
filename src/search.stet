// What a direct search for the most specific method finds. The table's claims are written in these
// terms, which know nothing of groups or cells, and are never compiled.

import ./kinds { Hierarchy, Kind }
import ./method_set { is_ascending }
import ./tables { Answer }

pub spec fn search_finds(
  hierarchy: Hierarchy,
  signatures: [List<Kind>],
  call: [Kind],
  answer: Answer,
) -> Bool {
  match answer {
    :missing => not is_covered(hierarchy, signatures, call)
    :method(method) => wins(hierarchy, signatures, call, method)
    :ambiguous(tied) => tied.size >= 2 and lists_unbeaten(hierarchy, signatures, call, tied)
  }
}

// Whether a signature accepts a call. If `call` is a signature too, this says that it's at least as
// specific as the other.
pub spec fn fits(hierarchy: Hierarchy, call: [Kind], signature: [Kind]) -> Bool {
  call.size == signature.size
    and every position in 0..call.size { hierarchy.is_a(call[position], signature[position]) }
}

pub spec fn applies(
  hierarchy: Hierarchy,
  signatures: [List<Kind>],
  call: [Kind],
  method: Int,
) -> Bool {
  0 <= method < signatures.size and fits(hierarchy, call, signatures[method])
}

pub spec fn is_covered(hierarchy: Hierarchy, signatures: [List<Kind>], call: [Kind]) -> Bool {
  any method in 0..signatures.size { applies(hierarchy, signatures, call, method) }
}

// The method applies, and is at least as specific as every other that does.
pub spec fn wins(
  hierarchy: Hierarchy,
  signatures: [List<Kind>],
  call: [Kind],
  method: Int,
) -> Bool {
  applies(hierarchy, signatures, call, method) and every other in 0..signatures.size {
    if applies(hierarchy, signatures, call, other) {
      applies(hierarchy, signatures, signatures[method], other)
    }
  }
}

// Some method applies, but none wins.
pub spec fn is_ambiguous(hierarchy: Hierarchy, signatures: [List<Kind>], call: [Kind]) -> Bool {
  is_covered(hierarchy, signatures, call)
    and every method in 0..signatures.size { not wins(hierarchy, signatures, call, method) }
}

// The method applies, and no other that does is as specific.
pub spec fn is_unbeaten(
  hierarchy: Hierarchy,
  signatures: [List<Kind>],
  call: [Kind],
  method: Int,
) -> Bool {
  applies(hierarchy, signatures, call, method) and every other in 0..signatures.size {
    if other != method and applies(hierarchy, signatures, call, other) {
      not applies(hierarchy, signatures, signatures[other], method)
    }
  }
}

pub spec fn lists_unbeaten(
  hierarchy: Hierarchy,
  signatures: [List<Kind>],
  call: [Kind],
  methods: [Size],
) -> Bool {
  is_ascending(methods) and every method: Size {
    methods.has(method) == is_unbeaten(hierarchy, signatures, call, method)
  }
}

pub spec fn is_call(hierarchy: Hierarchy, arity: Int, call: [Kind]) -> Bool {
  call.size == arity and every kind in call { hierarchy.has(kind) }
}

pub spec fn are_signatures(hierarchy: Hierarchy, arity: Int, signatures: [List<Kind>]) -> Bool {
  (every signature in signatures { is_call(hierarchy, arity, signature) })
    and are_distinct(signatures)
}

pub spec fn are_distinct(signatures: [List<Kind>]) -> Bool {
  every second in 0..signatures.size {
    every first in 0..second { signatures[first] != signatures[second] }
  }
}

pub proof fn fits_is_transitive(hierarchy: Hierarchy, low: [Kind], middle: [Kind], top: [Kind]) {
  claim if fits(hierarchy, low, middle) and fits(hierarchy, middle, top) {
    fits(hierarchy, low, top)
  }

  if fits(hierarchy, low, middle) and fits(hierarchy, middle, top) {
    prove every at in 0..low.size { hierarchy.is_a(low[at], top[at]) } by {
      kinds.is_a_is_transitive(hierarchy, low[at], middle[at], top[at])
    }
  }
}

pub proof fn fits_is_antisymmetric(hierarchy: Hierarchy, a: [Kind], b: [Kind]) {
  claim if fits(hierarchy, a, b) and fits(hierarchy, b, a) { a == b }
}
