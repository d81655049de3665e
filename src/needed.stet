// Why the most general ambiguous calls are the signatures to propose. Nothing here is compiled.

import ./kinds { Hierarchy, Kind }
import ./search { applies, fits, is_ambiguous, is_call, is_settled, wins }

// An ambiguous call that loses a method if any of its kinds is replaced by a parent.
pub spec fn is_topmost(
  hierarchy: Hierarchy,
  arity: Int,
  signatures: [List<Kind>],
  call: [Kind],
) -> Bool {
  is_call(hierarchy, arity, call)
    and is_ambiguous(hierarchy, signatures, call)
    and every at in 0..call.size {
      every parent in hierarchy.parents(call[at]) {
        not keeps_methods(hierarchy, signatures, call, at, parent)
      }
    }
}

// Whether every method that applies to the call would accept `kind` at this position.
pub spec fn keeps_methods(
  hierarchy: Hierarchy,
  signatures: [List<Kind>],
  call: [Kind],
  at: Int,
  kind: Kind,
) -> Bool {
  require 0 <= at < call.size

  every method in 0..signatures.size {
    if applies(hierarchy, signatures, call, method) { hierarchy.is_a(kind, signatures[method][at]) }
  }
}

// Whether every way to settle all the ties by adding signatures has to have this one.
pub spec fn is_needed(
  hierarchy: Hierarchy,
  arity: Int,
  signatures: [List<Kind>],
  needed: [Kind],
) -> Bool {
  every complete: List<List<Kind>> {
    if includes(complete, signatures) and is_settled(hierarchy, arity, complete) {
      has_signature(complete, needed)
    }
  }
}

pub spec fn includes(more: [List<Kind>], fewer: [List<Kind>]) -> Bool {
  every signature in fewer { has_signature(more, signature) }
}

pub spec fn has_signature(signatures: [List<Kind>], wanted: [Kind]) -> Bool {
  any signature in signatures { signature == wanted }
}

// An ambiguous call can be made more general until it's topmost.
pub proof fn tie_has_a_top(
  hierarchy: Hierarchy,
  arity: Size,
  signatures: [List<Kind>],
  call: [Kind],
) {
  require is_call(hierarchy, arity, call) and call.size <= 1 << 48
  require every other: List<Kind> { not is_topmost(hierarchy, arity, signatures, other) }
  decreases call.sum(kind => kind.index)
  claim not is_ambiguous(hierarchy, signatures, call)

  prove every at in 0..call.size {
    every parent in hierarchy.parents(call[at]) {
      if keeps_methods(hierarchy, signatures, call, at, parent) {
        not is_ambiguous(hierarchy, signatures, call)
      }
    }
  } by {
    raised = call.with_item_at(at, parent)
    tie_has_a_top(hierarchy, arity, signatures, raised)
    prove every method in 0..signatures.size {
      applies(hierarchy, signatures, raised, method) == applies(hierarchy, signatures, call, method)
    }
  }
}

// Whatever wins a topmost call can't be more general than it, so it has to be that call.
pub proof fn top_is_needed(
  hierarchy: Hierarchy,
  arity: Size,
  signatures: [List<Kind>],
  call: List<Kind>,
  complete: [List<Kind>],
) {
  require is_topmost(hierarchy, arity, signatures, call)
  require includes(complete, signatures) and is_settled(hierarchy, arity, complete)
  claim has_signature(complete, call)

  prove every winner in 0..complete.size {
    if wins(hierarchy, complete, call, winner) { complete[winner] == call }
  } by {
    prove every at in 0..call.size {
      every parent in hierarchy.parents(call[at]) {
        if hierarchy.is_a(parent, complete[winner][at]) {
          keeps_methods(hierarchy, signatures, call, at, parent)
        }
      }
    } by {
      prove every method in 0..signatures.size {
        if applies(hierarchy, signatures, call, method) {
          hierarchy.is_a(parent, signatures[method][at])
        }
      } by {
        kinds.is_a_is_transitive(hierarchy, parent, complete[winner][at], signatures[method][at])
      }
    }

    prove every at in 0..call.size { complete[winner][at] == call[at] }
  }
}

// Putting an ancestor in place of a kind keeps just the methods that accept it there.
pub proof fn raising_loses_methods(
  hierarchy: Hierarchy,
  signatures: [List<Kind>],
  call: [Kind],
  at: Int,
  ancestor: Kind,
) {
  require 0 <= at < call.size and hierarchy.is_a(call[at], ancestor)
  claim every method, signature in signatures {
    applies(hierarchy, signatures, call.with_item_at(at, ancestor), method)
      == (applies(hierarchy, signatures, call, method) and hierarchy.is_a(ancestor, signature[at]))
  } by {
    if at < signature.size and hierarchy.is_a(ancestor, signature[at]) {
      kinds.is_a_is_transitive(hierarchy, call[at], ancestor, signature[at])
    }
  }
}

// Whether `top` is at or above the call, and the same methods apply to both.
pub spec fn stands_for(
  hierarchy: Hierarchy,
  signatures: [List<Kind>],
  top: [Kind],
  call: [Kind],
) -> Bool {
  fits(hierarchy, call, top) and every method in 0..signatures.size {
    applies(hierarchy, signatures, top, method) == applies(hierarchy, signatures, call, method)
  }
}

pub proof fn parent_stands_for_call(
  hierarchy: Hierarchy,
  signatures: [List<Kind>],
  top: [Kind],
  call: [Kind],
  at: Int,
  parent: Kind,
) {
  require stands_for(hierarchy, signatures, top, call) and 0 <= at < top.size
  require hierarchy.is_a(top[at], parent) and keeps_methods(hierarchy, signatures, top, at, parent)
  claim stands_for(hierarchy, signatures, top.with_item_at(at, parent), call)

  raising_loses_methods(hierarchy, signatures, top, at, parent)
  kinds.is_a_is_transitive(hierarchy, call[at], top[at], parent)
}

// Whatever settles all the ties has every topmost call.
pub proof fn every_top_is_needed(
  hierarchy: Hierarchy,
  arity: Size,
  signatures: [List<Kind>],
  call: List<Kind>,
) {
  require is_topmost(hierarchy, arity, signatures, call)
  claim is_needed(hierarchy, arity, signatures, call)

  prove every complete: List<List<Kind>> {
    if includes(complete, signatures) and is_settled(hierarchy, arity, complete) {
      has_signature(complete, call)
    }
  } by {
    top_is_needed(hierarchy, arity, signatures, call, complete)
  }
}
