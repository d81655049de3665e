// Says what it takes to settle every tie, and why the most general ambiguous calls are the
// signatures to propose. Nothing here is compiled.

import ./kinds { Hierarchy, Kind }
import ./search { applies, fits, is_ambiguous, is_call, is_settled, wins }

// An ambiguous call that loses a method if any of its kinds is replaced by a parent.
pub spec fn is_topmost(
  hierarchy: Hierarchy,
  arity: Int,
  signatures: [List<Kind>],
  call: [Kind],
) -> Bool {
  is_call(hierarchy, arity, call)
    and is_ambiguous(hierarchy, signatures, call)
    and every at in 0..call.size {
      every parent in hierarchy.parents(call[at]) {
        not keeps_methods(hierarchy, signatures, call, at, parent)
      }
    }
}

// Whether every method that applies to the call would accept `kind` at this position.
pub spec fn keeps_methods(
  hierarchy: Hierarchy,
  signatures: [List<Kind>],
  call: [Kind],
  at: Int,
  kind: Kind,
) -> Bool {
  require 0 <= at < call.size

  every method in 0..signatures.size {
    if applies(hierarchy, signatures, call, method) { hierarchy.is_a(kind, signatures[method][at]) }
  }
}

// Whether every way to settle all the ties by adding signatures has to have this one.
pub spec fn is_needed(
  hierarchy: Hierarchy,
  arity: Int,
  signatures: [List<Kind>],
  needed: [Kind],
) -> Bool {
  every complete: List<List<Kind>> {
    if includes(complete, signatures) and is_settled(hierarchy, arity, complete) {
      has_signature(complete, needed)
    }
  }
}

pub spec fn includes(more: [List<Kind>], fewer: [List<Kind>]) -> Bool {
  every signature in fewer { has_signature(more, signature) }
}

pub spec fn has_signature(signatures: [List<Kind>], wanted: [Kind]) -> Bool {
  any signature in signatures { signature == wanted }
}

// An ambiguous call can be made more general until it's topmost.
pub proof fn tie_has_a_top(
  hierarchy: Hierarchy,
  arity: Size,
  signatures: [List<Kind>],
  call: [Kind],
) {
  require is_call(hierarchy, arity, call) and call.size <= 1 << 48
  require every other: List<Kind> { not is_topmost(hierarchy, arity, signatures, other) }
  decreases call.sum(kind => kind.index)
  claim not is_ambiguous(hierarchy, signatures, call)

  prove every at in 0..call.size {
    every parent in hierarchy.parents(call[at]) {
      if keeps_methods(hierarchy, signatures, call, at, parent) {
        not is_ambiguous(hierarchy, signatures, call)
      }
    }
  } by {
    raised = call.with_item_at(at, parent)
    tie_has_a_top(hierarchy, arity, signatures, raised)
    prove every method in 0..signatures.size {
      applies(hierarchy, signatures, raised, method) == applies(hierarchy, signatures, call, method)
    }
  }
}

// Whatever wins a topmost call can't be more general than it, so it has to be that call.
pub proof fn top_is_needed(
  hierarchy: Hierarchy,
  arity: Size,
  signatures: [List<Kind>],
  call: List<Kind>,
  complete: [List<Kind>],
) {
  require is_topmost(hierarchy, arity, signatures, call)
  require includes(complete, signatures) and is_settled(hierarchy, arity, complete)
  claim has_signature(complete, call)

  prove every winner in 0..complete.size {
    if wins(hierarchy, complete, call, winner) { complete[winner] == call }
  } by {
    prove every at in 0..call.size {
      every parent in hierarchy.parents(call[at]) {
        if hierarchy.is_a(parent, complete[winner][at]) {
          keeps_methods(hierarchy, signatures, call, at, parent)
        }
      }
    } by {
      prove every method in 0..signatures.size {
        if applies(hierarchy, signatures, call, method) {
          hierarchy.is_a(parent, signatures[method][at])
        }
      } by {
        kinds.is_a_is_transitive(hierarchy, parent, complete[winner][at], signatures[method][at])
      }
    }
  }
}

// Putting an ancestor in place of a kind keeps just the methods that accept it there.
pub proof fn raising_loses_methods(
  hierarchy: Hierarchy,
  signatures: [List<Kind>],
  call: [Kind],
  at: Int,
  ancestor: Kind,
) {
  require 0 <= at < call.size and hierarchy.is_a(call[at], ancestor)
  claim every method, signature in signatures {
    applies(hierarchy, signatures, call.with_item_at(at, ancestor), method)
      == (applies(hierarchy, signatures, call, method) and hierarchy.is_a(ancestor, signature[at]))
  } by {
    if at < signature.size and hierarchy.is_a(ancestor, signature[at]) {
      kinds.is_a_is_transitive(hierarchy, call[at], ancestor, signature[at])
    }
  }
}

// Whether `top` is at or above the call, and the same methods apply to both.
pub spec fn stands_for(
  hierarchy: Hierarchy,
  signatures: [List<Kind>],
  top: [Kind],
  call: [Kind],
) -> Bool {
  fits(hierarchy, call, top) and every method in 0..signatures.size {
    applies(hierarchy, signatures, top, method) == applies(hierarchy, signatures, call, method)
  }
}

pub proof fn parent_stands_for_call(
  hierarchy: Hierarchy,
  signatures: [List<Kind>],
  top: [Kind],
  call: [Kind],
  at: Int,
  parent: Kind,
) {
  require stands_for(hierarchy, signatures, top, call) and 0 <= at < top.size
  require hierarchy.is_a(top[at], parent) and keeps_methods(hierarchy, signatures, top, at, parent)
  claim stands_for(hierarchy, signatures, top.with_item_at(at, parent), call)

  kinds.is_a_is_transitive(hierarchy, call[at], top[at], parent)
}

// Whatever settles all the ties has every topmost call.
pub proof fn every_top_is_needed(
  hierarchy: Hierarchy,
  arity: Size,
  signatures: [List<Kind>],
  call: List<Kind>,
) {
  require is_topmost(hierarchy, arity, signatures, call)
  claim is_needed(hierarchy, arity, signatures, call)

  prove every complete: List<List<Kind>> {
    if includes(complete, signatures) and is_settled(hierarchy, arity, complete) {
      has_signature(complete, call)
    }
  } by {
    top_is_needed(hierarchy, arity, signatures, call, complete)
  }
}

// An ambiguous call can be made more general until it's topmost, and keep its methods.
proof fn top_stands_for_tie(
  hierarchy: Hierarchy,
  arity: Size,
  signatures: [List<Kind>],
  call: [Kind],
  start: [Kind],
) {
  require is_call(hierarchy, arity, start) and start.size <= 1 << 48
  require is_ambiguous(hierarchy, signatures, call)
    and stands_for(hierarchy, signatures, start, call)
  decreases start.sum(kind => kind.index)
  claim any top: List<Kind> {
    is_topmost(hierarchy, arity, signatures, top) and stands_for(hierarchy, signatures, top, call)
  }

  prove every at in 0..start.size {
    every parent in hierarchy.parents(start[at]) {
      if keeps_methods(hierarchy, signatures, start, at, parent) {
        any top: List<Kind> {
          is_topmost(hierarchy, arity, signatures, top)
            and stands_for(hierarchy, signatures, top, call)
        }
      }
    }
  } by {
    parent_stands_for_call(hierarchy, signatures, start, call, at, parent)
    top_stands_for_tie(hierarchy, arity, signatures, call, start.with_item_at(at, parent))
  }
}

// At this position, of any two declared kinds that are above one kind, one is above the other.
pub spec fn makes_trees(hierarchy: Hierarchy, signatures: [List<Kind>], at: Int) -> Bool {
  every kind: Kind {
    every a in signatures {
      every b in signatures {
        if a.get(at) is some(x)
            and b.get(at) is some(y)
            and hierarchy.has(kind)
            and hierarchy.is_a(kind, x)
            and hierarchy.is_a(kind, y) {
          hierarchy.is_a(x, y) or hierarchy.is_a(y, x)
        }
      }
    }
  }
}

// Whether some method that applies to the call declares the call's own kind at this position.
spec fn is_declared_at(
  hierarchy: Hierarchy,
  signatures: [List<Kind>],
  call: [Kind],
  at: Int,
) -> Bool {
  any method, signature in signatures {
    applies(hierarchy, signatures, call, method) and signature.get(at) == call.get(at)
  }
}

proof fn top_in_trees_is_declared(
  hierarchy: Hierarchy,
  arity: Size,
  signatures: [List<Kind>],
  top: [Kind],
  at: Int,
  method: Int,
) {
  require is_topmost(hierarchy, arity, signatures, top) and 0 <= at < top.size
  require makes_trees(hierarchy, signatures, at) and applies(hierarchy, signatures, top, method)
  decreases top[at].index - signatures[method][at].index
  claim is_declared_at(hierarchy, signatures, top, at)

  declared = signatures[method][at]
  prove every parent in hierarchy.parents(top[at]) {
    if hierarchy.is_a(parent, declared) { is_declared_at(hierarchy, signatures, top, at) }
  } by {
    prove every other, signature in signatures {
      if applies(hierarchy, signatures, top, other) and not hierarchy.is_a(parent, signature[at]) {
        is_declared_at(hierarchy, signatures, top, at)
      }
    } by {
      if hierarchy.is_a(declared, signature[at]) {
        kinds.is_a_is_transitive(hierarchy, parent, declared, signature[at])
      }

      top_in_trees_is_declared(hierarchy, arity, signatures, top, at, other)
    }
  }
}

pub spec fn are_the_tops(
  hierarchy: Hierarchy,
  arity: Int,
  signatures: [List<Kind>],
  tops: [List<Kind>],
) -> Bool {
  (every top in tops { is_topmost(hierarchy, arity, signatures, top) }) and every call: List<Kind> {
    if is_topmost(hierarchy, arity, signatures, call) { has_signature(tops, call) }
  }
}

// A signature that would win among the first methods also wins once the tops are added.
proof fn winner_in_trees_beats_tops(
  hierarchy: Hierarchy,
  arity: Size,
  signatures: [List<Kind>],
  tops: [List<Kind>],
  call: [Kind],
  winner: Int,
) {
  spec all = signatures + tops

  require every top in tops {
    top.size == arity and every at in 0..arity { is_declared_at(hierarchy, signatures, top, at) }
  }

  require 0 <= winner < all.size and search.would_win(hierarchy, signatures, call, all[winner])

  claim wins(hierarchy, all, call, winner)

  prove every top in tops {
    if fits(hierarchy, call, top) { fits(hierarchy, all[winner], top) }
  } by {
    prove every at in 0..arity { hierarchy.is_a(all[winner][at], top[at]) } by {
      prove every signature in signatures {
        if fits(hierarchy, top, signature) { fits(hierarchy, all[winner], signature) }
      } by {
        search.fits_is_transitive(hierarchy, call, top, signature)
      }
    }
  }
}

// Where the declared kinds make trees, adding the topmost calls makes no new ties, and no new
// groups.
pub proof fn one_round_settles_trees(
  hierarchy: Hierarchy,
  arity: Size,
  signatures: [List<Kind>],
  tops: [List<Kind>],
) {
  spec all = signatures + tops

  require are_the_tops(hierarchy, arity, signatures, tops)
  require tops.is_empty() or every at in 0..arity { makes_trees(hierarchy, signatures, at) }

  claim is_settled(hierarchy, arity, all)
  claim every samples: List<List<Kind>> {
    if search.are_samples(hierarchy, arity, all, samples) {
      search.are_samples(hierarchy, arity, signatures, samples)
    }
  }

  prove every top in tops {
    every at in 0..arity { is_declared_at(hierarchy, signatures, top, at) }
  } by {
    prove every method in 0..signatures.size {
      if applies(hierarchy, signatures, top, method) {
        is_declared_at(hierarchy, signatures, top, at)
      }
    } by {
      top_in_trees_is_declared(hierarchy, arity, signatures, top, at, method)
    }
  }

  prove every call: List<Kind> {
    if is_call(hierarchy, arity, call) { not is_ambiguous(hierarchy, all, call) }
  } by {
    prove every winner, signature in all {
      not search.would_win(hierarchy, signatures, call, signature)
    } by {
      winner_in_trees_beats_tops(hierarchy, arity, signatures, tops, call, winner)
    }

    top_stands_for_tie(hierarchy, arity, signatures, call, call)
    prove every at, top in tops { not stands_for(hierarchy, signatures, top, call) }
  }
}

// `more` is these signatures, followed only by ones that they need, with none repeated.
pub spec fn adds_only_needed(
  hierarchy: Hierarchy,
  arity: Int,
  signatures: [List<Kind>],
  more: [List<Kind>],
) -> Bool {
  signatures.is_prefix_of(more)
    and search.are_distinct(more)
    and every at in signatures.size..more.size { is_needed(hierarchy, arity, signatures, more[at]) }
}

// Whether `complete` has all of these signatures, and leaves no call ambiguous.
pub spec fn settles(
  hierarchy: Hierarchy,
  arity: Int,
  signatures: [List<Kind>],
  complete: [List<Kind>],
) -> Bool {
  includes(complete, signatures) and is_settled(hierarchy, arity, complete)
}

// A call that's only topmost once other needed signatures have been added is needed too.
pub proof fn later_top_is_needed(
  hierarchy: Hierarchy,
  arity: Size,
  signatures: [List<Kind>],
  more: [List<Kind>],
  top: List<Kind>,
) {
  require adds_only_needed(hierarchy, arity, signatures, more)
    and is_topmost(hierarchy, arity, more, top)
  claim is_needed(hierarchy, arity, signatures, top) and not has_signature(more, top)

  prove every complete: List<List<Kind>> {
    if settles(hierarchy, arity, signatures, complete) { has_signature(complete, top) }
  } by {
    top_is_needed(hierarchy, arity, more, top, complete)
  }
}

// Whatever settles all the ties has at least these signatures, and needs at least their cells.
pub proof fn needed_are_a_lower_bound(
  hierarchy: Hierarchy,
  arity: Size,
  signatures: [List<Kind>],
  more: [List<Kind>],
  max_cells: Int,
) {
  require adds_only_needed(hierarchy, arity, signatures, more)
  claim every complete: List<List<Kind>> {
    if settles(hierarchy, arity, signatures, complete) {
      complete.size >= more.size
        and (search.needs_more_cells(hierarchy, arity, complete, max_cells)
          or not search.needs_more_cells(hierarchy, arity, more, max_cells))
    }
  } by {
    pigeonhole(more, signature => signature, complete)
  }
}

pub spec fn is_least_settling(
  hierarchy: Hierarchy,
  arity: Int,
  signatures: [List<Kind>],
  more: [List<Kind>],
) -> Bool {
  adds_only_needed(hierarchy, arity, signatures, more)
    and search.are_signatures(hierarchy, arity, more)
    and is_settled(hierarchy, arity, more)
}

// Whether every way to settle all the ties adds more than this many signatures.
pub spec fn needs_more_signatures(
  hierarchy: Hierarchy,
  arity: Int,
  signatures: [List<Kind>],
  limit: Int,
) -> Bool {
  every complete: List<List<Kind>> {
    if settles(hierarchy, arity, signatures, complete) { complete.size > signatures.size + limit }
  }
}

// Whether every way to settle all the ties needs more than this many cells.
pub spec fn outgrows(
  hierarchy: Hierarchy,
  arity: Int,
  signatures: [List<Kind>],
  max_cells: Int,
) -> Bool {
  every complete: List<List<Kind>> {
    if settles(hierarchy, arity, signatures, complete) {
      search.needs_more_cells(hierarchy, arity, complete, max_cells)
    }
  }
}
