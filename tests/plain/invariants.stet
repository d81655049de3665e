// What a Table's fields mean, and why that makes its answers those of a direct search.

part of tables

spec fn declared_at(signatures: [List<Kind>], position: Int) -> [Kind] {
  require every signature in signatures { 0 <= position < signature.size }

  signatures.map(signature => signature[position])
}

spec fn are_axes(hierarchy: Hierarchy, signatures: [List<Kind>], axes: [Axis]) -> Bool {
  are_signatures(hierarchy, axes.size, signatures) and every position in 0..axes.size {
    axes[position].describes(hierarchy, declared_at(signatures, position))
  }
}

spec fn are_applicable(
  hierarchy: Hierarchy,
  signatures: [List<Kind>],
  call: [Kind],
  methods: MethodSet,
) -> Bool {
  methods.is_for(signatures.size) and every method: Size {
    methods.holds(method) == applies(hierarchy, signatures, call, method)
  }
}

spec fn are_fallbacks(
  hierarchy: Hierarchy,
  signatures: [List<Kind>],
  fallbacks: [MethodSet],
) -> Bool {
  fallbacks.size <= signatures.size and every method in 0..fallbacks.size {
    are_applicable(hierarchy, signatures, signatures[method], fallbacks[method])
  }
}

spec fn is_stored_for(
  hierarchy: Hierarchy,
  signatures: [List<Kind>],
  call: [Kind],
  stored: u32,
) -> Bool {
  if stored == missing_cell { return not is_covered(hierarchy, signatures, call) }
  if stored == ambiguous_cell { return is_ambiguous(hierarchy, signatures, call) }
  wins(hierarchy, signatures, call, stored - first_method_cell)
}

spec fn is_cell(
  hierarchy: Hierarchy,
  signatures: [List<Kind>],
  axes: [Axis],
  cell: Int,
  stored: u32,
) -> Bool {
  every call: List<Kind> {
    if is_in(axes, cell, call) { is_stored_for(hierarchy, signatures, call, stored) }
  }
}

proof fn call_has_groups(
  hierarchy: Hierarchy,
  signatures: [List<Kind>],
  axes: [Axis],
  call: [Kind],
) {
  require are_axes(hierarchy, signatures, axes)
  claim has_groups(axes, call) == is_call(hierarchy, axes.size, call)
}

proof fn cell_has_applicable(
  hierarchy: Hierarchy,
  signatures: [List<Kind>],
  axes: [Axis],
  cell: Int,
  call: [Kind],
  methods: MethodSet,
) {
  require are_axes(hierarchy, signatures, axes) and is_in(axes, cell, call)
  require are_in_cell(axes, signatures.size, cell, methods)
  claim are_applicable(hierarchy, signatures, call, methods)

  prove every method in 0..signatures.size {
    every at in 0..axes.size {
      accepts_at(axes, cell, at, method) == hierarchy.is_a(call[at], signatures[method][at])
    }
  }
}

proof fn winner_has_its_fallbacks(
  hierarchy: Hierarchy,
  signatures: [List<Kind>],
  call: [Kind],
  applicable: MethodSet,
  method: Int,
  fallbacks: MethodSet,
) {
  require 0 <= method < signatures.size
  require are_applicable(hierarchy, signatures, call, applicable)
  require are_applicable(hierarchy, signatures, signatures[method], fallbacks)
  claim wins(hierarchy, signatures, call, method) == (applicable == fallbacks)

  if wins(hierarchy, signatures, call, method) {
    prove every other in 0..signatures.size {
      applicable.holds(other) == fallbacks.holds(other)
    } by {
      search.fits_is_transitive(hierarchy, call, signatures[method], signatures[other])
    }

    method_set.same_methods_are_equal(applicable, fallbacks)
  }
}

proof fn decision_is_right(
  hierarchy: Hierarchy,
  signatures: [List<Kind>],
  call: [Kind],
  applicable: MethodSet,
  fallbacks: [MethodSet],
  stored: u32,
) {
  require are_applicable(hierarchy, signatures, call, applicable)
  require are_fallbacks(hierarchy, signatures, fallbacks) and fallbacks.size == signatures.size
  require is_decision(applicable, fallbacks, stored)
  claim is_stored_for(hierarchy, signatures, call, stored)

  prove every method in 0..signatures.size {
    wins(hierarchy, signatures, call, method) == (applicable == fallbacks[method])
  } by {
    winner_has_its_fallbacks(hierarchy, signatures, call, applicable, method, fallbacks[method])
  }
}

spec fn is_decision(applicable: MethodSet, fallbacks: [MethodSet], stored: u32) -> Bool {
  if stored == missing_cell {
    return every method: Size { not applicable.holds(method) }
  }

  if stored == ambiguous_cell {
    return (any method: Size { applicable.holds(method) }) and not fallbacks.has(applicable)
  }

  stored - first_method_cell < fallbacks.size
    and fallbacks[stored - first_method_cell] == applicable
}

// Whether both are methods, and the first is at least as specific as the second.
spec fn is_below(hierarchy: Hierarchy, signatures: [List<Kind>], low: Int, high: Int) -> Bool {
  0 <= low < signatures.size and applies(hierarchy, signatures, signatures[low], high)
}

// `kept` has only methods from `methods`, and one that's at least as specific as each of them.
spec fn stands_for(
  hierarchy: Hierarchy,
  signatures: [List<Kind>],
  kept: MethodSet,
  methods: MethodSet,
) -> Bool {
  (every method: Size {
    if kept.holds(method) { methods.holds(method) }
  })
    and every method: Size {
      if methods.holds(method) {
        any low: Size {
          kept.holds(low) and is_below(hierarchy, signatures, low, method)
        }
      }
    }
}

spec fn has_no_fallback_in(
  hierarchy: Hierarchy,
  signatures: [List<Kind>],
  method: Int,
  methods: MethodSet,
) -> Bool {
  every other: Size {
    if other != method and methods.holds(other) {
      not is_below(hierarchy, signatures, method, other)
    }
  }
}

proof fn below_is_transitive(
  hierarchy: Hierarchy,
  signatures: [List<Kind>],
  low: Int,
  middle: Int,
  high: Int,
) {
  require is_below(hierarchy, signatures, low, middle)
    and is_below(hierarchy, signatures, middle, high)
  claim is_below(hierarchy, signatures, low, high)

  search.fits_is_transitive(hierarchy, signatures[low], signatures[middle], signatures[high])
}

proof fn fallbacks_can_go(
  hierarchy: Hierarchy,
  signatures: [List<Kind>],
  methods: MethodSet,
  earlier: MethodSet,
  method: Size,
  later: MethodSet,
) {
  require stands_for(hierarchy, signatures, earlier, methods) and earlier.holds(method)
  require every other: Size {
    later.holds(other)
      == (other == method
        or (earlier.holds(other) and not is_below(hierarchy, signatures, method, other)))
  }

  claim stands_for(hierarchy, signatures, later, methods)

  prove every high: Size {
    every low: Size {
      if is_below(hierarchy, signatures, method, low)
          and is_below(hierarchy, signatures, low, high) {
        is_below(hierarchy, signatures, method, high)
      }
    }
  } by {
    below_is_transitive(hierarchy, signatures, method, low, high)
  }
}

proof fn tie_is_listed(
  hierarchy: Hierarchy,
  signatures: [List<Kind>],
  call: [Kind],
  applicable: MethodSet,
  kept: MethodSet,
  tied: [Size],
) {
  require search.are_distinct(signatures) and is_ambiguous(hierarchy, signatures, call)
  require are_applicable(hierarchy, signatures, call, applicable)
  require stands_for(hierarchy, signatures, kept, applicable)
  require every method: Size {
    if kept.holds(method) { has_no_fallback_in(hierarchy, signatures, method, kept) }
  }

  require search.is_ascending(tied)
    and every method: Size { tied.has(method) == kept.holds(method) }
  claim tied.size >= 2 and lists_unbeaten(hierarchy, signatures, call, tied)

  prove every method: Size {
    if kept.holds(method) { is_unbeaten(hierarchy, signatures, call, method) }
  } by {
    prove every other: Size {
      if applicable.holds(other) and is_below(hierarchy, signatures, other, method) {
        other == method
      }
    } by {
      prove every low: Size {
        if kept.holds(low) and is_below(hierarchy, signatures, low, other) { other == method }
      } by {
        below_is_transitive(hierarchy, signatures, low, other, method)
        search.fits_is_antisymmetric(hierarchy, signatures[method], signatures[other])
      }
    }
  }

  prove every method: Size {
    if is_unbeaten(hierarchy, signatures, call, method) { kept.holds(method) }
  }

  // A method that was left alone would win, and the call wouldn't be ambiguous.
  if tied.size == 1 {
    prove kept.holds(tied[0])
    prove every other in 0..signatures.size {
      if applicable.holds(other) { is_below(hierarchy, signatures, tied[0], other) }
    }
  }
}

pub proof fn groups_differ_by_methods(built: Table, position: Size, a: Kind, b: Kind) {
  require position < built.arity() and built.hierarchy.has(a) and built.hierarchy.has(b)
  claim (built.group_of(position, a) == built.group_of(position, b))
    == every signature in built.signatures {
      built.hierarchy.is_a(a, signature[position]) == built.hierarchy.is_a(b, signature[position])
    }

  axis.groups_are_exact(
    built.axes[position],
    built.hierarchy,
    declared_at(built.signatures, position),
    a,
    b,
  )
}

proof fn ambiguous_calls_have_cells(built: Table) {
  claim every call: List<Kind> {
    if is_call(built.hierarchy, built.arity(), call)
        and is_ambiguous(built.hierarchy, built.signatures, call) {
      any cell in 0..built.cells.size {
        is_in(built.axes, cell, call) and built.cells[cell] == ambiguous_cell
      }
    }
  } by {
    cells.call_has_cell(built.axes, call, call.size)
  }
}

proof fn ambiguous_cell_has_call(built: Table, cell: Int) {
  require 0 <= cell < built.cells.size and built.cells[cell] == ambiguous_cell
  claim not is_settled(built.hierarchy, built.arity(), built.signatures)

  axes = built.axes
  prove every at in 0..axes.size {
    any used in axes[at].group_of { used == cells.digit(axes, axes.size, cell, at) }
  }

  call = range_list(0, axes.size).map(at => {
    group = cells.digit(axes, axes.size, cell, at)
    built.hierarchy.at(axes[at].group_of.find_where(used => used == group) else 0)
  })

  prove is_in(axes, cell, call)
  call_has_groups(built.hierarchy, built.signatures, axes, call)
  prove is_ambiguous(built.hierarchy, built.signatures, call)
}
