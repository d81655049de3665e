// What a Table's fields mean, and why that makes its answers those of a direct search.

part of tables

spec fn declared_at(signatures: [List<Kind>], position: Int) -> [Kind] {
  require every signature in signatures { 0 <= position < signature.size }

  signatures.map(signature => signature[position])
}

spec fn are_axes(hierarchy: Hierarchy, signatures: [List<Kind>], axes: [Axis]) -> Bool {
  are_signatures(hierarchy, axes.size, signatures) and every position in 0..axes.size {
    axes[position].describes(hierarchy, declared_at(signatures, position))
  }
}

spec fn are_applicable(
  hierarchy: Hierarchy,
  signatures: [List<Kind>],
  call: [Kind],
  methods: MethodSet,
) -> Bool {
  methods.is_for(signatures.size) and every method: Size {
    methods.holds(method) == applies(hierarchy, signatures, call, method)
  }
}

spec fn are_fallbacks(
  hierarchy: Hierarchy,
  signatures: [List<Kind>],
  fallbacks: [MethodSet],
) -> Bool {
  fallbacks.size <= signatures.size and every method in 0..fallbacks.size {
    are_applicable(hierarchy, signatures, signatures[method], fallbacks[method])
  }
}

spec fn is_stored_for(
  hierarchy: Hierarchy,
  signatures: [List<Kind>],
  call: [Kind],
  stored: u32,
) -> Bool {
  if stored == missing_cell { return not is_covered(hierarchy, signatures, call) }
  if stored == ambiguous_cell { return is_ambiguous(hierarchy, signatures, call) }
  wins(hierarchy, signatures, call, stored - first_method_cell)
}

spec fn is_cell(
  hierarchy: Hierarchy,
  signatures: [List<Kind>],
  axes: [Axis],
  cell: Int,
  stored: u32,
) -> Bool {
  every call: List<Kind> {
    if is_in(axes, cell, call) { is_stored_for(hierarchy, signatures, call, stored) }
  }
}

proof fn call_has_groups(
  hierarchy: Hierarchy,
  signatures: [List<Kind>],
  axes: [Axis],
  call: [Kind],
) {
  require are_axes(hierarchy, signatures, axes)
  claim has_groups(axes, call) == is_call(hierarchy, axes.size, call)
}

proof fn cell_has_applicable(
  hierarchy: Hierarchy,
  signatures: [List<Kind>],
  axes: [Axis],
  cell: Int,
  call: [Kind],
  methods: MethodSet,
) {
  require are_axes(hierarchy, signatures, axes) and is_in(axes, cell, call)
  require are_in_cell(axes, signatures.size, cell, methods)
  claim are_applicable(hierarchy, signatures, call, methods)

  prove every method in 0..signatures.size {
    every at in 0..axes.size {
      accepts_at(axes, cell, at, method) == hierarchy.is_a(call[at], signatures[method][at])
    }
  }
}

proof fn winner_has_its_fallbacks(
  hierarchy: Hierarchy,
  signatures: [List<Kind>],
  call: [Kind],
  applicable: MethodSet,
  method: Int,
  fallbacks: MethodSet,
) {
  require 0 <= method < signatures.size
  require are_applicable(hierarchy, signatures, call, applicable)
  require are_applicable(hierarchy, signatures, signatures[method], fallbacks)
  claim wins(hierarchy, signatures, call, method) == (applicable == fallbacks)

  prove fallbacks.holds(method)

  if wins(hierarchy, signatures, call, method) {
    prove every other in 0..signatures.size {
      applicable.holds(other) == fallbacks.holds(other)
    } by {
      search.fits_is_transitive(hierarchy, call, signatures[method], signatures[other])
    }

    method_set.same_methods_are_equal(applicable, fallbacks)
  }
}

proof fn decision_is_right(
  hierarchy: Hierarchy,
  signatures: [List<Kind>],
  call: [Kind],
  applicable: MethodSet,
  fallbacks: [MethodSet],
  stored: u32,
) {
  require are_applicable(hierarchy, signatures, call, applicable)
  require are_fallbacks(hierarchy, signatures, fallbacks) and fallbacks.size == signatures.size
  require is_decision(applicable, fallbacks, stored)
  claim is_stored_for(hierarchy, signatures, call, stored)

  prove every method in 0..signatures.size {
    wins(hierarchy, signatures, call, method) == (applicable == fallbacks[method])
  } by {
    winner_has_its_fallbacks(hierarchy, signatures, call, applicable, method, fallbacks[method])
  }
}

spec fn is_decision(applicable: MethodSet, fallbacks: [MethodSet], stored: u32) -> Bool {
  if stored == missing_cell {
    return every method: Size { not applicable.holds(method) }
  }

  if stored == ambiguous_cell {
    return (any method: Size { applicable.holds(method) }) and not fallbacks.has(applicable)
  }

  stored - first_method_cell < fallbacks.size
    and fallbacks[stored - first_method_cell] == applicable
}
