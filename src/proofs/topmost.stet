// Why the calls that a round finds from the counts are the hierarchy's topmost ties. Nothing here
// is compiled.

part of settling

// Whether this is `given`, perhaps with other signatures, which have these nodes.
pub spec fn continues(basis: Basis, given: Basis, nodes: [u32]) -> Bool {
  basis.is_valid()
    and basis.nodes == nodes
    and basis.arity == given.arity
    and identical(basis.hierarchy, given.hierarchy)
    and identical(basis.skeleton, given.skeleton)
}

spec fn kinds_of(basis: Basis, nodes: [u32]) -> List<Kind> {
  opaque

  claim result.size == nodes.size and every at, node in nodes { result[at] == basis.kind_of(node) }

  nodes.map(node => basis.kind_of(node))
}

spec fn kinds_of_all(basis: Basis, calls: [List<u32>]) -> [List<Kind>] {
  opaque

  claim result.size == calls.size
    and every at, call in calls { result[at] == kinds_of(basis, call) }

  calls.map(call => kinds_of(basis, call))
}

// A kind that's below a declared one is below the kind of its own node.
proof fn accepted_kind_is_below_node(basis: Basis, kind: Kind, declared: Kind) {
  spec top = basis.kind_of(basis.node_of(kind))

  require basis.is_valid()
    and basis.hierarchy.has(kind)
    and basis.is_exact(declared)
    and basis.hierarchy.is_a(kind, declared)

  claim basis.is_exact(top) and basis.hierarchy.is_a(kind, top)
  claim basis.hierarchy.has(top) and basis.node_of(top) == basis.node_of(kind)
}

proof fn parent_node_is_above(basis: Basis, kind: Kind, parent: u32) {
  spec above = basis.kind_of(parent)

  require basis.is_valid()
    and basis.hierarchy.has(kind)
    and basis.skeleton.parents_of(basis.node_of(kind)).has(parent)

  claim basis.hierarchy.has(above) and basis.node_of(above) == parent
  claim basis.hierarchy.is_a(kind, above) and above != kind
}

proof fn lower_kind_keeps_methods(basis: Basis, call: [Kind], at: Int, low: Kind, high: Kind) {
  require 0 <= at < call.size and basis.hierarchy.is_a(low, high)
  require keeps_methods(basis.hierarchy, basis.signatures, call, at, high)
  claim keeps_methods(basis.hierarchy, basis.signatures, call, at, low)

  prove every method, signature in basis.signatures {
    if search.applies(basis.hierarchy, basis.signatures, call, method) {
      basis.hierarchy.is_a(low, signature[at])
    }
  } by {
    kinds.is_a_is_transitive(basis.hierarchy, low, high, signature[at])
  }
}

spec fn is_top_at(basis: Basis, call: [Kind], at: Int) -> Bool {
  require 0 <= at < call.size and basis.hierarchy.has(call[at])

  every parent in basis.hierarchy.parents(call[at]) {
    not keeps_methods(basis.hierarchy, basis.signatures, call, at, parent)
  }
}

proof fn no_ancestor_keeps_methods(basis: Basis, call: [Kind], at: Int, ancestor: Kind) {
  require 0 <= at < call.size and basis.hierarchy.has(call[at]) and is_top_at(basis, call, at)
  require basis.hierarchy.is_a(call[at], ancestor)
  claim ancestor == call[at]
    or not keeps_methods(basis.hierarchy, basis.signatures, call, at, ancestor)

  if keeps_methods(basis.hierarchy, basis.signatures, call, at, ancestor) {
    prove every parent in basis.hierarchy.parents(call[at]) {
      not basis.hierarchy.is_a(parent, ancestor)
    } by {
      lower_kind_keeps_methods(basis, call, at, parent, ancestor)
    }
  }
}

proof fn top_is_a_choice(basis: Basis, grid: Grid, cell: Int, call: [Kind], at: Int, method: Int) {
  require basis.has_grid(grid) and basis.is_in(grid, cell, call) and 0 <= at < call.size
  require search.applies(basis.hierarchy, basis.signatures, call, method)
    and is_top_at(basis, call, at)
  claim basis.kind_of(basis.node_of(call[at])) == call[at]
    and is_choice(grid, cell, at, basis.node_of(call[at]))

  node = basis.node_of(call[at])
  accepted_kind_is_below_node(basis, call[at], basis.signatures[method][at])
  bases.raised_call_has_cell(basis, grid, cell, call, at, basis.kind_of(node))
  no_ancestor_keeps_methods(basis, call, at, basis.kind_of(node))
  bases.kind_has_group(basis, grid.axes, at, call[at])
  prove every parent in basis.skeleton.parents_of(node) {
    grid.count_in(grid.with_group(cell, at, grid.axes[at].group_at(parent))) != grid.count_in(cell)
  } by {
    parent_node_is_above(basis, call[at], parent)
    bases.raised_call_has_cell(basis, grid, cell, call, at, basis.kind_of(parent))
    no_ancestor_keeps_methods(basis, call, at, basis.kind_of(parent))
  }
}

proof fn choice_is_top(basis: Basis, grid: Grid, cell: Int, call: [Kind], at: Int, method: Int) {
  require basis.has_grid(grid) and basis.is_in(grid, cell, call) and 0 <= at < call.size
  require search.applies(basis.hierarchy, basis.signatures, call, method)
  require basis.kind_of(basis.node_of(call[at])) == call[at]
    and is_choice(grid, cell, at, basis.node_of(call[at]))
  claim is_top_at(basis, call, at) and basis.is_exact(call[at])

  hierarchy = basis.hierarchy
  node = basis.node_of(call[at])
  declared = basis.signatures[method][at]
  accepted_kind_is_below_node(basis, call[at], declared)
  prove every parent in hierarchy.parents(call[at]) {
    not keeps_methods(hierarchy, basis.signatures, call, at, parent)
  } by {
    accepted_kind_is_below_node(basis, parent, declared)
    top = basis.kind_of(basis.node_of(parent))
    prove hierarchy.is_a(parent, parent) and hierarchy.is_a(call[at], parent)
    bases.raised_call_has_cell(basis, grid, cell, call, at, parent)
    bases.raised_call_has_cell(basis, grid, cell, call, at, top)
    prove top != call[at] and basis.skeleton.is_a(node, basis.node_of(top))
    prove every above in basis.skeleton.parents_of(node) {
      not basis.skeleton.is_a(above, basis.node_of(top))
    } by {
      parent_node_is_above(basis, call[at], above)
      lower_kind_keeps_methods(basis, call, at, basis.kind_of(above), top)
      bases.raised_call_has_cell(basis, grid, cell, call, at, basis.kind_of(above))
    }
  }
}

proof fn proposal_is_topmost(basis: Basis, grid: Grid, cell: Int, nodes: [u32]) {
  spec call = kinds_of(basis, nodes)

  require basis.has_grid(grid) and is_proposal(grid, cell, nodes)

  claim is_topmost(basis.hierarchy, basis.arity, basis.signatures, call)
    and basis.is_reduced(call, nodes)

  prove every at, kind in call {
    basis.hierarchy.has(kind)
      and basis.node_of(kind) == nodes[at]
      and grid.group_in(cell, at) == basis.group_of(grid.axes, at, kind)
  }

  bases.same_methods_apply(basis, grid, cell, call)
  grids.zero_count_is_a_miss(grid, cell)
  prove every at, kind in call { is_top_at(basis, call, at) and basis.is_exact(kind) } by {
    prove every method in 0..basis.signatures.size {
      not search.applies(basis.hierarchy, basis.signatures, call, method)
    } by {
      choice_is_top(basis, grid, cell, call, at, method)
    }
  }

  // A method that won would have to have this very signature.
  prove every method, signature in basis.signatures {
    not search.wins(basis.hierarchy, basis.signatures, call, method)
  } by {
    prove every at, kind in call { signature[at] == kind } by {
      prove keeps_methods(basis.hierarchy, basis.signatures, call, at, signature[at])
    }

    bases.signature_is_in_its_cell(basis, grid, method)
    digits.digits_decide(bases_of(grid.axes), cell, grid.method_cells[method])
    prove bits.holds(grid.signature_cells, grid.method_cells[method])
  }
}

spec fn nodes_of(basis: Basis, call: [Kind]) -> List<u32> {
  opaque

  claim result.size == call.size and every at, kind in call { result[at] == basis.node_of(kind) }

  call.map(kind => basis.node_of(kind))
}

proof fn topmost_call_is_proposed(basis: Basis, grid: Grid, call: [Kind]) {
  spec cell = basis.cell_of(grid, call)
  spec nodes = nodes_of(basis, call)

  require basis.has_grid(grid) and is_topmost(basis.hierarchy, basis.arity, basis.signatures, call)

  claim is_proposal(grid, cell, nodes) and kinds_of(basis, nodes) == call

  bases.call_has_cell(basis, grid, call)
  bases.search_agrees(basis, grid, cell, call)
  grids.zero_count_is_a_miss(grid, cell)
  prove every method, own in grid.method_cells { own != cell } by { prove grid.wins(own, method) }
  prove every at, kind in call {
    basis.kind_of(nodes[at]) == kind and is_choice(grid, cell, at, nodes[at])
  } by {
    prove every method in 0..basis.signatures.size {
      not search.applies(basis.hierarchy, basis.signatures, call, method)
    } by {
      top_is_a_choice(basis, grid, cell, call, at, method)
    }
  }
}

proof fn proposals_are_tops(basis: Basis, grid: Grid, calls: [List<u32>]) {
  spec tops = kinds_of_all(basis, calls)

  require basis.has_grid(grid) and are_proposals(grid, calls, grid.cell_count)

  claim every at, top in tops {
    is_topmost(basis.hierarchy, basis.arity, basis.signatures, top)
      and basis.is_reduced(top, calls[at])
  }

  claim are_distinct(tops)

  prove every at, top in tops {
    is_topmost(basis.hierarchy, basis.arity, basis.signatures, top)
      and basis.is_reduced(top, calls[at])
  } by {
    prove every cell in 0..grid.cell_count { not is_proposal(grid, cell, calls[at]) } by {
      proposal_is_topmost(basis, grid, cell, calls[at])
    }
  }

  prove every later in 0..tops.size {
    every earlier in 0..later { tops[earlier] != tops[later] }
  } by {
    prove calls[earlier] == calls[later]
  }
}

proof fn round_adds_the_tops(basis: Basis, grid: Grid, round: Round) {
  spec tops = kinds_of_all(basis, round.added)
  spec next = Basis { ..basis, signatures: basis.signatures + tops, nodes: round.nodes }

  require basis.has_grid(grid)
    and round.has_proposed(grid, grid.cell_count, basis.nodes, round.room + round.added.size)

  claim needed.are_the_tops(basis.hierarchy, basis.arity, basis.signatures, tops)
    and are_distinct(tops)
  claim next.is_valid()

  proposals_are_tops(basis, grid, round.added)
  prove every call: List<Kind> {
    if is_topmost(basis.hierarchy, basis.arity, basis.signatures, call) {
      needed.has_signature(tops, call)
    }
  } by {
    topmost_call_is_proposed(basis, grid, call)
    prove round.added.has(nodes_of(basis, call))
  }

  prove every method, signature in next.signatures {
    basis.is_reduced(signature, row_of(round.nodes, basis.arity, method))
  }
}

proof fn too_many_are_needed(basis: Basis, grid: Grid, given: [List<Kind>], room: Int) {
  spec limit = basis.signatures.size - given.size + room

  require basis.has_grid(grid) and has_too_many(grid, room) and grid.axes.size <= 1 << 48
  require adds_only_needed(basis.hierarchy, basis.arity, given, basis.signatures)

  claim needs_more_signatures(basis.hierarchy, basis.arity, given, limit)

  prove every calls: Calls {
    if is_too_many(grid, calls, room) {
      needs_more_signatures(basis.hierarchy, basis.arity, given, limit)
    }
  } by {
    proposals_are_needed(basis, grid, given, calls)
    needed.needed_are_a_lower_bound(
      basis.hierarchy,
      basis.arity,
      given,
      basis.signatures + kinds_of_all(basis, calls.all),
      0,
    )
  }
}

proof fn proposals_are_needed(basis: Basis, grid: Grid, given: [List<Kind>], calls: Calls) {
  spec tops = kinds_of_all(basis, calls.all)

  require basis.has_grid(grid)
    and are_proposals(grid, calls.all, grid.cell_count)
    and grid.axes.size <= 1 << 48
  require adds_only_needed(basis.hierarchy, basis.arity, given, basis.signatures)

  claim adds_only_needed(basis.hierarchy, basis.arity, given, basis.signatures + tops)

  proposals_are_tops(basis, grid, calls.all)
  prove every top in tops {
    needed.is_needed(basis.hierarchy, basis.arity, given, top)
      and not needed.has_signature(basis.signatures, top)
  } by {
    needed.later_top_is_needed(basis.hierarchy, basis.arity, given, basis.signatures, top)
  }
}

proof fn groups_make_trees(basis: Basis, grid: Grid, at: Int) {
  spec hierarchy = basis.hierarchy

  require basis.has_grid(grid) and 0 <= at < basis.arity and grid.axes[at].extras.is_empty()

  claim needed.makes_trees(hierarchy, basis.signatures, at)

  prove every kind: Kind {
    every first, a in basis.signatures {
      every second, b in basis.signatures {
        if hierarchy.has(kind) and hierarchy.is_a(kind, a[at]) and hierarchy.is_a(kind, b[at]) {
          hierarchy.is_a(a[at], b[at]) or hierarchy.is_a(b[at], a[at])
        }
      }
    }
  } by {
    bases.groups_say_what_is_accepted(basis, grid.axes, at, kind, first)
    bases.groups_say_what_is_accepted(basis, grid.axes, at, kind, second)
    bases.groups_say_what_is_accepted(basis, grid.axes, at, a[at], second)
    bases.groups_say_what_is_accepted(basis, grid.axes, at, b[at], first)
    axes.bases_make_trees(
      grid.axes[at],
      basis.group_of(grid.axes, at, kind),
      basis.group_of(grid.axes, at, a[at]),
      basis.group_of(grid.axes, at, b[at]),
    )
  }
}

proof fn last_round_settles(basis: Basis, grid: Grid, tops: [List<Kind>], max_cells: Int) {
  spec all = basis.signatures + tops

  require basis.has_grid(grid) and grid.cell_count <= max_cells and grid.axes.size <= 1 << 48
  require needed.are_the_tops(basis.hierarchy, basis.arity, basis.signatures, tops)
  require tops.is_empty() or every axis in grid.axes { axis.extras.is_empty() }

  claim search.is_settled(basis.hierarchy, basis.arity, all)
  claim not needs_more_cells(basis.hierarchy, basis.arity, all, max_cells)

  if not tops.is_empty() {
    prove every at in 0..basis.arity {
      needed.makes_trees(basis.hierarchy, basis.signatures, at)
    } by {
      groups_make_trees(basis, grid, at)
    }
  }

  needed.one_round_settles_trees(basis.hierarchy, basis.arity, basis.signatures, tops)
  bases.no_cell_is_spare(basis, grid.axes, max_cells)
}
