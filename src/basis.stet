// Ties a grid's groups and cells to the kinds and calls that they stand for. Nothing here is
// compiled.

import ./answers { Answer }
import ./axis { Axis }
import ./bits
import ./digits { digit, number_of, total }
import ./grid as grids { Grid, are_axes, bases_of }
import ./kinds { Hierarchy, Kind }
import ./needed { keeps_methods }
import ./rows { row_of }
import ./search {
  applies, are_alike, are_samples, are_unlike, is_ambiguous, is_call, is_unbeaten, needs_more_cells,
  search_finds, ways_to_pick, wins,
}
import ./skeleton { Placement, Skeleton }

// Some signatures, and what they were reduced to.
pub spec data Basis {
  hierarchy: Hierarchy,
  arity: Size,
  signatures: List<List<Kind>>,
  skeleton: Skeleton,
  placement: Placement,
  // The signatures' nodes, one signature after another.
  nodes: List<u32>,
}

pub spec fn Basis.is_valid(self) -> Bool {
  @placement.is_for(@hierarchy, @skeleton)
    and @nodes.size == @signatures.size * @arity
    and every method, signature in @signatures {
      @is_reduced(signature, row_of(@nodes, @arity, method))
    }
}

pub spec fn Basis.is_reduced(self, signature: [Kind], nodes: [u32]) -> Bool {
  is_call(@hierarchy, @arity, signature)
    and @placement.has_nodes(signature, nodes)
    and every kind in signature { @is_exact(kind) }
}

pub spec fn Basis.is_exact(self, kind: Kind) -> Bool {
  @placement.is_exact(@hierarchy, @skeleton, kind)
}

pub spec fn Basis.node_of(self, kind: Kind) -> u32 { @placement.node_at(kind.index) }

pub spec fn Basis.kind_of(self, node: Int) -> Kind {
  kinds.kind_at(@skeleton.kinds.get(node) else 0)
}

pub spec fn Basis.has_axes(self, axes: [Axis]) -> Bool {
  @is_valid() and are_axes(axes, @skeleton, @arity, @signatures.size, @nodes)
}

pub spec fn Basis.has_grid(self, grid: Grid) -> Bool {
  @is_valid() and grid.is_valid() and grid.is_for(@skeleton, @arity, @signatures.size, @nodes)
}

pub spec fn Basis.group_of(self, axes: [Axis], at: Int, kind: Kind) -> u32 {
  if axes.get(at) is some(own) { own.group_at(@node_of(kind)) } else { 0 }
}

// Whether each of the call's kinds is in the cell's group at its position.
pub spec fn Basis.is_in(self, grid: Grid, cell: Int, call: [Kind]) -> Bool {
  is_call(@hierarchy, @arity, call)
    and 0 <= cell < grid.cell_count
    and every at, kind in call { grid.group_in(cell, at) == @group_of(grid.axes, at, kind) }
}

pub spec fn Basis.groups_of(self, grid: Grid, call: [Kind]) -> [u32] {
  claim result.size == call.size
    and every at, kind in call { result[at] == @group_of(grid.axes, at, kind) }

  range_list(0, call.size).map(at => @group_of(grid.axes, at, call[at]))
}

pub spec fn Basis.cell_of(self, grid: Grid, call: [Kind]) -> Int {
  number_of(bases_of(grid.axes), @groups_of(grid, call), call.size)
}

// The call that has the first kind of each of a cell's groups.
pub spec fn Basis.example_in(self, grid: Grid, cell: Int) -> [Kind] {
  claim result.size == grid.axes.size
  claim every at, own in grid.axes {
    result[at] == @kind_of(own.first_node(grid.group_in(cell, at)))
  }

  range_list(0, grid.axes.size)
    .map(at => @kind_of(grid.axes[at].first_node(grid.group_in(cell, at))))
}

pub proof fn kind_has_group(basis: Basis, axes: [Axis], at: Int, kind: Kind) {
  require basis.has_axes(axes) and 0 <= at < axes.size and basis.hierarchy.has(kind)
  claim basis.node_of(kind) < axes[at].group_of_node.size
    and basis.group_of(axes, at, kind) < axes[at].groups.size
}

pub proof fn group_has_kind(basis: Basis, axes: [Axis], at: Int, group: Int) {
  spec kind = basis.kind_of(axes[at].first_node(group))

  require basis.has_axes(axes) and 0 <= at < axes.size and 0 <= group < axes[at].groups.size

  claim basis.hierarchy.has(kind) and basis.group_of(axes, at, kind) == group
  claim basis.node_of(kind) == axes[at].first_node(group)
}

pub proof fn groups_say_what_is_accepted(
  basis: Basis,
  axes: [Axis],
  at: Int,
  kind: Kind,
  method: Int,
) {
  spec declared = basis.signatures[method][at]

  require basis.has_axes(axes) and 0 <= at < axes.size and basis.hierarchy.has(kind)
  require 0 <= method < basis.signatures.size and basis.signatures[method].size == axes.size

  claim basis.hierarchy.is_a(kind, declared)
    == axes[at].is_under(basis.group_of(axes, at, kind), basis.group_of(axes, at, declared))
  claim axes[at].first_node(basis.group_of(axes, at, declared)) == basis.node_of(declared)

  axis.declared_node_is_first(axes[at], basis.node_of(declared))
}

pub proof fn groups_are_exact(basis: Basis, axes: [Axis], at: Int, a: Kind, b: Kind) {
  require basis.has_axes(axes)
    and 0 <= at < axes.size
    and basis.hierarchy.has(a)
    and basis.hierarchy.has(b)
  claim (basis.group_of(axes, at, a) == basis.group_of(axes, at, b))
    == are_alike(basis.hierarchy, basis.signatures, at, a, b)

  own = axes[at]
  if basis.group_of(axes, at, a) == basis.group_of(axes, at, b) {
    prove every method, signature in basis.signatures {
      signature.size == axes.size
        and basis.hierarchy.is_a(a, signature[at]) == basis.hierarchy.is_a(b, signature[at])
    } by {
      groups_say_what_is_accepted(basis, axes, at, a, method)
      groups_say_what_is_accepted(basis, axes, at, b, method)
    }
  }

  if are_alike(basis.hierarchy, basis.signatures, at, a, b) {
    prove every method in 0..basis.signatures.size {
      if row_of(basis.nodes, basis.arity, method).get(at) is some(node) {
        basis.skeleton.is_a(basis.node_of(a), node) == basis.skeleton.is_a(basis.node_of(b), node)
      }
    } by {
      prove basis.is_reduced(basis.signatures[method], row_of(basis.nodes, basis.arity, method))
    }

    prove own.are_alike(basis.node_of(b), own.first_node(basis.group_of(axes, at, b)))
    prove own.are_alike(
      own.first_node(basis.group_of(axes, at, a)),
      own.first_node(basis.group_of(axes, at, b)),
    )
    prove own.are_alike(
      own.first_node(basis.group_of(axes, at, b)),
      own.first_node(basis.group_of(axes, at, a)),
    )
  }
}

pub proof fn call_has_cell(basis: Basis, grid: Grid, call: [Kind]) {
  require basis.has_grid(grid) and is_call(basis.hierarchy, basis.arity, call)
  claim basis.is_in(grid, basis.cell_of(grid, call), call)

  digits.total_is_positive(bases_of(grid.axes), 0)
  digits.number_has_digits(bases_of(grid.axes), basis.groups_of(grid, call), call.size)
}

pub proof fn cell_has_call(basis: Basis, grid: Grid, cell: Int) {
  require basis.has_grid(grid) and 0 <= cell < grid.cell_count
  claim basis.is_in(grid, cell, basis.example_in(grid, cell))

  digits.total_is_positive(bases_of(grid.axes), 0)
}

pub proof fn signature_is_in_its_cell(basis: Basis, grid: Grid, method: Int) {
  require basis.has_grid(grid) and 0 <= method < basis.signatures.size
  claim basis.is_in(grid, grid.method_cells[method], basis.signatures[method])
}

proof fn only_repeats_share_a_cell(basis: Basis, grid: Grid, a: Int, b: Int) {
  require basis.has_grid(grid) and 0 <= a < basis.signatures.size and 0 <= b < basis.signatures.size
  claim (grid.method_cells[a] == grid.method_cells[b])
    == (basis.signatures[a] == basis.signatures[b])

  signature_is_in_its_cell(basis, grid, a)
  digits.digits_decide(bases_of(grid.axes), grid.method_cells[a], grid.method_cells[b])
  same_methods_apply(basis, grid, grid.method_cells[a], basis.signatures[a])
  same_methods_apply(basis, grid, grid.method_cells[b], basis.signatures[b])
}

pub proof fn same_methods_apply(basis: Basis, grid: Grid, cell: Int, call: [Kind]) {
  require basis.has_grid(grid) and basis.is_in(grid, cell, call)
  claim every method in 0..basis.signatures.size {
    applies(basis.hierarchy, basis.signatures, call, method) == grid.applies(cell, method)
  } by {
    signature_is_in_its_cell(basis, grid, method)
    prove every at, own in grid.axes {
      basis.hierarchy.is_a(call[at], basis.signatures[method][at])
        == own.is_under(grid.group_in(cell, at), grid.group_in(grid.method_cells[method], at))
    } by {
      groups_say_what_is_accepted(basis, grid.axes, at, call[at], method)
    }
  }
}

// What's found in a cell is what a direct search finds for each of its calls.
pub proof fn search_agrees(basis: Basis, grid: Grid, cell: Int, call: [Kind]) {
  spec hierarchy = basis.hierarchy
  spec signatures = basis.signatures

  require basis.has_grid(grid) and basis.is_in(grid, cell, call)

  claim grid.is_ambiguous(cell) == is_ambiguous(hierarchy, signatures, call)
  claim every answer: Answer {
    if grid.finds(cell, answer) { search_finds(hierarchy, signatures, call, answer) }
  }

  same_methods_apply(basis, grid, cell, call)
  prove every low in 0..signatures.size {
    every high in 0..signatures.size {
      applies(hierarchy, signatures, signatures[low], high)
        == grid.applies(grid.method_cells[low], high)
    }
  } by {
    signature_is_in_its_cell(basis, grid, low)
    same_methods_apply(basis, grid, grid.method_cells[low], signatures[low])
  }

  prove every method: Int {
    grid.wins(cell, method) == wins(hierarchy, signatures, call, method)
  }

  prove every method: Int {
    grid.is_unbeaten(cell, method) == is_unbeaten(hierarchy, signatures, call, method)
  }
}

pub proof fn same_method_wins(basis: Basis, grid: Grid, cell: Int, call: [Kind], method: Int) {
  require basis.has_grid(grid) and basis.is_in(grid, cell, call)
  claim grid.wins(cell, method) == wins(basis.hierarchy, basis.signatures, call, method)

  same_methods_apply(basis, grid, cell, call)
  if 0 <= method < basis.signatures.size {
    signature_is_in_its_cell(basis, grid, method)
    same_methods_apply(basis, grid, grid.method_cells[method], basis.signatures[method])
  }
}

spec fn first_kinds(basis: Basis, own: Axis) -> List<Kind> {
  claim result.size == own.groups.size
  claim every group, kind in result { kind == basis.kind_of(own.first_node(group)) }

  range_list(0, own.groups.size).map(group => basis.kind_of(own.first_node(group)))
}

proof fn ways_keep_order(samples: [List<Kind>], bases: [Int], start: Int) {
  require samples.size == bases.size
    and 0 <= start
    and every at, sample in samples { sample.size <= bases[at] }
  decreases max(samples.size - start, 0)
  claim ways_to_pick(samples, start) <= total(bases, start)
  claim if every at, sample in samples { sample.size == bases[at] } {
    ways_to_pick(samples, start) == total(bases, start)
  }

  if start < samples.size { ways_keep_order(samples, bases, start + 1) }
}

// The groups make just as many cells as are needed.
pub proof fn no_cell_is_spare(basis: Basis, axes: List<Axis>, max_cells: Int) {
  spec hierarchy = basis.hierarchy
  spec signatures = basis.signatures

  require basis.has_axes(axes) and axes.size <= 1 << 48

  claim needs_more_cells(hierarchy, basis.arity, signatures, max_cells)
    == (total(bases_of(axes), 0) > max_cells)

  firsts = axes.map(own => first_kinds(basis, own))
  prove every at, sample in firsts { are_unlike(hierarchy, signatures, at, sample) } by {
    prove every group, kind in sample {
      hierarchy.has(kind) and basis.group_of(axes, at, kind) == group
    }

    prove every later, kind in sample {
      every earlier in 0..later {
        not are_alike(hierarchy, signatures, at, kind, sample[earlier])
      }
    } by {
      groups_are_exact(basis, axes, at, kind, sample[earlier])
    }
  }

  ways_keep_order(firsts, bases_of(axes), 0)

  prove every samples: List<List<Kind>> {
    if are_samples(hierarchy, basis.arity, signatures, samples) {
      ways_to_pick(samples, 0) <= total(bases_of(axes), 0)
    }
  } by {
    prove every at, sample in samples { sample.size <= bases_of(axes)[at] } by {
      pigeonhole_in_range(
        sample,
        kind => Int(basis.group_of(axes, at, kind)),
        0,
        axes[at].groups.size,
      )
    }

    ways_keep_order(samples, bases_of(axes), 0)
  }
}

pub proof fn too_many_cells_are_needed(basis: Basis, max_cells: Int) {
  require basis.is_valid() and any axes: List<Axis> {
    are_axes(axes, basis.skeleton, basis.arity, basis.signatures.size, basis.nodes)
      and total(bases_of(axes), 0) > max_cells
  }

  claim needs_more_cells(basis.hierarchy, basis.arity, basis.signatures, max_cells)

  prove every axes: List<Axis> {
    if basis.has_axes(axes) and total(bases_of(axes), 0) > max_cells {
      needs_more_cells(basis.hierarchy, basis.arity, basis.signatures, max_cells)
    }
  } by {
    no_cell_is_spare(basis, axes, max_cells)
  }
}

pub proof fn only_repeats_share_cells(basis: Basis, grid: Grid) {
  require basis.has_grid(grid)
  claim grid.method_cells.all_distinct(cell => cell) == search.are_distinct(basis.signatures)

  prove every a in 0..basis.signatures.size {
    every b in 0..basis.signatures.size {
      (grid.method_cells[a] == grid.method_cells[b]) == (basis.signatures[a] == basis.signatures[b])
    }
  } by {
    only_repeats_share_a_cell(basis, grid, a, b)
  }
}

// Putting an ancestor in place of one of a call's kinds moves it to a more general cell.
pub proof fn raised_call_has_cell(
  basis: Basis,
  grid: Grid,
  cell: Int,
  call: [Kind],
  at: Int,
  ancestor: Kind,
) {
  spec above = grid.with_group(cell, at, basis.group_of(grid.axes, at, ancestor))

  require basis.has_grid(grid) and basis.is_in(grid, cell, call) and 0 <= at < call.size
  require basis.hierarchy.is_a(call[at], ancestor)

  claim 0 <= above < grid.cell_count and grid.has_all_methods_of(cell, above)
  claim grid.has_all_methods_of(above, cell)
    == keeps_methods(basis.hierarchy, basis.signatures, call, at, ancestor)
  claim (grid.count_in(cell) == grid.count_in(above)) == grid.has_all_methods_of(above, cell)

  raised = call.with_item_at(at, ancestor)
  digits.only_one_digit_changes(
    bases_of(grid.axes),
    cell,
    at,
    basis.group_of(grid.axes, at, ancestor),
  )
  same_methods_apply(basis, grid, cell, call)
  same_methods_apply(basis, grid, above, raised)
  needed.raising_loses_methods(basis.hierarchy, basis.signatures, call, at, ancestor)
  grids.same_count_is_same_methods(grid, cell, above)
}

pub proof fn nodes_are_in_skeleton(basis: Basis) {
  require basis.is_valid()
  claim every method in 0..basis.signatures.size {
    every node in row_of(basis.nodes, basis.arity, method) { node < basis.skeleton.size() }
  }
}
