// Turns what the core says of its cells into what a table says of its calls. Nothing here is
// compiled.

part of tables

spec fn Table.is_report_in(self, cell: Int, ambiguity: Ambiguity) -> Bool {
  0 <= cell < @core.grid.cell_count
    and @core.grid.finds(cell, :ambiguous(ambiguity.tied))
    and ambiguity.groups.size == @core.grid.axes.size
    and (every at, group in ambiguity.groups { group == @core.grid.group_in(cell, at) })
    and ambiguity.example == @core.basis.example_in(@core.grid, cell)
}

// Whether this is the report of the ambiguous cell that has `number` others before it.
pub spec fn Table.is_report_at(self, number: Int, ambiguity: Ambiguity) -> Bool {
  any cell in 0..@core.grid.cell_count {
    @is_report_in(cell, ambiguity) and @core.grid.ties_before(cell) == number
  }
}

// Whether this cell has these groups, followed by group 0 at the last position.
spec fn Table.is_row(self, row: Int, groups: [u32]) -> Bool {
  0 <= row < @core.grid.cell_count
    and @core.grid.group_in(row, groups.size) == 0
    and every at, group in groups { @core.grid.group_in(row, at) == group }
}

proof fn reports_keep_order(
  built: Table,
  cell: Int,
  report: Ambiguity,
  later: Int,
  later_report: Ambiguity,
) {
  require built.is_report_in(cell, report)
    and built.is_report_in(later, later_report)
    and cell < later
  claim search.comes_before(report.groups, later_report.groups)

  digits.first_difference_decides(
    grids.bases_of(built.core.grid.axes),
    cell,
    later,
    built.core.grid.axes.size,
  )
}

proof fn ambiguous_calls_have_cells(built: Table) {
  spec basis = built.core.basis
  spec grid = built.core.grid
  claim every call: List<Kind> {
    if is_call(built.hierarchy, built.arity(), call)
        and is_ambiguous(built.hierarchy, built.signatures, call) {
      basis.is_in(grid, basis.cell_of(grid, call), call)
        and grid.is_ambiguous(basis.cell_of(grid, call))
    }
  } by {
    bases.call_has_cell(basis, grid, call)
    bases.search_agrees(basis, grid, basis.cell_of(grid, call), call)
  }
}

proof fn ambiguous_cells_have_calls(built: Table) {
  spec basis = built.core.basis
  spec grid = built.core.grid
  claim every cell in 0..grid.cell_count {
    if grid.is_ambiguous(cell) {
      not is_settled(built.hierarchy, built.arity(), built.signatures)
    }
  } by {
    bases.cell_has_call(basis, grid, cell)
    bases.search_agrees(basis, grid, cell, basis.example_in(grid, cell))
  }
}

proof fn report_holds_for_call(built: Table, cell: Int, ambiguity: Ambiguity, call: [Kind]) {
  require built.is_report_in(cell, ambiguity)
    and built.core.basis.is_in(built.core.grid, cell, call)
  claim built.is_report_of(call, ambiguity)

  bases.search_agrees(built.core.basis, built.core.grid, cell, call)
}

proof fn reports_are_right(built: Table, found: [Ambiguity]) {
  spec basis = built.core.basis
  spec grid = built.core.grid
  spec is_whole = every cell in 0..grid.cell_count {
    if grid.is_ambiguous(cell) {
      any ambiguity in found { built.is_report_in(cell, ambiguity) }
    }
  }

  require every ambiguity in found {
    any cell in 0..grid.cell_count { built.is_report_in(cell, ambiguity) }
  }

  claim every ambiguity in found { built.is_report_of(ambiguity.example, ambiguity) } by {
    prove every cell in 0..grid.cell_count {
      if built.is_report_in(cell, ambiguity) { built.is_report_of(ambiguity.example, ambiguity) }
    } by {
      bases.cell_has_call(basis, grid, cell)
      report_holds_for_call(built, cell, ambiguity, ambiguity.example)
    }
  }

  claim every call: List<Kind> {
    if is_whole
        and is_call(built.hierarchy, built.arity(), call)
        and is_ambiguous(built.hierarchy, built.signatures, call) {
      any ambiguity in found { built.is_report_of(call, ambiguity) }
    }
  } by {
    ambiguous_calls_have_cells(built)
  }
}

pub proof fn report_is_unique(built: Table, number: Int, a: Ambiguity, b: Ambiguity) {
  spec grid = built.core.grid

  require built.is_report_at(number, a) and built.is_report_at(number, b)

  claim a == b

  prove every first in 0..grid.cell_count {
    every second in 0..grid.cell_count {
      if built.is_report_in(first, a)
          and built.is_report_in(second, b)
          and grid.ties_before(first) == grid.ties_before(second) {
        a == b
      }
    }
  } by {
    grids.ties_add_up(grid, min(first, second), max(first, second))
    prove first == second
    same_members_sorted(a.tied, b.tied, (x, y) => x < y)
  }
}

// `top` stands for the call, and no parent could replace any of its kinds before `end`.
spec fn Table.is_raised(self, top: [Kind], call: [Kind], end: Int) -> Bool {
  is_call(@hierarchy, @arity(), top)
    and needed.stands_for(@hierarchy, @signatures, top, call)
    and every at in 0..min(end, top.size) {
      every parent in @hierarchy.parents(top[at]) {
        not keeps_methods(@hierarchy, @signatures, call, at, parent)
      }
    }
}

// No kind in these groups could replace the call's kind at this position, and keep its methods.
spec fn Table.lose_methods(self, call: [Kind], at: Int, groups: Set<Size>) -> Bool {
  0 <= at < call.size and every kind: Kind {
    if @hierarchy.has(kind) and groups.has(Size(@group_at(at, kind))) {
      not keeps_methods(@hierarchy, @signatures, call, at, kind)
    }
  }
}

proof fn whole_group_loses_methods(built: Table, call: [Kind], at: Size, loser: Kind) {
  require at < call.size == built.arity() and built.hierarchy.has(loser)
  require not keeps_methods(built.hierarchy, built.signatures, call, at, loser)
  claim every kind: Kind {
    if built.hierarchy.has(kind) and built.group_at(at, kind) == built.group_at(at, loser) {
      not keeps_methods(built.hierarchy, built.signatures, call, at, kind)
    }
  } by {
    groups_differ_by_methods(built, at, kind, loser)
  }
}

// The call is in the cell, which has this tie.
spec fn Table.has_tie_in(self, call: [Kind], cell: Int, tied: [Size]) -> Bool {
  @core.basis.is_in(@core.grid, cell, call)
    and @core.grid.is_ambiguous(cell)
    and @core.grid.is_tie(cell, tied)
}

// The cell has this tie, and the same methods as the call.
spec fn Table.has_tie_of(self, call: [Kind], cell: Int, tied: [Size]) -> Bool {
  @core.grid.is_ambiguous(cell)
    and @core.grid.is_tie(cell, tied)
    and every method in 0..@signatures.size {
      search.applies(@hierarchy, @signatures, call, method) == @core.grid.applies(cell, method)
    }
}

proof fn same_methods_have_same_tie(
  built: Table,
  call: [Kind],
  cell: Int,
  other: Int,
  tied: [Size],
) {
  spec grid = built.core.grid

  require built.core.basis.is_in(grid, cell, call) and built.has_tie_of(call, other, tied)

  claim grid.is_ambiguous(cell) and grid.is_tie(cell, tied)

  bases.same_methods_apply(built.core.basis, grid, cell, call)
  prove every method: Size { grid.applies(cell, method) == grid.applies(other, method) }
}
