// Why going through a walk's cells lists each tie and miss once. Nothing here is compiled.

part of tables

spec fn Table.region(self, bounds: [Kind]?) -> Region {
  Region { basis: @core.basis, grid: @core.grid, bounds }
}

// This is `lists_cells` for just the cells before `end`.
spec fn Table.lists_before(
  self,
  bounds: [Kind]?,
  fault: Fault,
  examples: [List<Kind>],
  end: Int,
) -> Bool {
  region = @region(bounds)
  @are_examples(bounds, fault, examples)
    and examples.size <= end
    and (every example in examples { region.cell_of(example) < end })
    and every call: List<Kind> {
      if region.covers(call) and @has_fault(call, fault) and region.cell_of(call) < end {
        any example in examples { region.cell_of(example) == region.cell_of(call) }
      }
    }
}

proof fn nothing_is_listed_at_first(built: Table, bounds: [Kind]?, end: Int) {
  spec region = built.region(bounds)

  require 0 <= end and region.skips_nothing(0, end)

  claim built.lists_before(bounds, :tie, [], end) and built.lists_before(bounds, :miss, [], end)
  claim every method in 0..built.signatures.size { not region.wins_before(method, end) }

  walks.calls_have_cells(region)
}

proof fn cell_has_faults(built: Table, cell: Int, call: [Kind]) {
  spec grid = built.core.grid

  require built.core.basis.is_in(grid, cell, call)

  claim built.has_fault(call, :tie) == grid.is_ambiguous(cell)
  claim built.has_fault(call, :miss) != grid.is_covered(cell)

  bases.search_agrees(built.core.basis, grid, cell, call)
  bases.same_methods_apply(built.core.basis, grid, cell, call)
}

proof fn cell_is_listed(
  built: Table,
  bounds: [Kind]?,
  fault: Fault,
  before: [List<Kind>],
  after: [List<Kind>],
  first: List<Kind>,
  end: Int,
) {
  spec region = built.region(bounds)
  spec cell = region.cell_of(first)

  require region.is_first(first) and cell < end and region.skips_nothing(cell + 1, end)
  require built.lists_before(bounds, fault, before, cell)
  require after == if built.has_fault(first, fault) { before + [first] } else { before }

  claim built.lists_before(bounds, fault, after, end)

  walks.calls_have_cells(region)
  prove built.is_example(bounds, first)
  prove every example in before {
    search.comes_before(built.groups_at(example), built.groups_at(first))
  } by {
    digits.first_difference_decides(
      grids.bases_of(region.grid.axes),
      region.cell_of(example),
      cell,
      built.arity(),
    )
  }

  prove every call: List<Kind> {
    if region.covers(call) and region.cell_of(call) == cell {
      built.has_fault(call, fault) == built.has_fault(first, fault)
    }
  } by {
    cell_has_faults(built, cell, call)
    cell_has_faults(built, cell, first)
  }
}

proof fn all_cells_are_listed(built: Table, bounds: [Kind]?, fault: Fault, examples: [List<Kind>]) {
  spec region = built.region(bounds)

  require built.lists_before(bounds, fault, examples, region.grid.cell_count)

  claim built.lists_cells(bounds, fault, examples)

  walks.calls_have_cells(region)
  prove every call: List<Kind> {
    every example in examples {
      if region.covers(call) and region.cell_of(example) == region.cell_of(call) {
        built.groups_at(example) == built.groups_at(call)
      }
    }
  }
}

proof fn survey_is_right(
  built: Table,
  bounds: [Kind]?,
  max_reports: Size,
  survey: Survey,
  has_won: [Bool],
  tied: List<List<Kind>>,
  missed: List<List<Kind>>,
) {
  spec region = built.region(bounds)
  spec end = region.grid.cell_count

  require has_won.size == built.signatures.size and region.has_winners(has_won, end)
  require search.is_ascending(survey.winners)
  require every method: Size {
    survey.winners.has(method) == (method < has_won.size and has_won[method])
  }

  require built.lists_before(bounds, :tie, tied, end) and built.has_ties(survey, tied, max_reports)
  require built.lists_before(bounds, :miss, missed, end)
    and built.has_misses(survey, missed, max_reports)

  claim built.is_survey(bounds, max_reports, survey)

  walks.all_winners_are_marked(region, has_won)
  all_cells_are_listed(built, bounds, :tie, tied)
  all_cells_are_listed(built, bounds, :miss, missed)
  prove every method: Size {
    survey.winners.has(method)
      == wins_possible_call(built.hierarchy, built.arity(), built.signatures, bounds, method)
  }
}

proof fn ties_are_counted(built: Table, survey: Survey) {
  require built.is_survey(none, 0, survey)
  claim (survey.tie_count > 0) == has_possible_tie(built.hierarchy, built.arity(), built.signatures)

  prove every examples: List<List<Kind>> {
    if built.lists_cells(none, :tie, examples) {
      (examples.size > 0) == has_possible_tie(built.hierarchy, built.arity(), built.signatures)
    }
  } by {
    if examples.size > 0 {
      prove built.is_example(none, examples[0]) and built.has_fault(examples[0], :tie)
    }
  }
}
