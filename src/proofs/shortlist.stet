// Why the signatures that are kept settle the possible calls, and are all needed. Nothing here is
// compiled.

part of shortlist

// A proposal is kept exactly when it wins a possible call, and would tie among the other kept ones.
spec fn is_decided(
  grid: Grid,
  given_count: Int,
  has_won: [Bool],
  is_kept: [Bool],
  method: Int,
) -> Bool {
  0 <= method < is_kept.size
    and has_won.size == is_kept.size == grid.method_cells.size
    and is_kept[method]
      == (method < given_count
        or (has_won[method]
          and grid.ties_among(is_kept.with_item_at(method, false), grid.method_cells[method])))
}

// A method doesn't apply to the signatures of lower ranks, so keeping it changes nothing for them.
proof fn decisions_are_final(
  grid: Grid,
  ranked: [Size],
  given_count: Int,
  has_won: [Bool],
  before: [Bool],
  after: [Bool],
  rank: Int,
) {
  spec method = ranked[rank]

  require grid.is_valid() and grid.is_ranking(ranked) and 0 <= rank < ranked.size
  require before.size == after.size == has_won.size == ranked.size
    and before == after.with_item_at(method, false)
  require every done in 0..rank { is_decided(grid, given_count, has_won, before, ranked[done]) }
  require after[method]
    == (method < given_count
      or (has_won[method] and grid.ties_among(before, grid.method_cells[method])))

  claim every done in 0..rank + 1 {
    is_decided(grid, given_count, has_won, after, ranked[done])
  } by {
    if done < rank {
      own = ranked[done]
      cell = grid.method_cells[own]
      grids.signature_comes_first(grid, cell, method)
    }
  }
}

// A cell has the same methods as its winner's signature.
proof fn winner_stands_for_cell(grid: Grid, is_kept: [Bool], cell: Int, winner: Int) {
  require grid.wins(cell, winner)
  claim grid.ties_among(is_kept, cell) == grid.ties_among(is_kept, grid.method_cells[winner])

  prove every method in 0..grid.method_cells.size {
    grid.applies(cell, method) == grid.applies(grid.method_cells[winner], method)
  } by {
    grids.applies_is_transitive(grid, cell, winner, method)
  }
}

// Whether the list has just the signatures that are kept.
spec fn lists_kept(all: [List<Kind>], is_kept: [Bool], list: [List<Kind>]) -> Bool {
  is_kept.size == all.size
    and (every at in 0..list.size {
      any method in 0..all.size { is_kept[method] and all[method] == list[at] }
    })
    and every method in 0..all.size {
      if is_kept[method] {
        any at in 0..list.size { all[method] == list[at] }
      }
    }
}

proof fn list_ties_as_kept(
  basis: Basis,
  grid: Grid,
  is_kept: [Bool],
  list: [List<Kind>],
  cell: Int,
  call: [Kind],
) {
  spec hierarchy = basis.hierarchy
  spec all = basis.signatures

  require basis.has_grid(grid) and basis.is_in(grid, cell, call) and lists_kept(all, is_kept, list)

  claim is_ambiguous(hierarchy, list, call) == grid.ties_among(is_kept, cell)

  bases.same_methods_apply(basis, grid, cell, call)
  prove every method in 0..all.size {
    every at in 0..list.size {
      if is_kept[method] and all[method] == list[at] {
        applies(hierarchy, list, call, at) == grid.applies_among(is_kept, cell, method)
      }
    }
  }

  prove every method in 0..all.size {
    every at in 0..list.size {
      if is_kept[method] and all[method] == list[at] {
        wins(hierarchy, list, call, at) == grid.wins_among(is_kept, cell, method)
      }
    }
  } by {
    own = grid.method_cells[method]
    bases.signature_is_in_its_cell(basis, grid, method)
    bases.same_methods_apply(basis, grid, own, all[method])
  }
}

proof fn picked_ones_are_listed(
  given: [List<Kind>],
  proposed: [List<Kind>],
  is_kept: [Bool],
  numbers: [Size],
) {
  spec all = given + proposed
  spec list = given + picked(proposed, numbers)

  require is_kept.size == all.size and every method in 0..given.size { is_kept[method] }
  require are_indexes(numbers, proposed)
  require every number in 0..proposed.size { numbers.has(number) == is_kept[given.size + number] }

  claim lists_kept(all, is_kept, list)
}

proof fn no_possible_call_ties(
  basis: Basis,
  grid: Grid,
  given_count: Int,
  has_won: [Bool],
  is_kept: [Bool],
  list: [List<Kind>],
) {
  spec region = Region { basis, grid, bounds: none }

  require basis.has_grid(grid) and is_settled(basis.hierarchy, basis.arity, basis.signatures)
  require lists_kept(basis.signatures, is_kept, list)
    and region.has_winners(has_won, grid.cell_count)
  require every method in 0..is_kept.size {
    is_decided(grid, given_count, has_won, is_kept, method)
  }

  claim not has_possible_tie(basis.hierarchy, basis.arity, list)

  walks.calls_have_cells(region)
  prove every call: List<Kind> {
    if region.covers(call) { not is_ambiguous(basis.hierarchy, list, call) }
  } by {
    cell = region.cell_of(call)
    bases.search_agrees(basis, grid, cell, call)
    list_ties_as_kept(basis, grid, is_kept, list, cell, call)
    prove not grid.is_ambiguous(cell)
    prove every winner in 0..is_kept.size {
      if grid.wins(cell, winner) { not grid.ties_among(is_kept, cell) }
    } by {
      if not is_kept[winner] {
        prove is_kept.with_item_at(winner, false) == is_kept
        winner_stands_for_cell(grid, is_kept, cell, winner)
      }
    }
  }
}

proof fn kept_one_is_needed(
  basis: Basis,
  grid: Grid,
  is_kept: [Bool],
  list: [List<Kind>],
  left_out: Int,
) {
  spec region = Region { basis, grid, bounds: none }

  require basis.has_grid(grid)
    and lists_kept(basis.signatures, is_kept, list)
    and 0 <= left_out < is_kept.size
  require region.wins_before(left_out, grid.cell_count)
    and grid.ties_among(is_kept, grid.method_cells[left_out])

  claim has_possible_tie(basis.hierarchy, basis.arity, list)

  walks.calls_have_cells(region)
  prove every call: List<Kind> {
    if region.covers(call) and grid.wins(region.cell_of(call), left_out) {
      is_ambiguous(basis.hierarchy, list, call)
    }
  } by {
    winner_stands_for_cell(grid, is_kept, region.cell_of(call), left_out)
    list_ties_as_kept(basis, grid, is_kept, list, region.cell_of(call), call)
  }
}

proof fn one_is_left_out(proposed: [List<Kind>], numbers: [Size], at: Int) {
  spec fewer = numbers.without(at)

  require are_indexes(numbers, proposed) and 0 <= at < numbers.size

  claim are_indexes(fewer, proposed)
    and picked(proposed, fewer) == picked(proposed, numbers).without(at)
  claim every number: Size {
    fewer.has(number) == (numbers.has(number) and number != numbers[at])
  }
}

proof fn kept_ones_are_a_short_list(
  basis: Basis,
  grid: Grid,
  given: [List<Kind>],
  proposed: [List<Kind>],
  has_won: [Bool],
  is_kept: [Bool],
  numbers: [Size],
) {
  spec region = Region { basis, grid, bounds: none }

  require basis.has_grid(grid) and is_settled(basis.hierarchy, basis.arity, basis.signatures)
  require basis.signatures == given + proposed
    and is_kept.size == has_won.size == basis.signatures.size
  require region.has_winners(has_won, grid.cell_count)
  require every method in 0..is_kept.size { is_decided(grid, given.size, has_won, is_kept, method) }
  require are_indexes(numbers, proposed)
  require every number in 0..proposed.size { numbers.has(number) == is_kept[given.size + number] }

  claim not has_possible_tie(basis.hierarchy, basis.arity, given + picked(proposed, numbers))
  claim every at in 0..numbers.size {
    has_possible_tie(basis.hierarchy, basis.arity, given + picked(proposed, numbers).without(at))
  } by {
    left_out = given.size + numbers[at]
    fewer = is_kept.with_item_at(left_out, false)
    prove is_kept[left_out] and is_decided(grid, given.size, has_won, is_kept, left_out)
    one_is_left_out(proposed, numbers, at)
    picked_ones_are_listed(given, proposed, fewer, numbers.without(at))
    kept_one_is_needed(basis, grid, fewer, given + picked(proposed, numbers.without(at)), left_out)
  }

  no_possible_call_ties(
    basis,
    grid,
    given.size,
    has_won,
    is_kept,
    given + picked(proposed, numbers),
  )
}
