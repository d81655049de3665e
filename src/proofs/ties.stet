// Why taking the highest rank that's left, and dropping those that it beats, lists a tie. Nothing
// here is compiled.

part of ties

spec fn is_in(sets: [u64], set_size: Int, set: Int, rank: Int) -> Bool {
  bits.holds(row_of(sets, set_size, set), rank)
}

// The group that a rank's signature has at one position.
spec fn declared_at(signature_groups: [u32], arity: Int, at: Int, rank: Int) -> Int {
  row_of(signature_groups, arity, rank).get(at) else 0
}

spec fn are_accepting(
  axis: Axis,
  at: Int,
  signature_groups: [u32],
  arity: Int,
  rank_count: Int,
  sets: [u64],
) -> Bool {
  set_size = (rank_count + 63) / 64
  sets.size == axis.groups.size * set_size and every group in 0..axis.groups.size {
    every rank: Size {
      is_in(sets, set_size, group, rank)
        == (rank < rank_count
          and axis.is_under(group, declared_at(signature_groups, arity, at, rank)))
    }
  }
}

spec fn TieFinder.is_valid(self) -> Bool {
  opaque

  arity = @grid.axes.size
  @grid.is_valid()
    and @grid.is_ranking(@method_of_rank)
    and @set_size == (@method_of_rank.size + 63) / 64
    and @signature_groups.size == @method_of_rank.size * arity
    and (every rank, method in @method_of_rank {
      has_groups(@grid.axes, @grid.method_cells[method], row_of(@signature_groups, arity, rank))
    })
    and @accepting.size == arity
    and every at, sets in @accepting {
      are_accepting(@grid.axes[at], at, @signature_groups, arity, @method_of_rank.size, sets)
    }
}

spec fn TieFinder.applies(self, cell: Int, rank: Int) -> Bool {
  0 <= rank < @method_of_rank.size and @grid.applies(cell, @method_of_rank[rank])
}

// Whether one of the methods that have been found is at least as specific as this one.
spec fn is_accounted_for(grid: Grid, found: [Size], method: Int) -> Bool {
  any low in found {
    low < grid.method_cells.size and grid.applies(grid.method_cells[low], method)
  }
}

spec fn TieFinder.is_searching(self, cell: Int, found: [Size], left: [u64]) -> Bool {
  left.size == @set_size
    and found.all_distinct(method => method)
    and (every method in found { @grid.is_unbeaten(cell, method) })
    and every rank in 0..@set_size * 64 {
      bits.holds(left, rank)
        == (@applies(cell, rank) and not is_accounted_for(@grid, found, @method_of_rank[rank]))
    }
}

proof fn highest_is_unbeaten(
  finder: TieFinder,
  cell: Int,
  found: [Size],
  earlier: [u64],
  rank: Int,
  left: [u64],
) {
  spec ranked = finder.method_of_rank

  require finder.is_valid()
    and finder.is_searching(cell, found, earlier)
    and 0 <= rank < ranked.size
  require bits.holds(earlier, rank) and left.size == earlier.size
  require every other in rank + 1..ranked.size { not bits.holds(earlier, other) }
  require every other in 0..finder.set_size * 64 {
    bits.holds(left, other)
      == (bits.holds(earlier, other)
        and not finder.applies(finder.grid.method_cells[ranked[rank]], other))
  }

  claim finder.is_searching(cell, found + [ranked[rank]], left)

  method = ranked[rank]
  prove finder.grid.applies(finder.grid.method_cells[method], method)
  prove every higher, other in ranked {
    if finder.grid.applies(cell, other)
        and finder.grid.applies(finder.grid.method_cells[other], method) {
      other == method
    }
  } by {
    grid.signature_comes_first(finder.grid, finder.grid.method_cells[other], method)
    prove higher > rank and not bits.holds(earlier, higher)
    prove every low in found {
      not finder.grid.applies(finder.grid.method_cells[low], other)
    } by {
      grid.applies_is_transitive(finder.grid, finder.grid.method_cells[low], other, method)
    }
  }
}

proof fn all_are_found(finder: TieFinder, cell: Int, found: [Size], left: [u64], tied: [Size]) {
  require finder.is_valid()
    and finder.is_searching(cell, found, left)
    and every word in left { word == 0 }
  require is_permutation(tied, found)
    and tied.sorted((a, b) => a < b)
    and tied.all_distinct(method => method)
  claim if finder.grid.is_ambiguous(cell) { finder.grid.is_tie(cell, tied) }

  prove every rank, method in finder.method_of_rank {
    if finder.grid.applies(cell, method) { is_accounted_for(finder.grid, found, method) }
  } by {
    prove not bits.holds(left, rank)
  }

  prove every method: Size { found.has(method) == finder.grid.is_unbeaten(cell, method) }
  prove every method: Size { tied.has(method) == found.has(method) }

  // A method that was left alone would win, and the cell wouldn't be ambiguous.
  if found.size == 1 { prove finder.grid.wins(cell, found[0]) }
}

proof fn accepted_everywhere_applies(finder: TieFinder, cell: Int, groups: [u32]) {
  spec all = finder.grid.axes

  require has_groups(all, cell, groups)
    and not groups.is_empty()
    and finder.accepting.size == groups.size
  require every at, group in groups { group < all[at].groups.size }

  claim every rank: Size {
    finder.applies(cell, rank)
      == every at, group in groups { is_in(finder.accepting[at], finder.set_size, group, rank) }
  } by {
    prove every at, group in groups {
      is_in(finder.accepting[at], finder.set_size, group, rank)
        == (rank < finder.method_of_rank.size
          and all[at].is_under(
            group,
            finder.grid.group_in(finder.grid.method_cells[finder.method_of_rank[rank]], at),
          ))
    } by {
      prove are_accepting(
        all[at],
        at,
        finder.signature_groups,
        all.size,
        finder.method_of_rank.size,
        finder.accepting[at],
      )
    }
  }
}

pub spec fn TieFinder.cell_of(self, rank: Int) -> Int {
  @grid.method_cells.get(@method_of_rank.get(rank) else 0) else 0
}

// Whether these are the ranks of the methods that are kept, and apply in the cell.
spec fn TieFinder.are_left(self, is_kept: [Bool], cell: Int, left: [u64]) -> Bool {
  every rank: Size {
    bits.holds(left, rank)
      == (rank < @method_of_rank.size and @grid.applies_among(is_kept, cell, @method_of_rank[rank]))
  }
}

proof fn none_left_is_no_tie(finder: TieFinder, is_kept: [Bool], cell: Int, left: [u64]) {
  require finder.are_left(is_kept, cell, left) and every word in left { word == 0 }
  claim not finder.grid.ties_among(is_kept, cell)

  prove finder.grid.is_ranking(finder.method_of_rank)
}

proof fn only_highest_can_win(
  finder: TieFinder,
  is_kept: [Bool],
  cell: Int,
  left: [u64],
  highest: Size,
) {
  spec ranked = finder.method_of_rank

  require finder.are_left(is_kept, cell, left) and bits.holds(left, highest)
  require every other: Size { other <= highest or not bits.holds(left, other) }

  claim finder.grid.ties_among(is_kept, cell) == any rank in 0..=highest {
    bits.holds(left, rank) and not finder.applies(finder.cell_of(highest), rank)
  }

  prove finder.grid.is_valid() and finder.grid.is_ranking(ranked)
  best = ranked[highest]
  prove every rank, method in ranked {
    bits.holds(left, rank) == finder.grid.applies_among(is_kept, cell, method)
  }

  prove every rank, method in ranked {
    if finder.grid.wins_among(is_kept, cell, method) { rank == highest }
  } by {
    prove finder.grid.applies_among(is_kept, cell, best)
    grid.signature_comes_first(finder.grid, finder.grid.method_cells[method], best)
  }

  prove finder.grid.ties_among(is_kept, cell) != finder.grid.wins_among(is_kept, cell, best)
}
