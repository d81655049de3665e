// Works out which methods tie in a cell.

part proofs/ties

import ./axis as axes { Axis }
import ./bits
import ./digits
import ./grid { Grid, has_groups }
import ./rows { row_of }

// A method's rank is its place in the order of the methods' cells. A more specific method always
// has a higher rank, so the highest one that applies can't be beaten.
pub type TieFinder {
  pub readonly method_of_rank: List<Size>,
  // The groups of each rank's signature, one signature after another.
  signature_groups: List<u32>,
  // For each position and each of its groups, the set of the ranks that accept it.
  accepting: List<List<u64>>,
  set_size: Size,
  pub readonly grid: ProofOnly<Grid>,
}
  claim @is_valid()

pub fn TieFinder.new(grid: Grid, method_of_rank: [Size]) -> TieFinder {
  proved require grid.is_valid() and grid.is_ranking(method_of_rank)
  claim identical(result.grid, grid) and result.method_of_rank == method_of_rank

  arity = grid.axes.size
  set_size = method_of_rank.size.ceil_div(64)
  signature_groups = rows.filled_by(method_of_rank.size, arity, (rank, position) => {
    grid.method_groups.chunk(method_of_rank[rank], arity)[position]
  })

  prove every rank, method in method_of_rank {
    has_groups(grid.axes, grid.method_cells[method], row_of(signature_groups, arity, rank))
  }

  var accepting = List<List<u64>>()
  accepting.reserve_exact(arity)
  for position, axis in grid.axes {
    accepting.push(find_accepting(axis, position, signature_groups, arity, method_of_rank.size))
  }

  TieFinder { method_of_rank, signature_groups, accepting, set_size, grid: proof_only(grid) }
}

// Returns the set of the ranks that accept each group at one position.
fn find_accepting(
  axis: Axis,
  position: Size,
  signature_groups: [u32],
  arity: Size,
  rank_count: Size,
) -> List<u64> {
  spec group_count = axis.groups.size
  proved require axis.is_complete()
    and position < arity
    and signature_groups.size == rank_count * arity
  proved require every rank in 0..rank_count {
    group = declared_at(signature_groups, arity, position, rank)
    axis.is_under(group, group)
  }

  claim are_accepting(axis, position, signature_groups, arity, rank_count, result)

  set_size = rank_count.ceil_div(64)
  var sets = List.filled(axis.groups.size * set_size, u64(0))
  for rank in 0..rank_count {
    invariant sets.size == group_count * set_size
    invariant every group in 0..group_count {
      every other: Size {
        is_in(sets, set_size, group, other)
          == (other < rank and declared_at(signature_groups, arity, position, other) == group)
      }
    }

    proof rows.row_is_whole(signature_groups, arity, rank_count, rank)
    add_to(edit sets, set_size, signature_groups[rank * arity + position], rank)
  }

  for group in 0..axis.groups.size {
    invariant sets.size == group_count * set_size
    invariant every other in 0..group_count {
      every rank: Size {
        own = declared_at(signature_groups, arity, position, rank)
        is_in(sets, set_size, other, rank)
          == (rank < rank_count
            and if other < group { axis.is_under(other, own) } else { own == other })
      }
    }

    proof axes.first_parents_are_above(axis, group)
    spec earlier = sets
    parents = axis.parents(axis.first_top(group))
    for at, parent in parents {
      invariant every other in 0..group_count {
        every rank: Size {
          is_in(sets, set_size, other, rank)
            == (is_in(earlier, set_size, other, rank)
              or (other == group
                and any done in 0..at { is_in(earlier, set_size, parents[done], rank) }))
        }
      }

      add_all(edit sets, set_size, group, parent)
    }
  }

  sets
}

inline fn add_to(edit sets: [u64], set_size: Size, set: Size, rank: Size) {
  claim every other: Size {
    every number: Size {
      is_in(sets, set_size, other, number)
        == (is_in(old sets, set_size, other, number) or (other == set and number == rank))
    }
  }

  bits.add(edit sets.chunk(set, set_size), rank)
}

// Adds the ranks in the set `from` to another.
inline fn add_all(edit sets: [u64], set_size: Size, set: Size, from: Size) {
  proved require from < set
  claim every other: Size {
    every number: Size {
      is_in(sets, set_size, other, number)
        == (is_in(old sets, set_size, other, number)
          or (other == set and is_in(old sets, set_size, from, number)))
    }
  }

  sets.edit_split(set * set_size, (edit earlier, edit later) => {
    added = earlier.chunk(from, set_size)
    edit to = later[..set_size]
    for at in 0..set_size { to[at] |= added[at] }
  })

  proof rows.other_rows_stay(old sets, sets, set_size, set)
  prove every at in 0..set_size {
    row_of(sets, set_size, set)[at]
      == row_of(old sets, set_size, set)[at] | row_of(old sets, set_size, from)[at]
  }
}

// The memory that a search works in, which can be used again for the next one.
pub type Search { pub readonly tied: List<Size> = [], left: List<u64> = [], beaten: List<u64> = [] }

pub fn Search.new() -> Search { Search {} }

pub fn Search.into_tied(take self) -> List<Size> { take @tied }

// Sets `search.tied` to the methods that apply to these groups and that no other beats.
pub simd fn TieFinder.find(self, groups: [u32], cell: ProofOnly<Size>, edit search: Search) {
  proved require has_groups(@grid.axes, cell, groups) and not groups.is_empty()
  claim if @grid.is_ambiguous(cell) { @grid.is_tie(cell, search.tied) }
  claim never panics
  claim terminates

  search.tied.clear()
  search.left.grow_to(@set_size, 0)
  search.beaten.grow_to(@set_size, 0)
  edit left = search.left[..@set_size]
  @intersect(groups, cell, edit left)
  for at in reverse 0..@set_size {
    invariant @is_searching(cell, search.tied, left)
    invariant every done in at..@set_size { left[done] == 0 }

    while left[at] != 0 {
      // What's left is the ranks that apply, and that none of those found so far beats.
      invariant @is_searching(cell, search.tied, left)
      decreases left[at]

      spec earlier = left
      spec found = search.tied
      rank = at * 64 + last_bit(left[at])
      method = @method_of_rank[rank]
      search.tied.push(method)

      // The methods that accept a signature are its own, and those that it beats.
      edit beaten = search.beaten[..=at]
      proof rows.row_is_whole(@signature_groups, groups.size, @method_of_rank.size, rank)
      @intersect(
        @signature_groups.chunk(rank, groups.size),
        proof_only(@grid.method_cells[method]),
        edit beaten,
      )
      for index, edit word in left[..=at] { word &= ~beaten[index] }

      proof highest_is_unbeaten(self, cell, found, earlier, rank, left)
      prove left[at] < earlier[at]
    }
  }

  spec unsorted = search.tied
  search.tied.sort()
  proof all_are_found(self, cell, unsorted, left, search.tied)
}

// Whether a rank's signature, taken as a call, would tie if the only methods were those in `ranks`.
// They all have to be lower than it.
pub simd fn TieFinder.ties_among(
  self,
  rank: Size,
  ranks: [u64],
  is_kept: ProofOnly<List<Bool>>,
  edit search: Search,
) -> Bool {
  proved require rank < @method_of_rank.size
    and @grid.axes.size > 0
    and is_kept.size == @method_of_rank.size
  proved require every other, method in @method_of_rank {
    bits.holds(ranks, other) == is_kept[method] and (other < rank or not is_kept[method])
  }

  claim result == @grid.ties_among(is_kept, @cell_of(rank))

  size = rank.ceil_div(64)
  search.left.grow_to(size, 0)
  search.beaten.grow_to(size, 0)
  edit left = search.left[..size]
  @find_above(rank, edit left)
  spec above = left
  for at, edit word in left { word &= ranks[at] }
  prove every other in 0..size * 64 {
    bits.holds(left, other) == (bits.holds(above, other) and bits.holds(ranks, other))
  }

  // Only the highest one that applies could win.
  last = left.find_last_where(word => word != 0) else {
    proof none_left_is_no_tie(self, is_kept, @cell_of(rank), left)
    return false
  }

  highest = last * 64 + last_bit(left[last])
  proof only_highest_can_win(self, is_kept, @cell_of(rank), left, highest)
  edit beaten = search.beaten[..=last]
  @find_above(highest, edit beaten)
  not bits.has_all(beaten, left[..=last])
}

// Fills `ranks` with the start of the set of the ranks that accept this one's signature.
inline fn TieFinder.find_above(self, rank: Size, edit ranks: [u64]) {
  proved require rank < @method_of_rank.size and @grid.axes.size > 0 and ranks.size <= @set_size
  claim every other in 0..ranks.size * 64 {
    bits.holds(ranks, other) == @applies(@cell_of(rank), other)
  }

  groups = @signature_groups.chunk(rank, @accepting.size)
  @intersect(groups, proof_only(@grid.method_cells[@method_of_rank[rank]]), edit ranks)
}

inline fn last_bit(word: u64) -> Size {
  proved require word != 0
  claim has_bit(word, result)
    and every bit in 0..64 { bit <= result or not has_bit(word, bit) } by bits

  word.bit_width() - 1
}

// Fills `ranks` with the start of the set of the ranks that accept all of these groups.
inline fn TieFinder.intersect(self, groups: [u32], cell: ProofOnly<Size>, edit ranks: [u64]) {
  proved require has_groups(@grid.axes, cell, groups)
    and not groups.is_empty()
    and ranks.size <= @set_size
  claim every rank in 0..ranks.size * 64 { bits.holds(ranks, rank) == @applies(cell, rank) }

  proof digits.total_is_positive(grid.bases_of(@grid.axes), 0)
  prove every at, group in groups {
    group < @grid.axes[at].groups.size
      and @accepting[at].size == @grid.axes[at].groups.size * @set_size
  }

  for position, group in groups {
    invariant position == 0 or every rank in 0..ranks.size * 64 {
      bits.holds(ranks, rank)
        == every at in 0..position { is_in(@accepting[at], @set_size, groups[at], rank) }
    }

    proof rows.row_is_whole(
      @accepting[position],
      @set_size,
      @grid.axes[position].groups.size,
      group,
    )
    spec earlier = ranks
    start = group * @set_size
    accepting = @accepting[position][start..start + ranks.size]
    kept: u64 = if position == 0 { u64.max_value() } else { 0 }
    for at, edit word in ranks { word = (word | kept) & accepting[at] }

    prove every rank in 0..ranks.size * 64 {
      bits.holds(ranks, rank)
        == ((position == 0 or bits.holds(earlier, rank))
          and is_in(@accepting[position], @set_size, group, rank))
    }
  }

  proof accepted_everywhere_applies(self, cell, groups)
}
