// Picks out the proposals that the possible calls need.
//
// With the full list added, each possible call misses or has a winner. The signatures that accept
// the call are just those that accept its winner's signature. So whichever proposals are left out,
// the call ties exactly when that signature would, if it were a call.
//
// A proposal that wins no possible call can therefore go. One that wins some is kept if it would
// tie among the signatures that are kept above it. Deciding the more general ones first makes each
// decision final, since leaving a signature out only changes the calls below it.

part proofs/shortlist

import ./axis as axes { Axis }
import ./basis as bases { Basis }
import ./bits
import ./cells
import ./grid as grids { Grid }
import ./kinds { Hierarchy, Kind }
import ./lineage { Lineage, are_in_order }
import ./outline { Outline }
import ./search {
  applies, are_signatures, has_possible_tie, is_ambiguous, is_ascending, is_settled,
  needs_more_cells, wins,
}
import ./skeleton { Placement }
import ./ties { Search, TieFinder }
import ./walk as walks { Region, Stop, Walk, stops_of }

// Returns the indexes of the signatures to keep from `proposed`, which is the full list.
pub fn choose(
  lineage: Lineage,
  arity: Size,
  given: [List<Kind>],
  proposed: [List<Kind>],
  max_cells: Size,
  hierarchy: ProofOnly<Hierarchy>,
) -> List<Size> {
  require arity > 0
  proved require hierarchy.has_lineage(lineage)
  proved require are_signatures(hierarchy, arity, given + proposed)
    and is_settled(hierarchy, arity, given + proposed)
  claim are_indexes(result, proposed)
  claim not has_possible_tie(hierarchy, arity, given + picked(proposed, result))
  claim every left_out in 0..result.size {
    has_possible_tie(hierarchy, arity, given + picked(proposed, result).without(left_out))
  }

  signatures = given + proposed
  (outline, placement) = Outline.whole(lineage, arity, signatures, hierarchy)
  spec basis = outline.basis
  counted = Grid.new(outline.skeleton, arity, signatures.size, outline.nodes, max_cells) catch _ {
    panic("the table fits with the proposals")
  }

  ranked = counted.rank_methods() else panic("no proposal is repeated")
  has_won = find_winners(counted, ranked, lineage, placement, proof_only(basis))
  is_kept = keep_needed(counted, ranked, given.size, has_won)
  numbers = bits.marked(is_kept[given.size..])
  proof kept_ones_are_a_short_list(basis, counted, given, proposed, has_won, is_kept, numbers)
  numbers
}

// Returns whether each method wins a possible call.
fn find_winners(
  grid: Grid,
  ranked: [Size],
  lineage: Lineage,
  placement: Placement,
  basis: ProofOnly<Basis>,
) -> List<Bool> {
  spec region = Region { basis, grid, bounds: none }
  proved require basis.has_grid(grid)
    and grid.is_ranking(ranked)
    and search.are_distinct(basis.signatures)
  proved require basis.hierarchy.has_lineage(lineage) and identical(basis.placement, placement)
  claim result.size == ranked.size and region.has_winners(result, grid.cell_count)

  entries = cells.fill(grid, ranked).entries
  var has_won = List.filled(ranked.size, false)
  var walk = walk_all(grid, lineage, placement, basis)
  proof walks.calls_have_cells(region)
  while walk.cell is some(cell) {
    invariant region.has_winners(has_won, walk.end())

    spec call = walk.first_call()
    spec earlier = has_won
    proof walks.first_call_is_in_cell(walk)
    stored = cells.entry_at(entries.low, entries.high, cell)
    if cells.outcome_of(stored, ranked.size) is :method(method) {
      proof walks.winner_is_unique(basis, grid, cell, method)
      has_won[method] = true
    }

    walk.advance()
    proof walks.winner_is_marked(region, earlier, has_won, call, walk.end())
  }

  has_won
}

// Starts a walk through the cells that have a possible call.
fn walk_all(grid: Grid, lineage: Lineage, placement: Placement, basis: ProofOnly<Basis>) -> Walk {
  spec region = Region { basis, grid, bounds: none }
  proved require basis.has_grid(grid)
  proved require basis.hierarchy.has_lineage(lineage) and identical(basis.placement, placement)
  claim identical(result.region, region) and region.skips_nothing(0, result.end())

  concrete = lineage.concrete_kinds(none, proof_only(basis.hierarchy))
  var stops = List<List<Stop>>()
  for position, axis in grid.axes {
    invariant stops.size == position and every at, own in stops { region.are_stops(at, own) }

    stops.push(stops_on(axis, concrete, placement))
    prove region.are_stops(position, stops[position])
  }

  Walk.new(stops, grid.strides, proof_only(region))
}

fn stops_on(axis: Axis, kinds: [Kind], placement: Placement) -> List<Stop> {
  proved require are_in_order(kinds)
  claim walks.are_ascending(result)
  claim every stop in result {
    kinds.has(stop.kind) and axis.group_at(placement.node_at(stop.kind.index)) == stop.group
  }

  claim every kind in kinds {
    any stop in result {
      stop.group == axis.group_at(placement.node_at(kind.index)) and stop.kind.index <= kind.index
    }
  }

  stops_of(kinds, axis.groups.size, kind => axis.group_of_node[placement.node_of(kind)])
}

// Returns whether each method is kept, as the given ones always are.
fn keep_needed(grid: Grid, ranked: [Size], given_count: Size, has_won: [Bool]) -> List<Bool> {
  proved require grid.is_valid()
    and grid.is_ranking(ranked)
    and grid.axes.size > 0
    and has_won.size == ranked.size
  claim result.size == ranked.size
  claim every method in 0..result.size { is_decided(grid, given_count, has_won, result, method) }

  finder = TieFinder.new(grid, ranked)
  var is_kept = List.filled(ranked.size, false), kept_ranks = bits.empty(ranked.size)
  var scratch = Search.new()
  for rank, method in ranked {
    invariant every other, own in ranked {
      bits.holds(kept_ranks, other) == is_kept[own] and (other < rank or not is_kept[own])
    }

    // No later rank changes what was decided for an earlier one.
    invariant every done in 0..rank {
      is_decided(grid, given_count, has_won, is_kept, ranked[done])
    }

    spec earlier = is_kept
    if method < given_count
        or (has_won[method]
          and finder.ties_among(rank, kept_ranks, proof_only(is_kept), edit scratch)) {
      is_kept[method] = true
      bits.add(edit kept_ranks, rank)
    }

    proof decisions_are_final(grid, ranked, given_count, has_won, earlier, is_kept, rank)
  }

  is_kept
}

pub spec fn are_indexes(numbers: [Size], proposed: [List<Kind>]) -> Bool {
  is_ascending(numbers) and every number in numbers { number < proposed.size }
}

pub spec fn picked(proposed: [List<Kind>], numbers: [Size]) -> [List<Kind>] {
  require are_indexes(numbers, proposed)
  claim result.size == numbers.size
    and every at, number in numbers { result[at] == proposed[number] }

  numbers.map(number => proposed[number])
}
