// Picks out the proposals that the possible calls need.
//
// With the full list added, each possible call misses or has a winner. The signatures that accept
// the call are just those that accept its winner's signature. So whichever proposals are left out,
// the call ties exactly when that signature would, if it were a call.
//
// A proposal that wins no possible call can therefore go. One that wins some is kept if it would
// tie among the signatures that are kept above it. Deciding the more general ones first makes each
// decision final, since leaving a signature out only changes the calls below it.

import ./basis as bases { Basis }
import ./bits
import ./cells
import ./grid { Grid }
import ./kinds { Hierarchy, Kind }
import ./lineage { Lineage }
import ./skeleton { Placement }
import ./ties { Search, TieFinder }
import ./walk as walks { Choice, Region, Walk, choices_of }

// `signatures` has the methods that were given, and then the full list of proposals. Returns
// whether each one is kept, as the given ones always are.
pub fn choose(
  lineage: Lineage,
  arity: Size,
  signatures: [List<Kind>],
  given_count: Size,
  max_cells: Size,
  hierarchy: ProofOnly<Hierarchy>,
) -> List<Bool> {
  (whole, placement) = skeleton.whole(lineage)
  nodes = placement.nodes_of(signatures, arity)
  counted = Grid.new(whole, arity, signatures.size, nodes, max_cells) catch _ {
    panic("the table fits with the proposals")
  }

  ranked = counted.rank_methods() else panic("no proposal is repeated")
  spec basis = Basis { hierarchy, arity, signatures, skeleton: whole, placement, nodes }
  has_won = find_winners(counted, ranked, lineage, placement, proof_only(basis))
  keep_needed(counted, ranked, given_count, has_won)
}

// Returns whether each method wins a possible call.
fn find_winners(
  grid: Grid,
  ranked: [Size],
  lineage: Lineage,
  placement: Placement,
  basis: ProofOnly<Basis>,
) -> List<Bool> {
  spec region = Region { basis, grid, bounds: none }

  concrete = lineage.concrete_kinds(none, proof_only(basis.hierarchy))
  var choices = List<List<Choice>>()
  for axis in grid.axes {
    choices.push(
      choices_of(concrete, axis.groups.size, kind => axis.group_of_node[placement.node_of(kind)])
    )
  }

  entries = cells.fill(grid, ranked).entries
  var has_won = List.filled(ranked.size, false)
  var walk = Walk.new(choices, grid.strides, proof_only(region))
  while walk.cell is some(cell) {
    stored = cells.entry_at(entries.low, entries.high, cell)
    if stored < has_won.size { has_won[stored] = true }
    walk.advance()
  }

  has_won
}

fn keep_needed(grid: Grid, ranked: [Size], given_count: Size, has_won: [Bool]) -> List<Bool> {
  finder = TieFinder.new(grid, ranked)
  var is_kept = List.filled(ranked.size, false), kept_ranks = bits.empty(ranked.size)
  var search = Search.new()
  for rank, method in ranked {
    if method < given_count
        or (has_won[method] and finder.ties_among(rank, kept_ranks, edit search)) {
      is_kept[method] = true
      bits.add(edit kept_ranks, rank)
    }
  }

  is_kept
}
