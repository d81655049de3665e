// Decides what a table with an ambiguous cell keeps for its ties, reports and proposals.

import ./basis { Basis }
import ./cells { Entries }
import ./grid { Grid }
import ./outline { Outline }
import ./skeleton { Skeleton }
import ./ties { TieFinder }

pub data KeptTies {
  // The number of ambiguous cells.
  count: Size,
  // This is only kept if it's small.
  outline: Outline?,
  // The index of the first kind in each group, at each position.
  first_kinds: List<List<u32>>,
  // This is only kept if some tie is unlisted.
  finder: Box<TieFinder>?,
}

pub inline fn KeptTies.new(
  grid: Grid,
  entries: Entries,
  take finder: TieFinder?,
  take skeleton: Skeleton,
  take nodes: List<u32>,
  kind_count: Size,
  basis: ProofOnly<Basis>,
) -> KeptTies {
  proved require basis.has_grid(grid)
    and identical(basis.skeleton, skeleton)
    and basis.nodes == nodes
  proved require cells.marks_ties(grid, entries.low, entries.high)
  proved require if finder is some(own) { identical(own.grid, grid) }
  claim result.is_for(basis, grid) and (result.finder is none) == (finder is none)

  first_kinds = grid.axes.map(axis => {
    axis.groups.map(group => skeleton.kinds[axis.tops[group.first_top].node])
  })

  boxed = if take finder is some(own) { Box.of(own) } else { none }
  count = cells.count_ties(grid, entries)
  var outline: Outline? = none
  if skeleton.byte_count() <= max_skeleton_bytes(kind_count, nodes.size) {
    skeleton.shrink_to_fit()
    outline = Outline { skeleton: Frozen.of(skeleton), nodes, basis }
  }

  KeptTies { count, outline, first_kinds, finder: boxed }
}

// A skeleton can be as large as the hierarchy, and tables don't share theirs. So one is only kept
// if it takes little beside the labels and the signatures.
fn max_skeleton_bytes(kind_count: Size, signature_kind_count: Size) -> Int {
  1024 + 2 * kind_count + 16 * signature_kind_count
}

// They're kept exactly when some cell is ambiguous.
pub spec fn are_kept(ties: Box<KeptTies>?, basis: Basis, grid: Grid) -> Bool {
  is_tied = any cell in 0..grid.cell_count { grid.is_ambiguous(cell) }
  if ties is some(kept) { is_tied and kept.is_for(basis, grid) } else { not is_tied }
}

pub spec fn keeps_finder(ties: Box<KeptTies>?) -> Bool {
  ties is some(kept) and kept.finder is not none
}

pub spec fn KeptTies.is_for(self, basis: Basis, grid: Grid) -> Bool {
  @count == grid.ties_before(grid.cell_count)
    and (if @outline is some(own) {
      own.is_for(basis.hierarchy, basis.arity, basis.signatures)
    } else {
      true
    })
    and are_first_kinds(basis.skeleton, grid, @first_kinds)
    and if @finder is some(own) { identical(own.grid, grid) } else { true }
}

pub spec fn are_first_kinds(skeleton: Skeleton, grid: Grid, first_kinds: [List<u32>]) -> Bool {
  first_kinds.size == grid.axes.size and every at, axis in grid.axes {
    first_kinds[at].size == axis.groups.size and every group, index in first_kinds[at] {
      skeleton.kinds.get(axis.first_node(group)) == index
    }
  }
}
