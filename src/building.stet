// The steps of a build: reduce the hierarchy, group it and count the methods in each cell, fill the
// cells, and pack what the table keeps.

import ./answers { TooLarge }
import ./basis as bases { Basis }
import ./cells
import ./core { Core }
import ./grid { Grid }
import ./kept_ties { KeptTies }
import ./kinds { Hierarchy, Kind }
import ./search { are_distinct, is_call, needs_more_cells }
import ./skeleton

pub type Refusal = repeated | too_large(TooLarge)

pub fn build_core(
  hierarchy: Hierarchy,
  arity: Size,
  signatures: [List<Kind>],
  max_cells: Size,
) -> Core fails Refusal {
  proved require every signature in signatures { is_call(hierarchy, arity, signature) }

  claim if succeeds {
    identical(result.basis.hierarchy, hierarchy)
      and result.basis.arity == arity
      and result.basis.signatures == signatures
      and result.max_cells() == max_cells
  }

  claim if fails :repeated { not are_distinct(signatures) }
  claim if fails :too_large(_) { needs_more_cells(hierarchy, arity, signatures, max_cells) }

  (reduced, placement) = skeleton.reduce(hierarchy, signatures)
  nodes = placement.nodes_of(signatures, arity)
  spec basis = Basis { hierarchy, arity, signatures, skeleton: reduced, placement, nodes }
  counted = Grid.new(reduced, arity, signatures.size, nodes, max_cells) catch size {
    proof bases.too_many_cells_are_needed(basis, max_cells)
    fail :too_large(size)
  }

  proof bases.only_repeats_share_cells(basis, counted)
  method_of_rank = counted.rank_methods() else fail :repeated
  var filled = cells.fill(counted, method_of_rank)
  var ties: Box<KeptTies>? = none
  if filled.has_ties {
    ties = Box.of(
      KeptTies.new(
        counted,
        filled.entries,
        take filled.finder,
        take reduced,
        take nodes,
        hierarchy.size(),
        proof_only(basis),
      )
    )
  }

  Core.new(counted, placement, take filled.entries, ties, max_cells, proof_only(basis))
}
