// A skeleton and the signatures' nodes in it, which is what proposals are worked out from.

import ./basis { Basis }
import ./kinds { Hierarchy, Kind }
import ./lineage { Lineage }
import ./search { is_call }
import ./skeleton { Placement, Skeleton }

pub data Outline {
  skeleton: Frozen<Skeleton>,
  // The nodes of the methods' signatures, one signature after another.
  nodes: List<u32>,
  basis: ProofOnly<Basis>,
}

// Makes an outline in which every kind is a node. A table can do that for any signatures, though it
// doesn't keep the hierarchy.
pub fn Outline.whole(
  lineage: Lineage,
  arity: Size,
  signatures: [List<Kind>],
  hierarchy: ProofOnly<Hierarchy>,
) -> (Outline, Placement) {
  proved require hierarchy.has_lineage(lineage)
  proved require every signature in signatures { is_call(hierarchy, arity, signature) }
  claim result.0.is_for(hierarchy, arity, signatures)
    and identical(result.0.basis.placement, result.1)

  (whole, placement) = skeleton.whole(lineage, hierarchy)
  nodes = placement.nodes_of(signatures, arity)
  spec basis = Basis { hierarchy, arity, signatures, skeleton: whole, placement, nodes }
  (Outline { skeleton: Frozen.of(whole), nodes, basis: proof_only(basis) }, placement)
}

// The outline has these kinds and signatures, whichever of the kinds are nodes.
pub spec fn Outline.is_for(
  self,
  hierarchy: Hierarchy,
  arity: Int,
  signatures: [List<Kind>],
) -> Bool {
  @basis.is_valid()
    and identical(@basis.skeleton, @skeleton.value)
    and @basis.nodes == @nodes
    and identical(@basis.hierarchy, hierarchy)
    and @basis.arity == arity
    and @basis.signatures == signatures
}
