// Why a kind's node can stand for it. Nothing here is compiled.
//
// The reducer only keeps facts that relate a kind to its parents. One induction at the end turns
// those into facts about all of its ancestors.

part of skeleton

spec fn value_at(branch_of_kind: [u32], value_of_branch: [u32], index: Int) -> u32 {
  if 0 <= index < branch_of_kind.size and branch_of_kind[index] < value_of_branch.size {
    value_of_branch[branch_of_kind[index]]
  } else {
    0
  }
}

spec fn is_cut(cuts: [u32], index: Int) -> Bool {
  any cut in cuts { cut == index }
}

spec fn are_cuts(hierarchy: Hierarchy, cuts: [u32], blank: Size?) -> Bool {
  is_ascending(cuts) and (every cut in cuts { cut < hierarchy.size() }) and match blank {
    some(root) =>
      root < hierarchy.size() and is_cut(cuts, root) and hierarchy.links()[root].is_empty()
    none => every index, parents in hierarchy.links() { parents.size > 0 or is_cut(cuts, index) }
  }
}

// The kind that a branch starts at. Branch 0 has the roots, so it counts as starting at kind 0.
spec fn top_of(hierarchy: Hierarchy, cuts: [u32], branch: Int) -> Int {
  merges = hierarchy.forest().merges
  if 0 < branch <= merges.size { return merges[branch - 1].kind }
  if merges.size < branch <= merges.size + cuts.size { cuts[branch - merges.size - 1] } else { 0 }
}

spec fn has_branch(
  hierarchy: Hierarchy,
  cuts: [u32],
  blank: Size?,
  branches: [u32],
  index: Int,
) -> Bool {
  require 0 <= index < branches.size and branches.size == hierarchy.size()

  forest = hierarchy.forest()
  branch = branches[index]
  parents = hierarchy.links()[index]
  branch <= forest.merges.size + cuts.size
    and top_of(hierarchy, cuts, branch) <= index
    and if is_cut(cuts, index) and not (blank is some(root) and root == index) {
      branch > forest.merges.size and top_of(hierarchy, cuts, branch) == index
    } else if parents.size == 1 {
      branch == branches[parents[0].index]
    } else {
      branch == forest.trees[index]
    }
}

spec fn are_branches(hierarchy: Hierarchy, cuts: [u32], blank: Size?, branches: [u32]) -> Bool {
  branches.size == hierarchy.size()
    and every index in 0..branches.size { has_branch(hierarchy, cuts, blank, branches, index) }
}

// Whether the first `count` merges are just those that come before the kind `end`.
spec fn are_passed(merges: [Merge], count: Int, end: Int) -> Bool {
  0 <= count <= merges.size
    and every number, merge in merges { (number < count) == (merge.kind < end) }
}

spec fn have_earlier_branches(merges: [Merge], branches: [u32]) -> Bool {
  every number, merge in merges {
    every at in 0..3 {
      merge.parents[at] < branches.size and not number < branches[merge.parents[at]] <= merges.size
    }
  }
}

spec fn is_known_above(ordinal: u32, lowest: u32, ancestors: u64) -> Bool {
  ordinal == lowest or has_bit(ancestors, min(Int(ordinal), 63))
}

spec fn has_lowest_ordinal(
  merge: Merge,
  branch: Int,
  branches: [u32],
  ancestors: [u64],
  ordinals: [u32],
) -> Bool {
  require 0 <= branch < ordinals.size

  lowest = ordinals[branch]
  a = value_at(branches, ordinals, merge.parents[0])
  b = value_at(branches, ordinals, merge.parents[1])
  c = value_at(branches, ordinals, merge.parents[2])
  not merge.has_more_parents
    and (lowest == a or lowest == b or lowest == c)
    and lowest < ancestors.size
    and is_known_above(a, lowest, ancestors[lowest])
    and is_known_above(b, lowest, ancestors[lowest])
    and is_known_above(c, lowest, ancestors[lowest])
}

spec fn Reducer.ordinal(self, index: Int) -> u32 {
  value_at(@branch_of_kind, @ordinal_of_branch, index)
}

// Whether every node at or above the second ordinal is at or above the first.
spec fn Reducer.is_below(self, low: Int, high: Int) -> Bool {
  high == 0 or low == high or @skeleton.is_a(low - 1, high - 1)
}

spec fn Reducer.is_node(self, index: Int) -> Bool {
  0 < @ordinal(index) <= @skeleton.size() and @skeleton.kinds[@ordinal(index) - 1] == index
}

spec fn Reducer.is_blank(self, index: Int) -> Bool { @blank is some(root) and root == index }

// Whether these are just the nodes that stand for these kinds.
spec fn Reducer.are_nodes_of(self, kinds: [Kind], nodes: [u32]) -> Bool {
  (every node in nodes {
    any kind in kinds { @ordinal(kind.index) == node + 1 }
  })
    and every kind in kinds {
      @ordinal(kind.index) == 0 or any node in nodes { @ordinal(kind.index) == node + 1 }
    }
}

// Whether this is the ordinal of a parent that's at or below all the others.
spec fn Reducer.is_lowest_of(self, parents: [Kind], lowest: u32) -> Bool {
  (lowest == 0 or any parent in parents { @ordinal(parent.index) == lowest })
    and every parent in parents { @is_below(lowest, @ordinal(parent.index)) }
}

// The kind is a node, or else it has the ordinal of its lowest parent.
spec fn Reducer.is_placed(self, hierarchy: Hierarchy, index: Int) -> Bool {
  require 0 <= index < hierarchy.size()

  parents = hierarchy.links()[index]
  @is_node(index)
    or ((not is_cut(@cuts, index) or @is_blank(index)) and @is_lowest_of(parents, @ordinal(index)))
}

spec fn Reducer.has_node(self, hierarchy: Hierarchy, node: Int) -> Bool {
  require 0 <= node < @skeleton.size()

  index = @skeleton.kinds[node]
  index < hierarchy.size()
    and @ordinal(index) == (if @is_blank(index) { 0 } else { node + 1 })
    and @are_nodes_of(hierarchy.links()[index], @skeleton.parents_of(node))
}

spec fn Reducer.is_for(self, hierarchy: Hierarchy, cuts: [u32], blank: Size?) -> Bool {
  @cuts == cuts
    and @blank == blank
    and are_cuts(hierarchy, cuts, blank)
    and are_branches(hierarchy, cuts, blank, @branch_of_kind)
    and @ordinal_of_branch.size == hierarchy.forest().merges.size + 1 + cuts.size
}

// Whether this is `earlier`, perhaps with more ordinals and nodes.
spec fn Reducer.follows(self, earlier: Reducer) -> Bool {
  @cuts == earlier.cuts
    and @blank == earlier.blank
    and @branch_of_kind == earlier.branch_of_kind
    and @ordinal_of_branch.size == earlier.ordinal_of_branch.size
    and earlier.skeleton.kinds.is_prefix_of(@skeleton.kinds)
}

spec fn Reducer.has_ancestors(self) -> Bool {
  @ancestors.size == @skeleton.size() + 1 and every ordinal, ancestors in @ancestors {
    every bit in 0..64 {
      if has_bit(ancestors, bit) { bit < 63 and @is_below(ordinal, bit) }
    }
  }
}

spec fn Reducer.has_placed(self, hierarchy: Hierarchy, end: Int, node_count: Int) -> Bool {
  end <= hierarchy.size()
    and node_count <= @skeleton.size()
    and (every index in 0..end { @is_placed(hierarchy, index) })
    and every node in 0..node_count { @skeleton.kinds[node] < end and @has_node(hierarchy, node) }
}

spec fn Reducer.is_valid(self, hierarchy: Hierarchy) -> Bool {
  @ordinal_of_branch.size > 0
    and @ordinal_of_branch[0] == 0
    and (every ordinal in @ordinal_of_branch { ordinal <= @skeleton.size() })
    and @skeleton.parent_starts[@skeleton.size()] == @skeleton.all_parents.size
    and is_ascending(@skeleton.kinds)
    and @has_ancestors()
    and @has_placed(hierarchy, @done, @skeleton.size())
}

spec fn Skeleton.extends(self, earlier: Skeleton) -> Bool {
  earlier.size() <= @size()
    and every node in 0..earlier.size() { @parents_of(node) == earlier.parents_of(node) }
}

proof fn ancestors_never_change(earlier: Skeleton, later: Skeleton, node: Int, ancestor: Int) {
  require later.extends(earlier) and 0 <= node < earlier.size()
  decreases node
  claim later.is_a(node, ancestor) == earlier.is_a(node, ancestor)

  prove every parent in earlier.parents_of(node) {
    later.is_a(parent, ancestor) == earlier.is_a(parent, ancestor)
  } by {
    ancestors_never_change(earlier, later, parent, ancestor)
  }
}

pub proof fn is_a_is_transitive(skeleton: Skeleton, node: Int, middle: Int, top: Int) {
  decreases max(node, 0)
  claim if skeleton.is_a(node, middle) and skeleton.is_a(middle, top) { skeleton.is_a(node, top) }

  if skeleton.is_a(node, middle) and skeleton.is_a(middle, top) and node != middle {
    prove every parent in skeleton.parents_of(node) {
      if skeleton.is_a(parent, middle) { skeleton.is_a(parent, top) }
    } by {
      is_a_is_transitive(skeleton, parent, middle, top)
    }
  }
}

proof fn placed_kinds_stay(hierarchy: Hierarchy, earlier: Reducer, later: Reducer) {
  require earlier.has_placed(hierarchy, earlier.done, earlier.skeleton.size())
  require later.follows(earlier) and later.skeleton.extends(earlier.skeleton)
  require every index in 0..earlier.done { later.ordinal(index) == earlier.ordinal(index) }
  claim later.has_placed(hierarchy, earlier.done, earlier.skeleton.size())
  claim every low: u32 {
    every high: u32 {
      if earlier.is_below(low, high) { later.is_below(low, high) }
    }
  }

  prove every low: u32 {
    every high: u32 {
      if earlier.is_below(low, high) { later.is_below(low, high) }
    }
  } by {
    if 0 < low <= earlier.skeleton.size() {
      ancestors_never_change(earlier.skeleton, later.skeleton, low - 1, high - 1)
    }
  }
}

proof fn merges_are_placed(
  hierarchy: Hierarchy,
  earlier: Reducer,
  later: Reducer,
  first: Int,
  count: Int,
) {
  spec merges = hierarchy.forest().merges

  require earlier.is_for(hierarchy, earlier.cuts, earlier.blank) and earlier.is_valid(hierarchy)
  require later.follows(earlier) and identical(later.skeleton, earlier.skeleton)
  require later.ancestors == earlier.ancestors and earlier.done <= later.done <= hierarchy.size()
  require are_passed(merges, first, earlier.done) and are_passed(merges, count, later.done)
  require every cut in earlier.cuts { cut < earlier.done or cut >= later.done }
  require every number in first..count {
    has_lowest_ordinal(
      merges[number],
      number + 1,
      later.branch_of_kind,
      later.ancestors,
      later.ordinal_of_branch,
    )
  }

  require every branch, ordinal in later.ordinal_of_branch {
    first < branch <= count or ordinal == earlier.ordinal_of_branch[branch]
  }

  claim later.is_valid(hierarchy)

  placed_kinds_stay(hierarchy, earlier, later)
  prove every index in earlier.done..later.done { later.is_placed(hierarchy, index) } by {
    parents = hierarchy.links()[index]
    if parents.size >= 2 {
      number = hierarchy.forest().trees[index] - 1
      prove first <= number < count and merges[number].has_parents(parents)
    }
  }
}

// An ordinal is never the blank node's, and without a blank node, every kind has one.
proof fn ordinal_is_real(hierarchy: Hierarchy, reducer: Reducer, index: Int) {
  require reducer.has_placed(hierarchy, hierarchy.size(), reducer.skeleton.size())
  require are_cuts(hierarchy, reducer.cuts, reducer.blank) and 0 <= index < hierarchy.size()
  decreases index
  claim if reducer.ordinal(index) == 0 {
    reducer.blank is not none
  } else {
    reducer.ordinal(index) <= reducer.skeleton.size()
      and not reducer.is_blank(reducer.skeleton.kinds[reducer.ordinal(index) - 1])
  }

  prove every parent in hierarchy.links()[index] {
    if reducer.ordinal(parent.index) == 0 {
      reducer.blank is not none
    } else {
      reducer.ordinal(parent.index) <= reducer.skeleton.size()
        and not reducer.is_blank(reducer.skeleton.kinds[reducer.ordinal(parent.index) - 1])
    }
  } by {
    ordinal_is_real(hierarchy, reducer, parent.index)
  }
}

proof fn ordinal_has_ancestors(hierarchy: Hierarchy, reducer: Reducer, kind: Kind, ancestor: Kind) {
  spec top = reducer.ordinal(ancestor.index) - 1

  require reducer.has_placed(hierarchy, hierarchy.size(), reducer.skeleton.size())
  require hierarchy.has(kind) and reducer.is_node(ancestor.index)
  decreases kind.index

  claim hierarchy.is_a(kind, ancestor)
    == reducer.skeleton.is_a(reducer.ordinal(kind.index) - 1, top)

  prove every parent in hierarchy.parents(kind) {
    hierarchy.is_a(parent, ancestor)
      == reducer.skeleton.is_a(reducer.ordinal(parent.index) - 1, top)
  } by {
    ordinal_has_ancestors(hierarchy, reducer, parent, ancestor)
  }

  node = reducer.ordinal(kind.index) - 1
  if reducer.is_node(kind.index) {} else {
    prove every parent in hierarchy.parents(kind) {
      if hierarchy.is_a(parent, ancestor) { reducer.skeleton.is_a(node, top) }
    } by {
      is_a_is_transitive(reducer.skeleton, node, reducer.ordinal(parent.index) - 1, top)
    }
  }
}

proof fn placement_is_right(
  hierarchy: Hierarchy,
  reducer: Reducer,
  placement: Placement,
  blank_node: Int,
) {
  spec skeleton = reducer.skeleton

  require reducer.has_placed(hierarchy, hierarchy.size(), skeleton.size())
  require are_cuts(hierarchy, reducer.cuts, reducer.blank) and is_ascending(skeleton.kinds)
  require if reducer.blank is some(root) {
    0 <= blank_node < skeleton.size() and skeleton.kinds[blank_node] == root
  }

  require placement.branch_of_kind.size == hierarchy.size()
  require every index in 0..hierarchy.size() {
    placement.node_at(index)
      == if reducer.ordinal(index) == 0 { blank_node } else { reducer.ordinal(index) - 1 }
  }

  claim placement.is_for(hierarchy, skeleton)
  claim every kind: Kind {
    if is_cut(reducer.cuts, kind.index) and not reducer.is_blank(kind.index) {
      placement.is_exact(hierarchy, skeleton, kind)
    }
  }

  prove every index in 0..hierarchy.size() {
    placement.node_at(index) < skeleton.size()
      and reducer.is_blank(skeleton.kinds[placement.node_at(index)])
        == (reducer.ordinal(index) == 0)
  } by {
    ordinal_is_real(hierarchy, reducer, index)
  }

  if reducer.blank is not none {
    prove reducer.has_node(hierarchy, blank_node)
    prove skeleton.parents_of(blank_node).is_empty()

    prove every other in 0..skeleton.size() {
      every parent in skeleton.parents_of(other) { parent != blank_node }
    }
  }

  prove every kind: Kind {
    if hierarchy.has(kind) and reducer.is_node(kind.index) {
      placement.is_exact(hierarchy, skeleton, kind)
    }
  } by {
    prove every other: Kind {
      if hierarchy.has(other) {
        hierarchy.is_a(other, kind)
          == skeleton.is_a(placement.node_at(other.index), placement.node_at(kind.index))
      }
    } by {
      ordinal_has_ancestors(hierarchy, reducer, other, kind)
    }
  }
}

// A node has just the parents of the kind with the same index.
spec fn has_parents_of(hierarchy: Hierarchy, all_parents: [u32], starts: [u32], node: Int) -> Bool {
  0 <= node < hierarchy.size()
    and node + 1 < starts.size
    and starts[node] + hierarchy.links()[node].size == starts[node + 1] <= all_parents.size
    and every at, parent in hierarchy.links()[node] {
      all_parents[starts[node] + at] == parent.index
    }
}

spec fn Skeleton.is_whole(self, hierarchy: Hierarchy) -> Bool {
  @size() == hierarchy.size() and every node, index in @kinds {
    index == node and has_parents_of(hierarchy, @all_parents, @parent_starts, node)
  }
}

proof fn whole_skeleton_has_same_ancestors(
  hierarchy: Hierarchy,
  skeleton: Skeleton,
  kind: Kind,
  ancestor: Kind,
) {
  require skeleton.is_whole(hierarchy) and hierarchy.has(kind)
  decreases kind.index
  claim skeleton.is_a(kind.index, ancestor.index) == hierarchy.is_a(kind, ancestor)

  parents = hierarchy.parents(kind)
  nodes = skeleton.parents_of(kind.index)
  prove every at in 0..parents.size {
    skeleton.is_a(nodes[at], ancestor.index) == hierarchy.is_a(parents[at], ancestor)
  } by {
    whole_skeleton_has_same_ancestors(hierarchy, skeleton, parents[at], ancestor)
  }
}

proof fn every_kind_is_exact(hierarchy: Hierarchy, skeleton: Skeleton, placement: Placement) {
  require skeleton.is_whole(hierarchy)
  require placement.branch_of_kind == skeleton.kinds and placement.node_of_branch == skeleton.kinds
  claim placement.is_for(hierarchy, skeleton)
  claim every kind: Kind {
    if hierarchy.has(kind) { placement.is_exact(hierarchy, skeleton, kind) }
  }

  prove every kind: Kind {
    if hierarchy.has(kind) { placement.is_exact(hierarchy, skeleton, kind) }
  } by {
    prove every other: Kind {
      if hierarchy.has(other) {
        hierarchy.is_a(other, kind) == skeleton.is_a(other.index, kind.index)
      }
    } by {
      whole_skeleton_has_same_ancestors(hierarchy, skeleton, other, kind)
    }
  }
}
