// Reduces a hierarchy to the few kinds that matter to one table, which are called its nodes.
//
// The nodes are the kinds that the signatures declare, and the merges where unrelated nodes meet.
// Any other kind has the same nodes above it as one node does, so that node can stand for it. A
// proposal only ever declares nodes, so one skeleton serves for all the rounds of proposals too.

import ./bits
import ./forest { Forest, Merge }
import ./kinds { Hierarchy, Kind }

// Nodes are numbered in the order of their kinds, so a node comes after its parents.
pub type Skeleton {
  // The index of each node's kind.
  pub readonly kinds: List<u32>,
  // The parents of all the nodes, and where each node's start.
  all_parents: List<u32>,
  parent_starts: List<u32>,
}

pub fn Skeleton.size(self) -> Size { @kinds.size }

pub fn Skeleton.shrink_to_fit(edit self) {
  @kinds.shrink_to_fit()
  @all_parents.shrink_to_fit()
  @parent_starts.shrink_to_fit()
}

// Returns the nodes that stand for this one's parents, leaving out those with no node above them.
pub fn Skeleton.parents(self, node: Size) -> [u32] {
  @all_parents[@parent_starts[node]..@parent_starts[node + 1]]
}

// Says which node stands for each kind. Cutting the forest's trees above each declared kind leaves
// branches, and all the kinds in a branch have the same node.
pub data Placement { branch_of_kind: List<u32>, node_of_branch: List<u32> }

pub fn Placement.node_of(self, kind: Kind) -> u32 { @node_of_branch[@branch_of_kind[kind.index]] }

// Returns the node of each kind in each signature, in one list.
pub fn Placement.nodes_of(self, signatures: [List<Kind>], arity: Size) -> List<u32> {
  var nodes = List<u32>()
  nodes.reserve_exact(signatures.size * arity)
  for signature in signatures {
    for kind in signature { nodes.push(@node_of(kind)) }
  }

  nodes
}

pub fn reduce(hierarchy: Hierarchy, signatures: [List<Kind>]) -> (Skeleton, Placement) {
  forest = hierarchy.forest()
  var declared = bits.empty(hierarchy.size())
  for signature in signatures {
    for kind in signature { bits.add(edit declared, kind.index) }
  }

  // One root also becomes a node, to stand for all the kinds that have none above them.
  blank = forest.roots.first_where(root => not bits.has(declared, root)).map(root => Size(root))
  if blank is some(root) { bits.add(edit declared, root) }

  var cuts = List<u32>()
  cuts.reserve(signatures.size * 2 + 1)
  bits.for_each(declared, kind => cuts.push(u32(kind)))

  var reducer = Reducer.new(forest, cuts, blank)
  var blank_node: u32 = 0, merge: Size = 0
  for number, kind in cuts {
    merge = reducer.pass_merges(hierarchy, merge, kind)
    label = reducer.add_node(hierarchy, kind)
    reducer.label_of_branch[forest.merges.size + 1 + number] = label
    if blank == Size(kind) { blank_node = label - 1 }
  }

  _ = reducer.pass_merges(hierarchy, merge, hierarchy.size())
  var node_of_branch = take reducer.label_of_branch
  for edit node in node_of_branch {
    node = if node == 0 { blank_node } else { node - 1 }
  }

  (take reducer.skeleton, Placement { branch_of_kind: take reducer.branch_of_kind, node_of_branch })
}

// While a skeleton is being made, a node's label is its number plus one, and 0 means no node.
type Reducer {
  skeleton: Skeleton,
  branch_of_kind: List<u32>,
  label_of_branch: List<u32>,
  // For each label, a bit for each of the first 63 labels that is at or above it. Those are the
  // most general nodes. Not knowing about the others only makes a few more nodes than are needed.
  ancestors: List<u64>,
}

const unknown_ancestor = u64(1) << 63

fn bit_of(label: u32) -> u64 { u64(1) << min(Int(label), 63) }

fn Reducer.new(forest: Forest, cuts: [u32], blank: Size?) -> Reducer {
  var branch_of_kind = copy forest.trees
  for number, kind in cuts {
    if blank != Size(kind) { branch_of_kind[kind] = u32(forest.merges.size + 1 + number) }
    end = if cuts.get(number + 1) is some(next) { Size(next) } else { branch_of_kind.size }
    inherit(edit branch_of_kind, forest.sources, kind + 1, end)
  }

  var skeleton = Skeleton { kinds: [], all_parents: [], parent_starts: [] }, ancestors = List<u64>()
  expected = cuts.size + 64
  skeleton.kinds.reserve(expected)
  skeleton.all_parents.reserve(expected * 2)
  skeleton.parent_starts.reserve(expected)
  skeleton.parent_starts.push(0)
  ancestors.reserve(expected)
  ancestors.push(bit_of(0))

  label_of_branch = List.filled(forest.merges.size + 1 + cuts.size, u32(0))
  Reducer { skeleton, branch_of_kind, label_of_branch, ancestors }
}

// Gives each kind in a range the value that its source has.
fn inherit(edit values: [u32], sources: [u32], start: Size, end: Size) {
  require end <= values.size and end <= sources.size

  for kind in start..end { values[kind] = values[sources[kind]] }
}

// Labels the trees of the merges from number `first` on, until it comes to the kind `end`. Returns
// the number of the first merge after that kind.
fn Reducer.pass_merges(edit self, hierarchy: Hierarchy, first: Size, end: Size) -> Size {
  merges = hierarchy.forest().merges
  var number = first
  loop {
    number = label_merges(merges, number, end, @branch_of_kind, @ancestors, edit @label_of_branch)
    merge = merges.get(number) else return number
    if merge.kind >= end { return number + Int(merge.kind == end) }
    number += 1
    @label_of_branch[number] = @add_node(hierarchy, merge.kind)
  }
}

// Gives each merge the label of a parent that's known to be at or below all its others. Returns the
// number of the first merge that has no such parent, or isn't before the kind `end`.
fn label_merges(
  merges: [Merge],
  first: Size,
  end: Size,
  branch_of_kind: [u32],
  ancestors: [u64],
  edit label_of_branch: [u32],
) -> Size {
  require merges.size < label_of_branch.size

  for number in first..merges.size {
    merge = merges[number]
    if merge.kind >= end or merge.has_more_parents { return number }

    a = label_of_branch[branch_of_kind[merge.parents[0]]]
    b = label_of_branch[branch_of_kind[merge.parents[1]]]
    c = label_of_branch[branch_of_kind[merge.parents[2]]]
    lowest = max(a, max(b, c))

    // Which parents differ can't be predicted, so this has no branches.
    others = bit_unless(a, lowest) | bit_unless(b, lowest) | bit_unless(c, lowest)
    if others & ~ancestors[lowest] != 0 { return number }
    label_of_branch[number + 1] = lowest
  }

  merges.size
}

fn bit_unless(label: u32, left_out: u32) -> u64 { u64(label != left_out) << min(Int(label), 63) }

fn Reducer.label_of(self, kind: Size) -> u32 { @label_of_branch[@branch_of_kind[kind]] }

// Makes a kind a node, and returns its label.
fn Reducer.add_node(edit self, hierarchy: Hierarchy, kind: u32) -> u32 {
  label = u32(@ancestors.size)
  var ancestors = bit_of(0) | bit_of(label)
  for parent in hierarchy.parents(hierarchy.at(kind)) {
    above = @label_of(parent.index)
    ancestors |= @ancestors[above]
    if above != 0 { @skeleton.all_parents.push(above - 1) }
  }

  @ancestors.push(ancestors & ~unknown_ancestor)
  @skeleton.kinds.push(kind)
  @skeleton.parent_starts.push(u32(@skeleton.all_parents.size))
  label
}
