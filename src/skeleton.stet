// Reduces a hierarchy to the few kinds that matter to one table, which are called its nodes.
//
// The nodes are the kinds that the signatures declare, and the merges where unrelated nodes meet.
// Any other kind has the same nodes above it as one node does, so that node can stand for it. A
// proposal only ever declares nodes, so one skeleton serves for all the rounds of proposals too.

part proofs/skeleton

import ./bits
import ./forest { Forest, Merge }
import ./kinds { Hierarchy, Kind, kind_at }
import ./lineage { Lineage }
import ./rows { row_of }
import ./search { is_ascending }

// Nodes are numbered in the order of their kinds, so a node comes after its parents.
pub type Skeleton {
  // The index of each node's kind.
  pub readonly kinds: List<u32>,
  // The parents of all the nodes, and where each node's start.
  all_parents: List<u32>,
  parent_starts: List<u32>,
}
  claim @parent_starts.size == @kinds.size + 1
  claim every node in 0..@kinds.size {
    @parent_starts[node] <= @parent_starts[node + 1] <= @all_parents.size
      and every at in @parent_starts[node]..@parent_starts[node + 1] { @all_parents[at] < node }
  }

pub fn Skeleton.size(self) -> Size { @kinds.size }

pub fn Skeleton.byte_count(self) -> Size {
  4 * (@kinds.size + @all_parents.size + @parent_starts.size)
}

pub fn Skeleton.shrink_to_fit(edit self) {
  claim identical(self, old self)

  @kinds.shrink_to_fit()
  @all_parents.shrink_to_fit()
  @parent_starts.shrink_to_fit()
}

// Returns the nodes that stand for this one's parents, leaving out those with no node above them.
pub fn Skeleton.parents(self, node: Size) -> [u32] {
  @all_parents[@parent_starts[node]..@parent_starts[node + 1]]
}

// This is `parents` for claims, where it has to have an answer for any number.
pub spec fn Skeleton.parents_of(self, node: Int) -> [u32] {
  claim every parent in result { parent < node }

  if 0 <= node < @size() {
    @all_parents[@parent_starts[node]..@parent_starts[node + 1]]
  } else {
    []
  }
}

// Whether `node` is `ancestor`, or descends from it.
pub spec fn Skeleton.is_a(self, node: Int, ancestor: Int) -> Bool {
  decreases max(node, 0)
  claim if result { 0 <= ancestor <= node < @size() }

  0 <= node < @size()
    and (node == ancestor or any parent in @parents_of(node) { @is_a(parent, ancestor) })
}

// Says which node stands for each kind. Cutting the forest's trees above each declared kind leaves
// branches, and all the kinds in a branch have the same node.
pub data Placement { branch_of_kind: List<u32>, node_of_branch: List<u32> }

pub fn Placement.node_of(self, kind: Kind) -> u32 { @node_of_branch[@branch_of_kind[kind.index]] }

// This is `node_of` for claims, where it has to have an answer for any index.
pub spec fn Placement.node_at(self, index: Int) -> u32 {
  value_at(@branch_of_kind, @node_of_branch, index)
}

// Each kind has a node, and each node stands for its own kind. Only the one that stands for the
// kinds with no node above them isn't exact, and it's related to no other.
pub spec fn Placement.is_for(self, hierarchy: Hierarchy, skeleton: Skeleton) -> Bool {
  @branch_of_kind.size == hierarchy.size()
    and (every index in 0..hierarchy.size() { @node_at(index) < skeleton.size() })
    and every node, index in skeleton.kinds {
      index < hierarchy.size()
        and @node_at(index) == node
        and (@is_exact(hierarchy, skeleton, hierarchy.at(index)) or skeleton.is_alone(node))
    }
}

// The kind is a node, and the kinds below it are just those whose nodes are below that.
pub spec fn Placement.is_exact(self, hierarchy: Hierarchy, skeleton: Skeleton, kind: Kind) -> Bool {
  node = @node_at(kind.index)
  node < skeleton.size() and skeleton.kinds[node] == kind.index and every other: Kind {
    if hierarchy.has(other) {
      hierarchy.is_a(other, kind) == skeleton.is_a(@node_at(other.index), node)
    }
  }
}

pub spec fn Skeleton.is_alone(self, node: Int) -> Bool {
  0 <= node < @size() and @parents_of(node).is_empty() and every other in 0..@size() {
    every parent in @parents_of(other) { parent != node }
  }
}

// Returns the node of each kind in each signature, in one list.
pub fn Placement.nodes_of(self, signatures: [List<Kind>], arity: Size) -> List<u32> {
  proved require every signature in signatures { signature.size == arity }
  claim result.size == signatures.size * arity

  claim every method, signature in signatures {
    @has_nodes(signature, row_of(result, arity, method))
  }

  var nodes = List<u32>()
  nodes.reserve_exact(signatures.size * arity)
  for signature in signatures {
    spec earlier = nodes
    for at, kind in signature {
      invariant earlier.is_prefix_of(nodes) and @has_nodes(signature[..at], nodes[earlier.size..])

      nodes.push(@node_of(kind))
    }
  }

  nodes
}

pub spec fn Placement.has_nodes(self, call: [Kind], nodes: [u32]) -> Bool {
  nodes.size == call.size and every at in 0..call.size { nodes[at] == @node_at(call[at].index) }
}

pub fn reduce(hierarchy: Hierarchy, signatures: [List<Kind>]) -> (Skeleton, Placement) {
  proved require every signature in signatures {
    every kind in signature { hierarchy.has(kind) }
  }

  claim result.1.is_for(hierarchy, result.0)
  claim every signature in signatures {
    every kind in signature { result.1.is_exact(hierarchy, result.0, kind) }
  }

  forest = hierarchy.forest()
  (cuts, blank) = choose_cuts(hierarchy, signatures)
  var reducer = Reducer.new(hierarchy, cuts, blank)
  var blank_node: u32 = 0, merge: Size = 0
  for number, kind in cuts {
    // Every kind up to the last cut has its ordinal.
    invariant reducer.is_valid(hierarchy) and are_passed(forest.merges, merge, reducer.done)
    invariant reducer.done == if number == 0 { 0 } else { cuts[number - 1] + 1 }
    invariant if blank is some(root) and root < reducer.done {
      reducer.skeleton.kinds.get(blank_node) is some(own) and own == root
    }

    merge = reducer.pass_merges(hierarchy, merge, kind)
    ordinal = reducer.add_node(hierarchy, kind, forest.merges.size + 1 + number)
    if blank == Size(kind) { blank_node = ordinal - 1 }
  }

  _ = reducer.pass_merges(hierarchy, merge, hierarchy.size())
  spec finished = reducer
  var node_of_branch = take reducer.ordinal_of_branch
  for edit node in node_of_branch {
    node = if node == 0 { blank_node } else { node - 1 }
  }

  placement = Placement { branch_of_kind: take reducer.branch_of_kind, node_of_branch }
  proof placement_is_right(hierarchy, finished, placement, blank_node)
  (take reducer.skeleton, placement)
}

// Makes every kind a node. That's slower to group than a reduced skeleton, but needs no Hierarchy.
pub fn whole(lineage: Lineage, hierarchy: ProofOnly<Hierarchy>) -> (Skeleton, Placement) {
  proved require hierarchy.has_lineage(lineage)
  claim result.1.is_for(hierarchy, result.0)
  claim every kind: Kind {
    if hierarchy.has(kind) { result.1.is_exact(hierarchy, result.0, kind) }
  }

  var all_parents = List<u32>(), parent_starts: List<u32> = [0]
  for index in 0..lineage.size() {
    invariant parent_starts.size == index + 1 and parent_starts[index] == all_parents.size
    invariant every done in 0..index { has_parents_of(hierarchy, all_parents, parent_starts, done) }

    kind = kind_at(index)
    spec earlier = all_parents
    spec parents = hierarchy.parents(kind)
    for number in 0..lineage.parent_count(kind) {
      invariant earlier.is_prefix_of(all_parents) and all_parents.size == earlier.size + number
      invariant every done in 0..number { all_parents[earlier.size + done] == parents[done].index }

      all_parents.push(u32(lineage.parent(kind, number).index))
    }

    parent_starts.push(u32(all_parents.size))
  }

  indexes = List.filled_by(lineage.size(), index => u32(index))
  placement = Placement { branch_of_kind: indexes, node_of_branch: indexes }

  skeleton = Skeleton { kinds: indexes, all_parents, parent_starts }
  proof every_kind_is_exact(hierarchy, skeleton, placement)
  (skeleton, placement)
}

// Returns the declared kinds in ascending order. If some root isn't declared, one such root is
// among them, and is returned too. Its node stands for all the kinds that have none above them.
fn choose_cuts(hierarchy: Hierarchy, signatures: [List<Kind>]) -> (List<u32>, Size?) {
  proved require every signature in signatures {
    every kind in signature { hierarchy.has(kind) }
  }

  claim are_cuts(hierarchy, result.0, result.1)
  claim every signature in signatures {
    every kind in signature { is_cut(result.0, kind.index) and result.1 != kind.index }
  }

  var declared = bits.empty(hierarchy.size())
  for method, signature in signatures {
    for kind in signature {
      invariant every index: Size {
        if bits.holds(declared, index) { index < hierarchy.size() }
      }

      invariant every earlier in 0..method {
        every other in signatures[earlier] { bits.holds(declared, other.index) }
      }

      bits.add(edit declared, kind.index)
    }
  }

  roots = hierarchy.forest().roots
  blank = roots.first_where(root => not bits.has(declared, root)).map(root => Size(root))
  if blank is some(root) { bits.add(edit declared, root) }

  var cuts = List<u32>(), start: Size = 0
  cuts.reserve(signatures.size * 2 + 1)
  while bits.first_from(declared, start) is some(kind) {
    invariant is_ascending(cuts) and every cut in cuts { cut < start and bits.holds(declared, cut) }
    invariant every index in 0..start {
      if bits.holds(declared, index) { is_cut(cuts, index) }
    }

    cuts.push(u32(kind))
    start = kind + 1
  }

  (cuts, blank)
}

// While a skeleton is being made, a node is known by its ordinal, which is its number plus one.
// That leaves 0 to mean no node.
type Reducer {
  skeleton: Skeleton,
  branch_of_kind: List<u32>,
  ordinal_of_branch: List<u32>,
  // For each ordinal, a bit for each of the first 63 ordinals that is at or above it. Those are the
  // most general nodes. Not knowing about the others only makes more nodes than are needed.
  ancestors: List<u64>,
  cuts: ProofOnly<List<u32>>,
  blank: ProofOnly<Size?>,
  // The kinds before this one have their ordinals.
  done: ProofOnly<Size>,
}

const unknown_ancestor = u64(1) << 63

fn bit_of(ordinal: u32) -> u64 { u64(1) << min(Int(ordinal), 63) }

fn Reducer.new(hierarchy: Hierarchy, cuts: [u32], blank: Size?) -> Reducer {
  proved require are_cuts(hierarchy, cuts, blank)
  claim result.is_for(hierarchy, cuts, blank) and result.is_valid(hierarchy) and result.done == 0

  forest = hierarchy.forest()
  var skeleton = Skeleton { kinds: [], all_parents: [], parent_starts: [] }, ancestors = List<u64>()
  expected = cuts.size + 64
  skeleton.kinds.reserve(expected)
  skeleton.all_parents.reserve(expected * 2)
  skeleton.parent_starts.reserve(expected)
  skeleton.parent_starts.push(0)
  ancestors.reserve(expected)
  ancestors.push(bit_of(0))

  Reducer {
    skeleton,
    branch_of_kind: find_branches(hierarchy, cuts, blank),
    ordinal_of_branch: List.filled(forest.merges.size + 1 + cuts.size, u32(0)),
    ancestors,
    cuts: proof_only(cuts),
    blank: proof_only(blank),
    done: proof_only(0),
  }
}

// Returns each kind's branch. A tree's top branch has the tree's number, and the cuts' come after.
fn find_branches(hierarchy: Hierarchy, cuts: [u32], blank: Size?) -> List<u32> {
  proved require are_cuts(hierarchy, cuts, blank)
  claim are_branches(hierarchy, cuts, blank, result)

  forest = hierarchy.forest()
  var branch_of_kind = copy forest.trees
  for number, kind in cuts {
    spec next = if number < cuts.size { Int(cuts[number]) } else { hierarchy.size() }

    invariant branch_of_kind.size == hierarchy.size()
    invariant every index in 0..next { has_branch(hierarchy, cuts, blank, branch_of_kind, index) }
    invariant every index in next..hierarchy.size() { branch_of_kind[index] == forest.trees[index] }

    if blank != Size(kind) { branch_of_kind[kind] = u32(forest.merges.size + 1 + number) }
    end = if cuts.get(number + 1) is some(later) { Size(later) } else { branch_of_kind.size }
    inherit(edit branch_of_kind, forest.sources, kind + 1, end)
    prove every index in 0..kind { has_branch(hierarchy, cuts, blank, branch_of_kind, index) }
    prove has_branch(hierarchy, cuts, blank, branch_of_kind, kind)
    prove every index in kind + 1..end { not is_cut(cuts, index) }
    prove every index in 0..end { has_branch(hierarchy, cuts, blank, branch_of_kind, index) }
  }

  branch_of_kind
}

// Gives each kind in a range the value that its source has.
fn inherit(edit values: [u32], sources: [u32], start: Size, end: Size) {
  require end <= values.size and end <= sources.size
  proved require every kind, source in sources { source <= kind }
  claim every kind in 0..values.size {
    if start <= kind < end and sources[kind] != kind {
      values[kind] == values[sources[kind]]
    } else {
      values[kind] == (old values)[kind]
    }
  }

  for kind in start..end { values[kind] = values[sources[kind]] }
}

// Gives ordinals to the trees of the merges from number `first` on, until it comes to the kind
// `end`. Returns the number of the first merge after that kind.
fn Reducer.pass_merges(edit self, hierarchy: Hierarchy, first: Size, end: Size) -> Size {
  proved require @is_for(hierarchy, @cuts, @blank) and @is_valid(hierarchy)
  proved require @done <= end <= hierarchy.size()
  proved require are_passed(hierarchy.forest().merges, first, @done)
  proved require every cut in @cuts { cut < @done or cut >= end }
  claim @follows(old self) and @is_valid(hierarchy) and @done == end
  claim are_passed(hierarchy.forest().merges, result, end + 1)

  merges = hierarchy.forest().merges
  var number = first
  loop {
    invariant old @done <= @done <= end and are_passed(merges, number, @done)

    spec earlier = self
    spec from = number
    number = place_merges(merges, number, end, @branch_of_kind, @ancestors, edit @ordinal_of_branch)
    @done = proof_only(if number < merges.size { min(Size(merges[number].kind), end) } else { end })
    proof merges_are_placed(hierarchy, earlier, self, from, number)

    merge = merges.get(number) else return number
    if merge.kind >= end { return number + Int(merge.kind == end) }
    number += 1
    if merge.has_more_parents and @lowest_ordinal(hierarchy, merge.kind) is some(ordinal) {
      spec unplaced = self
      @ordinal_of_branch[number] = ordinal
      @done = proof_only(merge.kind + 1)
      proof placed_kinds_stay(hierarchy, unplaced, self)
      prove @is_placed(hierarchy, merge.kind)
    } else {
      _ = @add_node(hierarchy, merge.kind, number)
    }
  }
}

// Returns the ordinal of a parent that's known to be at or below all of a kind's others. This does
// for any number of parents what place_merges does for three.
fn Reducer.lowest_ordinal(self, hierarchy: Hierarchy, kind: u32) -> u32? {
  proved require @has_ancestors() and kind < hierarchy.size()
  claim if result is some(lowest) { @is_lowest_of(hierarchy.links()[kind], lowest) }

  parents = hierarchy.parents(hierarchy.at(kind))
  var lowest: u32 = 0
  for parent in parents { lowest = max(lowest, @ordinal_of(parent)) }
  for parent in parents {
    if bit_unless(@ordinal_of(parent), lowest) & ~@ancestors[lowest] != 0 { return none }
  }

  lowest
}

fn Reducer.ordinal_of(self, kind: Kind) -> u32 { @ordinal_of_branch[@branch_of_kind[kind.index]] }

// Gives each merge the ordinal of a parent that's known to be at or below all its others. Returns
// the number of the first merge that has no such parent, or isn't before the kind `end`.
fn place_merges(
  merges: [Merge],
  first: Size,
  end: Size,
  branch_of_kind: [u32],
  ancestors: [u64],
  edit ordinal_of_branch: [u32],
) -> Size {
  require merges.size < ordinal_of_branch.size
  proved require first <= merges.size and have_earlier_branches(merges, branch_of_kind)
  claim first <= result <= merges.size
  claim every number in first..result {
    merges[number].kind < end
      and has_lowest_ordinal(
        merges[number],
        number + 1,
        branch_of_kind,
        ancestors,
        ordinal_of_branch,
      )
  }

  claim every branch in 0..ordinal_of_branch.size {
    first < branch <= result or ordinal_of_branch[branch] == (old ordinal_of_branch)[branch]
  }

  for number in first..merges.size {
    merge = merges[number]
    if merge.kind >= end or merge.has_more_parents { return number }

    a = ordinal_of_branch[branch_of_kind[merge.parents[0]]]
    b = ordinal_of_branch[branch_of_kind[merge.parents[1]]]
    c = ordinal_of_branch[branch_of_kind[merge.parents[2]]]
    lowest = max(a, max(b, c))

    // Which parents differ can't be predicted, so this has no branches.
    others = bit_unless(a, lowest) | bit_unless(b, lowest) | bit_unless(c, lowest)
    if others & ~ancestors[lowest] != 0 { return number }
    prove is_known_above(a, lowest, ancestors[lowest])
      and is_known_above(b, lowest, ancestors[lowest])
      and is_known_above(c, lowest, ancestors[lowest]) by bits
    ordinal_of_branch[number + 1] = lowest
  }

  merges.size
}

fn bit_unless(ordinal: u32, left_out: u32) -> u64 {
  u64(ordinal != left_out) << min(Int(ordinal), 63)
}

// Makes a kind a node, and gives the branch that starts there its ordinal. Returns that ordinal.
fn Reducer.add_node(edit self, hierarchy: Hierarchy, kind: u32, branch: Size) -> u32 {
  proved require @is_for(hierarchy, @cuts, @blank) and @is_valid(hierarchy)
  proved require @done == kind and kind < hierarchy.size()
  proved require branch > 0 and top_of(hierarchy, @cuts, branch) == kind
  proved require @branch_of_kind[kind] == if @blank == Size(kind) { 0 } else { branch }
  claim @follows(old self) and @is_valid(hierarchy) and @done == kind + 1
  claim result == @skeleton.size() and @skeleton.kinds == old @skeleton.kinds + [kind]

  ordinal = u32(@ancestors.size)
  var ancestors = bit_of(0) | bit_of(ordinal)
  parents = hierarchy.parents(hierarchy.at(kind))
  spec start = @skeleton.all_parents.size
  for at, parent in parents {
    invariant (old @skeleton.all_parents).is_prefix_of(@skeleton.all_parents)
    invariant (old self).are_nodes_of(parents[..at], @skeleton.all_parents[start..])
    invariant every bit in 1..63 {
      if has_bit(ancestors, bit) {
        bit == ordinal or any i in 0..at {
          (old self).is_below((old self).ordinal(parents[i].index), bit)
        }
      }
    }

    above = @ordinal_of(parent)
    ancestors |= @ancestors[above]
    if above != 0 { @skeleton.all_parents.push(above - 1) }
  }

  @ancestors.push(ancestors & ~unknown_ancestor)
  @skeleton.kinds.push(kind)
  @skeleton.parent_starts.push(u32(@skeleton.all_parents.size))
  @ordinal_of_branch[branch] = ordinal
  @done = proof_only(kind + 1)
  prove @skeleton.parents_of(ordinal - 1) == @skeleton.all_parents[start..]

  proof placed_kinds_stay(hierarchy, old self, self)
  prove @is_placed(hierarchy, kind)
  prove @has_node(hierarchy, ordinal - 1)
  ordinal
}
