import ../tests/model { World, kinds_at, numbers, random_world }

fn reduce_world(world: World) -> (Skeleton, Placement) {
  hierarchy = world.hierarchy()
  reduce(hierarchy, world.signatures.map(signature => kinds_at(hierarchy, signature)))
}

test "a merge is only a node if unrelated nodes meet there" {
  // 4 is below 1 and 2, which are unrelated. 5 is below 4, and below 1 again.
  parents: List<List<Size>> = [[], [0], [0], [1], [3, 2], [1, 4], [], [6, 2]]
  (skeleton, placement) = reduce_world(World { parents, arity: 1, signatures: [[1], [2]] })
  expect skeleton.kinds == [0, 1, 2, 4]
  expect skeleton.parents(3) == [1, 2]
  expect placement.branch_of_kind.map(branch => placement.node_of_branch[branch])
    == [0, 1, 2, 1, 3, 3, 0, 2]
}

test "a merge with many parents is only a node if unrelated nodes meet there" {
  // 5 has only 1 above it. 6 is where 1 and 2 meet, and 7 is below that.
  parents: List<List<Size>> = [[], [0], [0], [0], [1], [0, 3, 1, 4], [0, 3, 4, 2], [1, 2, 5, 6]]
  (skeleton, placement) = reduce_world(World { parents, arity: 1, signatures: [[1], [2]] })
  expect skeleton.kinds == [0, 1, 2, 6]
  expect placement.branch_of_kind.map(branch => placement.node_of_branch[branch])
    == [0, 1, 2, 0, 1, 1, 3, 3]
}

test "a kind has the same nodes above it as the node that stands for it" (seed: u64) {
  // The larger world has more nodes than a word has bits.
  world = each(random_world(seed, 14, 2, Int(seed % 5)), random_world(seed, 110, 1, 70))
  hierarchy = world.hierarchy()
  (skeleton, placement) = reduce_world(world)
  expect skeleton.kinds.is_sorted()

  // The node that stands for the kinds with no node above them doesn't count.
  declared = Set.of(world.signatures.flatten())
  counts = skeleton.kinds.map(kind => declared.has(kind) or not world.parents[kind].is_empty())

  var above_nodes = List<Set<Size>>()
  for node in 0..skeleton.size() {
    var above = Set<Size>()
    if counts[node] { above.put(skeleton.kinds[node]) }
    for parent in skeleton.parents(node) { above.add_all(above_nodes[parent]) }
    above_nodes.push(above)
  }

  var above_kinds = List<Set<Size>>()
  for kind in numbers(hierarchy.size()) {
    var above = Set<Size>()
    node = skeleton.kinds.find(u32(kind))
    if node is some(found) and counts[found] { above.put(kind) }
    for parent in world.parents[kind] { above.add_all(above_kinds[parent]) }
    expect node is not none or not declared.has(kind)
    expect above == above_nodes[placement.node_of(hierarchy.at(kind))]
    above_kinds.push(above)
  }
}
