import ../tests/model { World, kinds_at, numbers, random_world, tangled_world }
import ./skeleton

// Returns the group of each kind at the first position.
fn groups_in(world: World) -> List<u32> {
  hierarchy = world.hierarchy()
  signatures = world.signatures.map(signature => kinds_at(hierarchy, signature))
  (reduced, placement) = skeleton.reduce(hierarchy, signatures)
  var declared = bits.empty(reduced.size())
  for signature in signatures { bits.add(edit declared, placement.node_of(signature[0])) }
  axis = Axis.new(reduced, declared)
  numbers(hierarchy.size()).map(kind => axis.group_of_node[placement.node_of(hierarchy.at(kind))])
}

test "kinds that aren't related share a group if the same methods accept them" {
  parents: List<List<Size>> = [[], [], [0, 1], [], [1, 0], [0], []]
  expect groups_in(World { parents, arity: 1, signatures: [[0], [1]] }) == [0, 1, 2, 3, 2, 0, 3]
  expect groups_in(World { parents, arity: 1, signatures: [] }) == [0, 0, 0, 0, 0, 0, 0]
}

test "groups have the kinds that the same methods accept, and are in order" (seed: u64, size: u8) {
  world = each(random_world(seed, 12, 3, size), tangled_world(seed, 12, 2, size % 8))
  accepting = numbers(12).map(kind => world.accepting(0, kind))
  in_order = Set.of(accepting)
  expect groups_in(world) == accepting.map(methods => u32(in_order.position(methods) else 12))
}
