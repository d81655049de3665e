import ../tests/model { kinds_at, random_world, tangled_world }
import ./skeleton

test "each cell counts the methods that apply to its calls" (seed: u64) {
  world =
    each(random_world(seed, 20, 1, 9), random_world(seed, 5, 3, 12), tangled_world(seed, 9, 2, 8))

  hierarchy = world.hierarchy()
  signatures = world.signatures.map(signature => kinds_at(hierarchy, signature))
  (reduced, placement) = skeleton.reduce(hierarchy, signatures)
  nodes = placement.nodes_of(signatures, world.arity)
  grid = Grid.new(reduced, world.arity, signatures.size, nodes, 1000)
  for call in world.calls() {
    var cell = 0
    for position, kind in kinds_at(hierarchy, call) {
      cell += grid.axes[position].group_of_node[placement.node_of(kind)] * grid.strides[position]
    }

    expect grid.counts[cell] == world.signatures.count(signature => world.fits(call, signature))
    expect grid.method_cells.find(cell) == world.signatures.find(call)
      or not world.signatures.has(call)
  }
}
