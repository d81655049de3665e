import /tests/model { kinds_at, numbers, random_world }

test "kinds that aren't related share a group if the same methods accept them" {
  var hierarchy = Hierarchy.new()
  swimmer = hierarchy.add("Swimmer")
  flier = hierarchy.add("Flier")
  _ = hierarchy.add("Duck", [swimmer, flier])
  _ = hierarchy.add("Rock")
  _ = hierarchy.add("Puffin", [flier, swimmer])
  _ = hierarchy.add("Cod", [swimmer])
  _ = hierarchy.add("Tree")

  expect Axis.new(hierarchy, [swimmer, flier]).group_of == [0, 1, 2, 3, 2, 0, 3]
  expect Axis.new(hierarchy, []).group_of == [0, 0, 0, 0, 0, 0, 0]
}

test "two kinds share a group exactly when the same methods accept them" (seed: u64, size: u8) {
  world = random_world(seed, 12, 3, size)
  hierarchy = world.hierarchy()
  axis = Axis.new(hierarchy, kinds_at(hierarchy, world.signatures.map(signature => signature[0])))
  accepting = numbers(12).map(kind => world.accepting(0, kind))

  expect axis.groups.size == Set.of(accepting).size
  for a in 0..12 {
    methods = axis.accepting(hierarchy.at(a))
    expect numbers(world.signatures.size).filter(method => methods.has(method)) == accepting[a]
    for b in 0..a {
      expect (axis.group_of[a] == axis.group_of[b]) == (accepting[a] == accepting[b])
    }
  }
}
