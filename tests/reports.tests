import ../dispatch { Ambiguity, Hierarchy, Table }
import ./model { World, kinds_at, numbers, random_world }

test "one ambiguous cell stands for all the calls in its groups" {
  var kinds = Hierarchy.new()
  shape = kinds.add("Shape")
  round = kinds.add("Round", [shape])
  square = kinds.add("Square", [shape])
  circle = kinds.add("Circle", [round])
  collide = Table.build(kinds, 2, [[round, shape], [shape, circle]])

  expect collide.groups(0) == [[shape, square], [round, circle]]
  expect collide.groups(1) == [[shape, round, square], [circle]]
  expect collide.ambiguities()
    == [Ambiguity { groups: [1, 1], example: [round, circle], tied: [0, 1] }]
}

test "each kind is listed once, with those that the same methods accept" (seed: u64) {
  world = random_world(seed, 12, 2, Int(seed % 9))
  hierarchy = world.hierarchy()
  built = world.build()
  for position in 0..2 {
    groups = built.groups(position)
    expect groups.sum(group => group.size) == 12 and groups.all(group => not group.is_empty())
    for kind in 0..12 {
      accepting = world.accepting(position, kind)
      alike = numbers(12).filter(other => world.accepting(position, other) == accepting)
      group = built.group_of(position, hierarchy.at(kind))
      expect groups[group] == kinds_at(hierarchy, alike)
    }
  }
}

test "every ambiguous cell is reported once, and no other is" (seed: u64) {
  world = random_world(seed, 6, 1 + Int(seed % 3), Int(seed % 10))
  hierarchy = world.hierarchy()
  built = world.build()

  // Calls come in ascending order, so a cell is first met by its groups' first kinds.
  var expected = List<Ambiguity>()
  for call in world.calls() {
    :ambiguous(tied) = world.search(call) else continue
    example = kinds_at(hierarchy, call)
    groups = numbers(world.arity).map(position => built.group_of(position, example[position]))
    if expected.all(earlier => earlier.groups != groups) {
      expected.push(Ambiguity { groups, example, tied })
    }
  }

  expected.sort_by(ambiguity => ambiguity.groups)
  expect built.ambiguities() == expected
  for limit in 0..=expected.size + 1 {
    expect built.ambiguities(limit) == expected.first_items(limit)
  }

  expect built.ambiguity_count() == expected.size
  expect built.has_ambiguities() == not expected.is_empty()
}

test "a limit leaves out the later reports, and may be more than there are" {
  var kinds = Hierarchy.new()
  shape = kinds.add("Shape")
  circle = kinds.add("Circle", [shape])
  _ = kinds.add("Square", [shape])
  overlap = Table.build(kinds, 2, [[shape, shape], [circle, shape], [shape, circle]])
  reports = [Ambiguity { groups: [1, 1], example: [circle, circle], tied: [1, 2] }]

  expect overlap.ambiguity_count() == 1 and overlap.ambiguities(0).is_empty()
  expect overlap.ambiguities(each(1, 5)) == reports and overlap.ambiguities() == reports
}

test "a table with no tie has no reports, whatever the limit" {
  built = each(
    World { parents: [[], [0], [0]], arity: 2, signatures: [[0, 0], [1, 0], [0, 1], [1, 1]] },
    World { parents: [], arity: 2, signatures: [] },
    World { parents: [], arity: 0, signatures: [] },
    World { parents: [[]], arity: 0, signatures: [[]] },
  ).build()

  expect built.ambiguity_count() == 0 and built.ambiguities().is_empty()
  expect built.ambiguities(each(0, 1, 5)).is_empty()
}
