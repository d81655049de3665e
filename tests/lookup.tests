import ../dispatch { Hierarchy, Table }
import ./model { World, kinds_at, random_world }

fn expect_direct_search(world: World) {
  hierarchy = world.hierarchy()
  built = world.build()
  for call in world.calls() {
    expect built.lookup(kinds_at(hierarchy, call)) == world.search(call)
  }
}

test "a lookup finds the most specific method, a tie or a miss" {
  var kinds = Hierarchy.new()
  shape = kinds.add("Shape")
  circle = kinds.add("Circle", [shape])
  square = kinds.add("Square", [shape])
  sound = kinds.add("Sound")
  collide = Table.build(kinds, 2, [[circle, shape], [shape, shape], [shape, circle]])

  expect collide.lookup([square, square]) == :method(1)
  expect collide.lookup([circle, square]) == :method(0)
  expect collide.lookup([square, circle]) == :method(2)
  expect collide.lookup([circle, circle]) == :ambiguous([0, 2])
  expect collide.lookup([circle, sound]) == :missing
}

test "a nearer parent doesn't break a tie, and a parent's own ancestor doesn't make one" {
  // 3 has the parents 2 and 1, and 4 has 2 and 0. 2 is below 0.
  world = World { parents: [[], [], [0], [2, 1], [0, 2]], arity: 1, signatures: [[0], [1]] }
  hierarchy = world.hierarchy()
  built = world.build()
  expect built.lookup([hierarchy.at(3)]) == :ambiguous([0, 1])
  expect built.lookup([hierarchy.at(4)]) == :method(0)
}

test "every lookup equals a direct search" (seed: u64) {
  expect_direct_search(random_world(seed, 20, 1, Int(seed % 12)))
  expect_direct_search(random_world(seed, 9, 2, Int(seed % 13)))
  expect_direct_search(random_world(seed, 4, 4, Int(seed % 11)))
}

test "lookups are right when the methods fill a word of bits, or spill out of one" {
  var world = random_world(u64(each(0..3)), 8, 3, 1000)
  count = each(63, 64, 65, 128, 129)
  expect world.signatures.size >= count
  world.signatures.truncate(count)
  expect_direct_search(world)
}

test "there may be no kinds, no methods or no arguments" {
  expect World { parents: [], arity: 2, signatures: [] }.build().cell_count() == 0
  expect_direct_search(World { parents: [[], [0]], arity: 2, signatures: [] })
  expect_direct_search(World { parents: [], arity: 0, signatures: [] })
  expect_direct_search(World { parents: [[]], arity: 0, signatures: [[]] })
}

test "adding kinds never changes the answers for existing ones" (seed: u64) {
  world = random_world(seed, 7, 2, 8)
  before = world.build()
  var kinds = world.hierarchy()
  for number in 0..3 {
    picks = seed >> (number * 10)
    parents = List.filled_by(kinds.size(), index => kinds.at(index))
    _ = kinds.add("New{number}", parents.filter(parent => (picks >> parent.index) & 1 == 1))
    after = Table.build(kinds, 2, before.signatures)
    for call in world.calls() {
      expect after.lookup(kinds_at(kinds, call)) == before.lookup(kinds_at(kinds, call))
    }
  }
}

test "a call that the table doesn't cover is refused, and isn't taken for a miss" {
  var kinds = Hierarchy.new()
  shape = kinds.add("Shape")
  built = Table.build(kinds, 2, [[shape, shape]])
  circle = kinds.add("Circle", [shape])

  expect built.lookup([shape]) fails :wrong_arity(2)
  expect built.lookup([shape, shape, shape]) fails :wrong_arity(2)
  expect built.lookup([shape, circle]) fails :unknown_kind(circle)
}

test "a lookup names the first kind that the table doesn't have" {
  arity = each(1..7)
  first = each(0..arity)
  var kinds = Hierarchy.new()
  shape = kinds.add("Shape")
  built = Table.build(kinds, arity, [List.filled(arity, shape)])
  call = List.filled_by(arity, at => if at < first { shape } else { kinds.add("New{at}") })
  unknown = call[first]
  expect built.lookup(call) fails :unknown_kind(unknown)
  expect built.proposal_for(call) fails :unknown_kind(unknown)
}
