// Calls on kinds that were added after the table was built.

import random
import ../dispatch { Hierarchy, Kind, Table }
import ./model { World, kinds_at, numbers, random_world, tangled_world }

data Shapes { kinds: Hierarchy, shape: Kind, circle: Kind, square: Kind, dot: Kind, overlap: Table }

// Dot is below Circle, and is newer than the table.
fn shapes() -> Shapes {
  var kinds = Hierarchy.new()
  shape = kinds.add("Shape")
  circle = kinds.add("Circle", [shape])
  square = kinds.add("Square", [shape])
  overlap = Table.build(kinds, 2, [[shape, shape], [circle, shape], [shape, circle]], max_cells: 4)
  dot = kinds.add("Dot", [circle])
  Shapes { kinds, shape, circle, square, dot, overlap }
}

test "a newer kind gets what its parent does, and the table still doesn't have it" {
  Shapes { kinds, circle, square, dot, overlap, .. } = shapes()
  expect overlap.lookup_in(kinds, [dot, square]) == :method(1)
  expect overlap.lookup_in(kinds, [square, dot]) == :method(2)
  expect overlap.lookup_in(kinds, [dot, dot]) == :ambiguous([1, 2])
  expect overlap.lookup_in(kinds, [circle, square]) == :method(1)
  expect overlap.lookup([circle, square]) == :method(1)

  expect overlap.cell_count() == 4 and not overlap.has(dot)
  expect overlap.lookup([dot, square]) fails :unknown_kind(dot)
}

test "a newer kind may be abstract, or below another" {
  Shapes { kinds: earlier, shape, dot, overlap, .. } = shapes()
  var kinds = earlier
  speck = kinds.add("Speck", [dot])
  polygon = kinds.add("Polygon", [shape], is_abstract: true)
  triangle = kinds.add("Triangle", [polygon])

  expect overlap.lookup_in(kinds, [speck, triangle]) == :method(1)
  expect overlap.lookup_in(kinds, [polygon, speck]) == :method(2)
  expect overlap.lookup_in(kinds, [triangle, polygon]) == :method(0)
}

test "an unrelated kind misses, and only a call that isn't in the hierarchy is refused" {
  Shapes { kinds: earlier, circle, dot, overlap, .. } = shapes()
  var kinds = earlier
  sound = kinds.add("Sound")
  beep = kinds.add("Beep", [sound])
  expect overlap.lookup_in(kinds, [beep, circle]) == :missing
  expect overlap.lookup_in(kinds, [dot, sound]) == :missing
  expect overlap.lookup_in(kinds, [dot]) fails :wrong_arity(2)

  var copied = copy kinds
  blip = copied.add("Blip", [beep])
  expect overlap.lookup_in(copied, [blip, circle]) == :missing
  expect overlap.lookup_in(kinds, [blip, circle]) fails :unknown_kind(blip)

  // As with `lookup`, the number is checked first, and the first unknown kind is named.
  bloop = copied.add("Bloop")
  expect overlap.lookup_in(kinds, [blip]) fails :wrong_arity(2)
  expect overlap.lookup_in(kinds, [sound, blip]) fails :unknown_kind(blip)
  expect overlap.lookup_in(kinds, [bloop, blip]) fails :unknown_kind(bloop)
}

test "copies that have gone their own ways each get their own answers" {
  Shapes { kinds, shape, circle, square, overlap, .. } = shapes()
  var first = copy kinds, second = copy kinds
  round = first.add("X", [circle])
  cornered = second.add("X", [square])

  expect overlap.lookup_in(first, [round, shape]) == :method(1)
  expect overlap.lookup_in(second, [cornered, shape]) == :method(0)
  expect overlap.lookup_in(first, [round, shape]) == :method(1)
}

test "a kind with several parents may get what none of them does" {
  var kinds = Hierarchy.new()
  root = kinds.add("Any")
  left = kinds.add("Left", [root])
  right = kinds.add("Right", [root])
  built = Table.build(kinds, 1, [[root], [left], [right]])
  plain = kinds.add("Plain")
  both = kinds.add("Both", [right, left])
  one = kinds.add("One", [root, plain, right, right])

  expect not built.has_ambiguities()
  expect built.lookup_in(kinds, [both]) == :ambiguous([1, 2])
  expect built.lookup_in(kinds, [one]) == :method(2)
}

// Builds a table over a world's first kinds, with the methods that only declare those. Returns the
// whole world with just those methods too.
fn build_early(whole: World, kind_count: Size) -> (Table, World) {
  signatures = whole.signatures.filter(signature => signature.all(kind => kind < kind_count))
  world = World { ..whole, signatures }
  (World { ..world, parents: whole.parents[..kind_count] }.build(), world)
}

fn expect_direct_search(whole: World, kind_count: Size) {
  (built, world) = build_early(whole, kind_count)
  kinds = world.hierarchy()
  for indexes in world.calls() {
    call = kinds_at(kinds, indexes)
    answer = built.lookup_in(kinds, call)
    expect answer == world.search(indexes)
    if call.all(kind => built.has(kind)) { expect answer == built.lookup(call) }
  }
}

test "every call on old and newer kinds equals a direct search" (seed: u64) {
  expect_direct_search(random_world(seed, 20, 1, 12), Int(seed % 21))
  expect_direct_search(random_world(seed, 9, 2, 12).with_abstract_kinds(seed), Int(seed % 10))
  expect_direct_search(tangled_world(seed, 8, 2, 8), Int(seed % 9))
  expect_direct_search(random_world(seed, 5, 3, 10), Int(seed % 6))
  expect_direct_search(World { parents: [[]], arity: 0, signatures: [[]] }, Int(seed % 2))
}

test "calls on kinds with many parents equal a direct search, however many cells they reach" (
  seed: u64,
) {
  (arity, kind_count) = each((2, 14), (3, 8), (7, 3))
  var rng = random.new(seed), world = random_world(seed, kind_count, arity, 30)
  for _ in 0..3 {
    world.parents.push(numbers(world.parents.size).filter(_ => rng.below(4) > 0))
  }

  (built, _) = build_early(world, kind_count)
  kinds = world.hierarchy()
  for _ in 0..4 {
    call = List.filled_by(arity, _ => Size(kind_count - 1 + rng.below(4)))
    expect built.lookup_in(kinds, kinds_at(kinds, call)) == world.search(call)
  }
}

test "answers are right when the methods that apply fill a word of bits, or spill out of one" {
  // The first 150 kinds have few ancestors, and the newer one is below any number of them.
  var rng = random.new(u64(each(0..3)))
  count = each(63, 64, 65, 128, 129, 150)
  parents: List<List<Size>> = List.filled_by(150, kind => {
    if kind == 0 or rng.below(3) > 0 { [] } else { [Size(rng.below(kind))] }
  })

  var signatures: List<List<Size>> = numbers(150).map(kind => [kind])
  rng.shuffle(edit signatures)
  expect_direct_search(World { parents: parents + [numbers(count)], arity: 1, signatures }, 150)
}

test "another hierarchy may get a wrong answer or a refusal, but never a panic" (seed: u64) {
  built = random_world(seed, 6, 2, 8).build()
  other = tangled_world(~seed, 9, 2, 0)
  kinds = World { ..other, parents: other.parents[..Int(seed % 10)] }.hierarchy()
  all = other.hierarchy()
  for call in other.calls() {
    answer = built.lookup_in(kinds, kinds_at(all, call)) catch :unknown_kind(_) { continue }
    if answer is :method(number) { expect number < built.signatures.size }
  }
}
