import ../dispatch { BuildError, Hierarchy, Table, TooLarge }
import ./model { numbers, random_world }

test "a signature has to be new, and have the right number of known kinds" {
  var kinds = Hierarchy.new()
  shape = kinds.add("Shape")
  earlier = copy kinds
  circle = kinds.add("Circle", [shape])

  expect Table.build(kinds, 1, [[shape], []]) fails :bad_signature(1, :wrong_arity(1))
  expect Table.build(earlier, 1, [[circle]]) fails :bad_signature(0, :unknown_kind(circle))
  expect Table.build(kinds, 1, [[shape], [circle], [shape]]) fails :same_signature(0, 2)
}

test "a table is refused exactly when it has more cells than the limit" (seed: u64) {
  world = random_world(seed, 10, 3, Int(seed % 9))
  group_counts = numbers(3).map(position => {
    Set.of(numbers(10).map(kind => world.accepting(position, kind))).size
  })

  needed = group_counts[0] * group_counts[1] * group_counts[2]
  hierarchy = world.hierarchy()
  built = world.build()
  expect Table.build(hierarchy, 3, built.signatures, needed).cell_count() == needed
  expect Table.build(hierarchy, 3, built.signatures, needed - 1) fails :too_large(TooLarge {
    group_counts,
    max_cells: needed - 1,
  })
}

test "a size that would overflow is refused like any other" {
  var kinds = Hierarchy.new()
  chosen = kinds.add("Chosen")
  _ = kinds.add("Other")
  arity = each(21, 56, 57, 63, 64, 200)
  expect Table.build(kinds, arity, [List.filled(arity, chosen)]) fails :too_large(_)
}

test "a repeat is refused before any cells are allocated for a vast table" {
  var kinds = Hierarchy.new()
  chosen = List.filled(45, kinds.add("Chosen"))
  _ = kinds.add("Other")
  expect Table.build(kinds, 45, [chosen, chosen], 1 << 50) fails :same_signature(0, 1)
}

test "an error says what to change" {
  too_large = BuildError.too_large(TooLarge { group_counts: [3, 40], max_cells: 100 })
  expect "{too_large}" == "the table needs 3 x 40 cells, but max_cells is 100"

  bad = BuildError.bad_signature(4, :wrong_arity(2))
  expect "{bad}" == "in the signature of method 4, the number of kinds has to be 2"
}
