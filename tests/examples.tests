// Small examples that fix the exact words of the refusals, and the order of groups and proposals.

import ../dispatch { Answer, Hierarchy, Kind, Table }

// Returns the message of the failure that the work has to end with.
fn refusal_of<T: Owned, E: Shown>(work: fn() -> T fails E) -> Text {
  _ = work() catch problem { return "{problem}" }
  panic("it wasn't refused")
}

// Returns each proposal's signature, by its kinds' names, and what it replaces.
fn described_proposals(kinds: Hierarchy, built: Table) -> List<(Text, Answer)> {
  built.proposals().map(proposal => (kinds.describe(proposal.signature), proposal.replaces))
}

test "each refusal says what's wrong" {
  var kinds = Hierarchy.new()
  shape = kinds.add("Shape")
  circle = kinds.add("Circle", [shape])
  expect refusal_of(() => kinds.add("Shape")) == "there is already a kind named Shape"
  expect refusal_of(() => Table.build(kinds, 1, [[shape], [circle], [shape]]))
    == "methods 0 and 2 have the same signature"
  expect refusal_of(() => Table.build(kinds, 0, [], max_cells: 0))
    == "the table needs one cell, but max_cells is 0"

  built = Table.build(kinds, 1, [[shape]])
  dot = kinds.add("Dot", [circle])
  expect refusal_of(() => built.lookup([dot]))
    == "the kind with index 2 isn't in the table's hierarchy"
}

test "names and parents are kept exactly as they were given" {
  var kinds = Hierarchy.new()
  names = ["Shape", "shape", "Shape ", ""]
  added = List.filled_by(4, at => kinds.add(names[at]))
  for at, name in names { expect kinds.find(name) == added[at] }
  expect kinds.find("SHAPE") is none
  expect kinds.describe([added[0], added[3], added[1]]) == "(Shape, , shape)"
  expect kinds.describe([]) == "()"

  var copied = copy kinds
  far = copied.add("Far")
  expect refusal_of(() => kinds.add("Near", [far]))
    == "the parent with index 4 isn't in this hierarchy"

  child = kinds.add("Child", [added[1], added[0], added[1]])
  expect kinds.parents(child) == [added[1], added[0], added[1]]
}

test "groups keep their numbers when kinds are added" {
  var kinds = Hierarchy.new()
  a = kinds.add("A")
  x = kinds.add("X")
  b = kinds.add("B")
  expect Table.build(kinds, 1, [[a], [b]], max_cells: 3).groups(0) == [[a], [x], [b]]

  ab = kinds.add("AB", [a, b])
  y = kinds.add("Y")
  xa = kinds.add("XA", [x, a])
  expect refusal_of(() => Table.build(kinds, 1, [[a], [b]], max_cells: 3))
    == "the table needs 4 cells, but max_cells is 3"
  expect Table.build(kinds, 1, [[a], [b]], max_cells: 4).groups(0) == [[a, xa], [x, y], [b], [ab]]
}

// Nine such kinds make their group crowded, and eight don't.
test "eight or nine kinds with the same two parents are proposed in order" {
  (count, size) = each((8, "11 x 2"), (9, "12 x 2"))
  var kinds = Hierarchy.new()
  a = kinds.add("A")
  b = kinds.add("B")
  t = List.filled_by(count, number => kinds.add("T{number}", [a, b]))
  _ = kinds.add("Z", [t[0], t[1]])
  built = Table.build(kinds, 2, [[a, a], [b, a]])
  expect built.cell_count() == 6 and built.ambiguity_count() == 1

  tie = Answer.ambiguous([0, 1])
  expect described_proposals(kinds, built)
    == List.filled_by(count, number => ("(T{number}, A)", tie)) + [("(Z, A)", tie)]

  tight = Table.build(kinds, 2, built.signatures, max_cells: 6)
  refusal =
    "with the proposed signatures, the table needs at least {size} cells, but max_cells is 6"
  expect refusal_of(() => tight.proposals()) == refusal
  expect refusal_of(() => tight.short_proposals()) == refusal
}

test "a kept table proposes for a thousand of its own kinds, and for no later one" {
  var kinds = Hierarchy.new()
  a = kinds.add("A")
  b = kinds.add("B")
  t = List.filled_by(1000, number => kinds.add("T{number}", [a, b], is_abstract: number % 2 == 0))
  kept = Table.build(kinds, 1, [[a], [b]])
  for number in 0..1000 { _ = kinds.add("Later{number}", [t[0], t[1]]) }

  all: List<List<Kind>> = t.map(kind => [kind])
  odd: List<List<Kind>> = List.filled_by(500, at => [t[2 * at + 1]])
  expect kept.proposals().map(proposal => proposal.signature) == all
  expect kept.short_proposals().map(proposal => proposal.signature) == odd
  expect refusal_of(() => kept.short_proposals(500))
    == "settling every tie takes more signatures than max_proposals, 500"
}

test "proposals come round by round, and in the order of their cells within a round" {
  var kinds = Hierarchy.new()
  a = kinds.add("A")
  b = kinds.add("B")
  p = kinds.add("P", [a, b])
  q = kinds.add("Q", [a, b])
  _ = kinds.add("R", [p, q])
  s = kinds.add("S")
  built = Table.build(kinds, 2, [[a, a], [b, a], [s, a], [s, b]])
  expect built.cell_count() == 16

  first = Answer.ambiguous([0, 1])
  second = Answer.ambiguous([2, 3])
  expect described_proposals(kinds, built) == [
    ("(P, A)", first),
    ("(Q, A)", first),
    ("(S, P)", second),
    ("(S, Q)", second),
    ("(R, A)", first),
    ("(S, R)", second),
  ]
}
