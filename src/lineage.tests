import random

fn parents_in(lineage: Lineage) -> List<List<Kind>> {
  List.filled_by(lineage.size(), index => {
    kind = kind_at(index)
    List.filled_by(lineage.parent_count(kind), number => lineage.parent(kind, number))
  })
}

test "each copy keeps its own parents, wherever the blocks end" (seed: u64) {
  var rng = random.new(seed), lineage = Lineage.new(), parents = List<List<Kind>>()
  var copies = List<(Lineage, List<List<Kind>>)>()
  for index in 0..2 * block_size + 2 {
    // A few kinds have more parents than fit in a block.
    count = if rng.below(100) == 0 { rng.below(3 * block_size) } else { rng.below(4) }
    added = List.filled_by(count, _ => kind_at(rng.below(index + 1)))
    if rng.below(40) == 0 or (index + 2) % block_size <= 2 {
      copies.push((lineage, parents))
      var branch = copy lineage
      branch.add([kind_at(index + 1)])
      copies.push((branch, parents + [[kind_at(index + 1)]]))
    }

    lineage.add(added)
    parents.push(added)
  }

  expect parents_in(lineage) == parents
  for (kept, expected) in copies { expect parents_in(kept) == expected }
}
