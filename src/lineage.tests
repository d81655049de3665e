import random

data Entry { parents: List<Kind>, is_abstract: Bool }

fn entries_in(lineage: Lineage) -> List<Entry> {
  List.filled_by(lineage.size(), index => {
    kind = kind_at(index)
    parents = List.filled_by(lineage.parent_count(kind), number => lineage.parent(kind, number))
    Entry { parents, is_abstract: lineage.is_abstract(kind) }
  })
}

test "each copy keeps its own kinds, wherever the blocks end" (seed: u64) {
  var rng = random.new(seed), lineage = Lineage.new(), entries = List<Entry>()
  var copies = List<(Lineage, List<Entry>)>()
  for index in 0..2 * block_size + 2 {
    // A few kinds have more parents than fit in a block.
    count = if rng.below(100) == 0 { rng.below(3 * block_size) } else { rng.below(4) }
    parents = List.filled_by(count, _ => kind_at(rng.below(index + 1)))
    is_abstract = rng.below(2) == 0
    if rng.below(40) == 0 or (index + 2) % block_size <= 2 {
      copies.push((lineage, entries))
      var branch = copy lineage
      other = Entry { parents: [kind_at(index + 1)], is_abstract: not is_abstract }
      branch.add(other.parents, other.is_abstract)
      copies.push((branch, entries + [other]))
    }

    lineage.add(parents, is_abstract)
    entries.push(Entry { parents, is_abstract })
  }

  expect entries_in(lineage) == entries
  for (kept, expected) in copies { expect entries_in(kept) == expected }
}
