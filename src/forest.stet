// A hierarchy's links, laid out so that building a table can sweep through them.
//
// Most kinds have one parent. Those links make a forest, and each tree in it hangs from a root or
// from a merge, which is a kind with several parents.

// A merge's first three parents. If it has two, the second is repeated.
pub data Merge { kind: u32, parents: [u32; 3], has_more_parents: Bool }

pub type Forest {
  // Each kind's only parent. For a root or a merge, it's the kind itself.
  pub readonly sources: List<u32> = [],
  // Each kind's tree. All roots share tree 0, and merges[n] is at the top of tree n + 1.
  pub readonly trees: List<u32> = [],
  pub readonly roots: List<u32> = [],
  pub readonly merges: List<Merge> = [],
}

pub fn Forest.new() -> Forest { Forest {} }

// Adds the next kind below the kinds that have these indexes.
pub fn Forest.add(edit self, parents: [Size]) {
  kind = u32(@sources.size)
  match parents {
    [] => {
      @roots.push(kind)
      @sources.push(kind)
      @trees.push(0)
    }
    [parent] => {
      @sources.push(u32(parent))
      @trees.push(@trees[parent])
    }
    [first, second, ..] => {
      third = parents.get(2) else second
      @merges.push(Merge {
        kind,
        parents: [u32(first), u32(second), u32(third)],
        has_more_parents: parents.size > 3,
      })

      @sources.push(kind)
      @trees.push(u32(@merges.size))
    }
  }
}
