// A hierarchy's links, laid out so that building a table can sweep through them.
//
// Most kinds have one parent. Those links make a forest, and each tree in it hangs from a root or
// from a merge, which is a kind with several parents.

import ./kinds { Kind }

// A merge's first three parents. If it has two, the second is repeated.
pub data Merge { kind: u32, parents: [u32; 3], has_more_parents: Bool }

pub type Forest {
  // Each kind's only parent. For a root or a merge, it's the kind itself.
  pub readonly sources: List<u32> = [],
  // Each kind's tree. All roots share tree 0, and merges[n] is at the top of tree n + 1.
  pub readonly trees: List<u32> = [],
  pub readonly roots: List<u32> = [],
  pub readonly merges: List<Merge> = [],
}

pub fn Forest.new() -> Forest {
  claim result.describes([])

  Forest {}
}

// Adds the next kind below these parents.
pub fn Forest.add(edit self, parents: [Kind]) {
  claim every earlier: List<List<Kind>> {
    if (old self).describes(earlier) { @describes(earlier + [parents]) }
  }

  kind = u32(@sources.size)
  match parents {
    [] => {
      @roots.push(kind)
      @sources.push(kind)
      @trees.push(0)
    }
    [parent] => {
      @sources.push(u32(parent.index))
      @trees.push(@trees[parent.index])
    }
    [first, second, ..] => {
      third = parents.get(2) else second
      @merges.push(Merge {
        kind,
        parents: [u32(first.index), u32(second.index), u32(third.index)],
        has_more_parents: parents.size > 3,
      })

      @sources.push(kind)
      @trees.push(u32(@merges.size))
    }
  }
}

// Whether these are the links of the kinds that have these parents.
pub spec fn Forest.describes(self, parents: [List<Kind>]) -> Bool {
  opaque

  @sources.size == parents.size
    and @trees.size == parents.size
    and (every kind in 0..parents.size { @has_links(kind, parents[kind]) })
    and (every root in @roots { root < parents.size and parents[root].is_empty() })
    and (every number, merge in @merges {
      merge.kind < parents.size
        and @trees[merge.kind] == number + 1
        and merge.has_parents(parents[merge.kind])
    })
    and every later in 0..@merges.size {
      every earlier in 0..later { @merges[earlier].kind < @merges[later].kind }
    }
}

pub spec fn Forest.has_links(self, kind: Int, parents: [Kind]) -> Bool {
  require 0 <= kind < @sources.size and kind < @trees.size

  tree = @trees[kind]
  tree <= @merges.size
    and (tree == 0 or @merges[tree - 1].kind <= kind)
    and if parents.size == 0 {
      @sources[kind] == kind and tree == 0 and any root in @roots { root == kind }
    } else if parents.size == 1 {
      @sources[kind] == parents[0].index
        and parents[0].index < kind
        and tree == @trees[parents[0].index]
    } else {
      @sources[kind] == kind and tree > 0 and @merges[tree - 1].kind == kind
    }
}

pub spec fn Merge.has_parents(self, parents: [Kind]) -> Bool {
  parents.size >= 2
    and @has_more_parents == (parents.size > 3)
    and @parents[0] == parents[0].index
    and @parents[1] == parents[1].index
    and @parents[2] == parents[min(2, parents.size - 1)].index
}
