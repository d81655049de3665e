// Some kinds and those above them. Its time and memory don't depend on the rest of the hierarchy.

part proofs/ancestry

import ./kinds { Hierarchy, Kind }

// A kind's place is its position in `kinds`.
pub type Ancestry { pub readonly kinds: Set<Kind>, links: List<Link> }

// The places of a kind and of one of its parents.
type Link { child: Size, parent: Size }

// Most kinds have no more ancestors than this, and making room for them all at once is quicker.
const usual_size = 8

// Goes up from `starts`, but no further than a kind whose index is below `floor`.
pub fn Ancestry.new(hierarchy: Hierarchy, starts: [Kind], floor: Size) -> Ancestry {
  proved require every kind in starts { hierarchy.has(kind) }
  claim result.is_for(hierarchy, floor) and result.is_above(hierarchy, starts)
  claim never panics
  claim terminates

  var ancestry = Ancestry { kinds: Set(), links: [] }, child: Size = 0
  ancestry.kinds.reserve(usual_size)
  ancestry.kinds.extend(starts)
  while child < ancestry.kinds.size {
    // The kinds before `child` have their links, and those after it are waiting for theirs.
    invariant ancestry.has_links(hierarchy, floor, child) and ancestry.is_above(hierarchy, starts)
    decreases hierarchy.size() - child

    proof pigeonhole_in_range(ancestry.kinds.keys(), kind => kind.index, 0, hierarchy.size())
    spec earlier = ancestry
    if ancestry.kinds.key_at(child).index >= floor { ancestry.add_parents(hierarchy, child) }
    proof parents_are_linked(hierarchy, starts, floor, earlier, ancestry, child)
    child += 1
  }

  // This puts the links to a kind before those from it.
  ancestry.links.sort_by_int(link => -ancestry.kinds.key_at(link.child).index)
  ancestry
}

fn Ancestry.add_parents(edit self, hierarchy: Hierarchy, child: Size) {
  proved require child < @kinds.size and @is_in(hierarchy)
  claim @is_in(hierarchy) and @follows(old self, hierarchy, child)
  claim every parent in hierarchy.parents(@kind_in(child)) { @has_link(child, parent) }

  parents = hierarchy.parents(@kinds.key_at(child))
  for number, parent in parents {
    invariant @is_in(hierarchy) and @follows(old self, hierarchy, child)
    invariant every done in 0..number { @has_link(child, parents[done]) }

    place = if @kinds.add(parent) { @kinds.size - 1 } else { @place_of(parent) }
    @links.push(Link { child, parent: place })
  }
}

pub fn Ancestry.place_of(self, kind: Kind) -> Size {
  proved require @kinds.has(kind)
  claim result < @kinds.size and @kind_in(result) == kind

  @kinds.position(kind) else panic("the kind is in the ancestry")
}

// Returns a word for each place, with a bit for each of the `lower` places that's at or below it.
pub fn Ancestry.mark_above(
  self,
  lower: [Size],
  hierarchy: ProofOnly<Hierarchy>,
  floor: ProofOnly<Size>,
) -> List<u64> {
  proved require @is_for(hierarchy, floor) and lower.size <= 64
  proved require every place in lower { place < @kinds.size }
  claim @are_marks_right(hierarchy, lower, result)
  claim every bit, low in lower {
    every place in 0..@kinds.size {
      if @kind_in(place).index + 1 >= floor and hierarchy.is_a(@kind_in(low), @kind_in(place)) {
        has_bit(result[place], bit)
      }
    }
  }

  claim never panics

  var marks = List.filled(@kinds.size, u64(0))
  for bit, place in lower {
    invariant every done in 0..bit { has_bit(marks[lower[done]], done) }

    marks[place] |= u64(1) << bit
  }

  for number, link in @links {
    invariant every bit, place in lower { has_bit(marks[place], bit) }
    invariant @are_passed_on(marks, number)

    prove every low in lower {
      if hierarchy.is_a(@kind_in(low), @kind_in(link.child)) {
        hierarchy.is_a(@kind_in(low), @kind_in(link.parent))
      }
    } by {
      kinds.is_a_is_transitive(
        hierarchy,
        @kind_in(low),
        @kind_in(link.child),
        @kind_in(link.parent),
      )
    }

    marks[link.parent] |= marks[link.child]
  }

  prove every bit, low in lower {
    every place in 0..@kinds.size {
      if @kind_in(place).index + 1 >= floor and hierarchy.is_a(@kind_in(low), @kind_in(place)) {
        has_bit(marks[place], bit)
      }
    }
  } by {
    marks_reach_ancestors(self, hierarchy, floor, marks, bit, low, place)
  }

  marks
}
