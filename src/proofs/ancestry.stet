// What an Ancestry's fields mean. Nothing here is compiled.

part of ancestry

pub spec fn Ancestry.kind_in(self, place: Int) -> Kind {
  if 0 <= place < @kinds.size { @kinds.key_at(place) } else { kinds.kind_at(0) }
}

// It has all the links of its kinds from `floor` on, with those of later kinds first.
pub spec fn Ancestry.is_for(self, hierarchy: Hierarchy, floor: Int) -> Bool {
  @has_links(hierarchy, floor, @kinds.size) and every later in 0..@links.size {
    every earlier in 0..later {
      @kind_in(@links[earlier].child).index >= @kind_in(@links[later].child).index
    }
  }
}

// It has all of `starts`, and otherwise only their ancestors.
pub spec fn Ancestry.is_above(self, hierarchy: Hierarchy, starts: [Kind]) -> Bool {
  (every start in starts { @kinds.has(start) }) and every place in 0..@kinds.size {
    any start in starts { hierarchy.is_a(start, @kind_in(place)) }
  }
}

spec fn Ancestry.is_in(self, hierarchy: Hierarchy) -> Bool {
  (every place in 0..@kinds.size { hierarchy.has(@kind_in(place)) }) and every link in @links {
    link.child < @kinds.size
      and link.parent < @kinds.size
      and hierarchy.has(@kind_in(link.child))
      and hierarchy.parents(@kind_in(link.child)).has(@kind_in(link.parent))
  }
}

spec fn Ancestry.has_link(self, child: Int, parent: Kind) -> Bool {
  any link in @links { link.child == child and @kind_in(link.parent) == parent }
}

// The kinds before the place `end` have their links, unless they're below `floor`.
spec fn Ancestry.has_links(self, hierarchy: Hierarchy, floor: Int, end: Int) -> Bool {
  end <= @kinds.size and @is_in(hierarchy) and every child in 0..end {
    if @kind_in(child).index >= floor {
      every parent in hierarchy.parents(@kind_in(child)) { @has_link(child, parent) }
    }
  }
}

// This is `earlier`, with more links, and no more kinds than the ancestors of one of them.
spec fn Ancestry.follows(self, earlier: Ancestry, hierarchy: Hierarchy, child: Int) -> Bool {
  earlier.kinds.size <= @kinds.size
    and earlier.links.is_prefix_of(@links)
    and (every place in 0..earlier.kinds.size { @kind_in(place) == earlier.kind_in(place) })
    and every place in earlier.kinds.size..@kinds.size {
      hierarchy.is_a(earlier.kind_in(child), @kind_in(place))
    }
}

proof fn parents_are_linked(
  hierarchy: Hierarchy,
  starts: [Kind],
  floor: Int,
  earlier: Ancestry,
  later: Ancestry,
  child: Int,
) {
  require earlier.has_links(hierarchy, floor, child) and earlier.is_above(hierarchy, starts)
  require 0 <= child < earlier.kinds.size
    and later.is_in(hierarchy)
    and later.follows(earlier, hierarchy, child)
  require if earlier.kind_in(child).index >= floor {
    every parent in hierarchy.parents(later.kind_in(child)) { later.has_link(child, parent) }
  }

  claim later.has_links(hierarchy, floor, child + 1) and later.is_above(hierarchy, starts)

  prove every start in starts {
    every place in earlier.kinds.size..later.kinds.size {
      if hierarchy.is_a(start, earlier.kind_in(child)) {
        hierarchy.is_a(start, later.kind_in(place))
      }
    }
  } by {
    kinds.is_a_is_transitive(hierarchy, start, earlier.kind_in(child), later.kind_in(place))
  }
}

// A kind's ancestor is either in the ancestry, or above a kind there that's below `floor`.
pub proof fn ancestor_is_reached(
  ancestry: Ancestry,
  hierarchy: Hierarchy,
  floor: Int,
  kind: Kind,
  ancestor: Kind,
) {
  require ancestry.is_for(hierarchy, floor) and ancestry.kinds.has(kind)
  require hierarchy.is_a(kind, ancestor)
  decreases kind.index
  claim any reached: Kind {
    ancestry.kinds.has(reached)
      and (reached == ancestor or reached.index < floor)
      and hierarchy.is_a(reached, ancestor)
  }

  if kind != ancestor and kind.index >= floor {
    parent = hierarchy.parents(kind).first_where(own => hierarchy.is_a(own, ancestor)) else kind
    ancestor_is_reached(ancestry, hierarchy, floor, parent, ancestor)
  }
}

// A place only has the bits of the `lower` places that are at or below it.
pub spec fn Ancestry.are_marks_right(
  self,
  hierarchy: Hierarchy,
  lower: [Size],
  marks: [u64],
) -> Bool {
  marks.size == @kinds.size and every place, word in marks {
    every bit in 0..64 {
      if has_bit(word, bit) {
        bit < lower.size and hierarchy.is_a(@kind_in(lower[bit]), @kind_in(place))
      }
    }
  }
}

// In each of the first `count` links, the parent has the child's bits.
spec fn Ancestry.are_passed_on(self, marks: [u64], count: Int) -> Bool {
  count <= @links.size and every number in 0..count {
    link = @links[number]
    link.child < marks.size and link.parent < marks.size and every bit in 0..64 {
      if has_bit(marks[link.child], bit) { has_bit(marks[link.parent], bit) }
    }
  }
}

proof fn marks_reach_ancestors(
  ancestry: Ancestry,
  hierarchy: Hierarchy,
  floor: Int,
  marks: [u64],
  bit: Int,
  low: Int,
  high: Int,
) {
  spec kind = ancestry.kind_in(low)
  spec ancestor = ancestry.kind_in(high)

  require ancestry.is_for(hierarchy, floor) and ancestry.are_passed_on(marks, ancestry.links.size)
  require marks.size == ancestry.kinds.size and 0 <= low < marks.size and 0 <= high < marks.size
  require 0 <= bit < 64 and has_bit(marks[low], bit)
  require ancestor.index + 1 >= floor and hierarchy.is_a(kind, ancestor)
  decreases kind.index

  claim has_bit(marks[high], bit)

  if kind != ancestor {
    parent = hierarchy.parents(kind).first_where(own => hierarchy.is_a(own, ancestor)) else kind
    prove every link in ancestry.links {
      if link.child == low and ancestry.kind_in(link.parent) == parent { has_bit(marks[high], bit) }
    } by {
      marks_reach_ancestors(ancestry, hierarchy, floor, marks, bit, link.parent, high)
    }
  }
}
