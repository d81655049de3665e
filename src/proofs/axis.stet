// What an Axis's fields mean. Nothing here is compiled.

part of axis

// All of the skeleton's nodes are in their groups.
pub spec fn Axis.is_complete(self) -> Bool {
  @is_valid() and @group_of_node.size == @skeleton.size()
}

spec fn Axis.is_valid(self) -> Bool {
  @has_groups() and @has_tops() and @has_chains() and @has_extras()
}

pub spec fn Axis.first_node(self, group: Int) -> u32 {
  if @groups.get(group) is some(own) and @tops.get(own.first_top) is some(top) {
    top.node
  } else {
    0
  }
}

pub spec fn Axis.group_at(self, node: Int) -> u32 { @group_of_node.get(node) else 0 }

pub spec fn Axis.parents_of(self, top: Top) -> [u32] {
  if top.parents_start <= top.parents_end <= @all_parents.size {
    @all_parents[top.parents_start..top.parents_end]
  } else {
    []
  }
}

// Whether the same declared nodes are at or above both of these.
pub spec fn Axis.are_alike(self, a: Int, b: Int) -> Bool {
  have_same_above(@skeleton, @declared, a, b)
}

spec fn have_same_above(skeleton: Skeleton, declared: [u64], a: Int, b: Int) -> Bool {
  every node in 0..skeleton.size() {
    if bits.holds(declared, node) { skeleton.is_a(a, node) == skeleton.is_a(b, node) }
  }
}

// Whether `above` is a declared group that's at or above `group`.
pub spec fn Axis.is_under(self, group: Int, above: Int) -> Bool {
  0 <= group < @groups.size
    and 0 <= above < @groups.size
    and bits.holds(@declared, @first_node(above))
    and @skeleton.is_a(@first_node(group), @first_node(above))
}

pub spec fn Axis.has_parent_in(self, node: Int, group: Int) -> Bool {
  any parent in @skeleton.parents_of(node) { @group_at(parent) == group }
}

spec fn Axis.is_next(self, node: Int) -> Bool { node == @group_of_node.size < @skeleton.size() }

// Each node is like its group's first, and no two groups are alike.
pub spec fn Axis.has_groups(self) -> Bool {
  @group_of_node.size <= @skeleton.size()
    and (every node, group in @group_of_node {
      group < @groups.size and @first_node(group) <= node and @are_alike(node, @first_node(group))
    })
    and (every number, group in @groups {
      group.first_top < @tops.size
        and @first_node(number) < @group_of_node.size
        and @group_at(@first_node(number)) == number
    })
    and every later in 0..@groups.size {
      every earlier in 0..later {
        @first_node(earlier) < @first_node(later)
          and not @are_alike(@first_node(later), @first_node(earlier))
      }
    }
}

// A top lists just the groups of its node's parents.
pub spec fn Axis.has_parents(self, top: Top) -> Bool {
  top.parents_start <= top.parents_end <= @all_parents.size
    and (every group in @parents_of(top) { @has_parent_in(top.node, group) })
    and every parent in @skeleton.parents_of(top.node) { @parents_of(top).has(@group_at(parent)) }
}

// The tops are in order, and include each node that has no parent in its own group.
pub spec fn Axis.has_tops(self) -> Bool {
  (every top in @tops { top.node < @group_of_node.size and @has_parents(top) })
    and (every later in 0..@tops.size {
      every earlier in 0..later { @tops[earlier].node < @tops[later].node }
    })
    and every node, group in @group_of_node {
      @has_parent_in(node, group) or any top in @tops { top.node == node }
    }
}

pub spec fn Axis.group_of_top(self, number: Int) -> Int {
  if @tops.get(number) is some(top) { @group_at(top.node) } else { -1 }
}

// Following the links from a group's first top passes all of its tops, and no others.
pub spec fn Axis.has_chains(self) -> Bool {
  (every number, group in @groups {
    @group_of_top(group.first_top) == number and @group_of_top(group.last_top) == number
  })
    and every number, top in @tops {
      group = @group_of_top(number)
      group < @groups.size
        and @groups[group].first_top <= number <= @groups[group].last_top
        and (top.next == 0) == (number == @groups[group].last_top)
        and (top.next == 0 or (number < top.next and @group_of_top(top.next) == group))
        and every other in number + 1..top.next { @group_of_top(other) != group }
    }
}

pub spec fn Tops.is_for(self, axis: Axis, group: Int) -> Bool {
  identical(@axis, axis) and @group == group
}

// It has passed each of the group's tops that has a lower number than this.
pub spec fn Tops.end(self) -> Int {
  if @is_done() { @axis.tops.size } else { @link }
}

// Whether `above` is at or above the group's base, if it has one.
pub spec fn Axis.is_inherited(self, group: Int, above: Int) -> Bool {
  @groups.get(group) is some(own) and own.base != group and @is_under(own.base, above)
}

pub spec fn Axis.is_extra(self, group: Int, above: Int) -> Bool {
  @is_under(group, above) and above != group and not @is_inherited(group, above)
}

pub spec fn are_in_order(extras: [Extra]) -> Bool {
  every j in 0..extras.size {
    every i in 0..j {
      extras[i].group < extras[j].group
        or (extras[i].group == extras[j].group and extras[i].word < extras[j].word)
    }
  }
}

// The group that one of an extra's bits stands for.
pub spec fn Axis.member_of(self, extra: Extra, bit: Int) -> Int {
  if @declared_groups.get(extra.word * 64 + bit) is some(group) { group } else { -1 }
}

pub spec fn Axis.has_member(self, extra: Extra, above: Int) -> Bool {
  any bit in 0..64 {
    has_bit(extra.members, bit) and @member_of(extra, bit) == above
  }
}

pub spec fn Axis.has_extras(self) -> Bool {
  are_in_order(@extras)
    and is_ascending(@declared_groups)
    and (every extra in @extras {
      extra.group < @groups.size and every bit in 0..64 {
        if has_bit(extra.members, bit) {
          @member_of(extra, bit) < extra.group and @is_extra(extra.group, @member_of(extra, bit))
        }
      }
    })
    and (every number, group in @groups { group.base <= number })
    and every group in 0..@groups.size {
      every above in 0..@groups.size { @lists_above(group, above) }
    }
}

pub spec fn Axis.lists_above(self, group: Int, above: Int) -> Bool {
  (not @is_inherited(group, above) or @is_under(group, above))
    and (not @is_extra(group, above)
      or any extra in @extras { extra.group == group and @has_member(extra, above) })
}

// Whether this is `earlier` with one more node.
spec fn Axis.follows(self, earlier: Axis) -> Bool {
  identical(@skeleton, earlier.skeleton)
    and @declared == earlier.declared
    and @group_of_node.size == earlier.group_of_node.size + 1
    and earlier.group_of_node.is_prefix_of(@group_of_node)
    and earlier.groups.size <= @groups.size
    and every number, group in earlier.groups {
      @first_node(number) == earlier.first_node(number) and @groups[number].base == group.base
    }
}

// The new node is in a group that was already there.
spec fn Axis.has_joined(self, earlier: Axis) -> Bool {
  @follows(earlier)
    and @groups.size == earlier.groups.size
    and @declared_groups == earlier.declared_groups
}

proof fn order_stays(earlier: Axis, later: Axis) {
  require later.follows(earlier) and earlier.has_extras()
  claim every group in 0..earlier.groups.size {
    every above in 0..earlier.groups.size {
      later.is_under(group, above) == earlier.is_under(group, above)
        and later.is_inherited(group, above) == earlier.is_inherited(group, above)
    }
  }
}

proof fn groups_stay(earlier: Axis, later: Axis) {
  require later.has_joined(earlier) and earlier.has_extras() and later.extras == earlier.extras
  claim later.has_extras()
}

proof fn only_parent_is_alike(axis: Axis, node: Int, group: Int) {
  require axis.has_groups() and axis.is_next(node) and not bits.holds(axis.declared, node)
  require axis.has_parent_in(node, group)
  require every parent in axis.skeleton.parents_of(node) { axis.group_at(parent) == group }
  claim axis.are_alike(node, axis.first_node(group))
}

proof fn declared_node_is_new(axis: Axis, node: Int) {
  require axis.has_groups() and axis.is_next(node) and bits.holds(axis.declared, node)
  claim every group in 0..axis.groups.size { not axis.are_alike(node, axis.first_node(group)) }
}

// A declared node is the first of its group, and so the groups are ordered as their nodes are.
pub proof fn declared_node_is_first(axis: Axis, declared: Int) {
  require axis.has_groups() and 0 <= declared < axis.group_of_node.size
  require bits.holds(axis.declared, declared)
  claim axis.first_node(axis.group_at(declared)) == declared
  claim every node, group in axis.group_of_node {
    axis.skeleton.is_a(node, declared) == axis.is_under(group, axis.group_at(declared))
  }
}

// Whether `low` is under every declared group that `high` is.
pub spec fn Axis.is_at_or_below(self, low: Int, high: Int) -> Bool {
  0 <= high < @groups.size and every above in 0..@groups.size {
    if @is_under(high, above) { @is_under(low, above) }
  }
}

// The groups of the parents of a group's first node.
pub spec fn Axis.first_parents(self, group: Int) -> [u32] {
  if @groups.get(group) is some(own) and @tops.get(own.first_top) is some(top) {
    @parents_of(top)
  } else {
    []
  }
}

pub proof fn parent_is_above(axis: Axis, node: Int, parent: Int) {
  require axis.is_complete() and axis.skeleton.is_a(node, parent)
  claim axis.is_at_or_below(axis.group_at(node), axis.group_at(parent))

  prove every above in 0..axis.groups.size {
    if axis.is_under(axis.group_at(parent), above) { axis.is_under(axis.group_at(node), above) }
  } by {
    skeleton.is_a_is_transitive(axis.skeleton, node, parent, axis.first_node(above))
  }
}

// What's above a group is itself, and what's above its first node's parents, which come earlier.
pub proof fn first_parents_are_above(axis: Axis, group: Int) {
  spec parents = axis.first_parents(group)

  require axis.is_complete() and 0 <= group < axis.groups.size

  claim every parent in parents { parent < group and axis.is_at_or_below(group, parent) }
  claim every above in 0..axis.groups.size {
    if axis.is_under(group, above) and above != group {
      any parent in parents { axis.is_under(parent, above) }
    }
  }

  node = axis.first_node(group)
  prove axis.has_parents(axis.tops[axis.groups[group].first_top])
  prove every parent in axis.skeleton.parents_of(node) {
    axis.group_at(parent) < group and axis.is_at_or_below(group, axis.group_at(parent))
  } by {
    prove axis.skeleton.is_a(parent, parent)
    parent_is_above(axis, node, parent)
  }

  prove every above in 0..axis.groups.size {
    if axis.is_under(group, above) and above != group {
      any parent in parents { axis.is_under(parent, above) }
    }
  } by {
    declared_node_is_first(axis, axis.first_node(above))
  }
}

// Without extras, the declared groups above a group are all on its chain of bases.
pub proof fn bases_make_trees(axis: Axis, group: Int, a: Int, b: Int) {
  require axis.is_complete()
    and axis.extras.is_empty()
    and axis.is_under(group, a)
    and axis.is_under(group, b)
  decreases group
  claim axis.is_under(a, b) or axis.is_under(b, a)

  if a != group and b != group { bases_make_trees(axis, axis.groups[group].base, a, b) }
}
