// Why comparing sets, and looking them up by their hashes, finds a node's group. Nothing here is
// compiled.

part of axis

spec fn Grouper.is_valid(self) -> Bool { @axis.is_valid() and @has_sets() and @has_slots() }

spec fn Grouper.set_of(self, group: Int) -> [u64] { row_of(@sets, @set_size, group) }

// Whether the set has a bit for each of `declared_groups` that's at or above this node.
spec fn Grouper.is_set_of(self, set: [u64], node: Int) -> Bool {
  set.size == @set_size and every bit in 0..@set_size * 64 {
    bits.holds(set, bit)
      == (bit < @axis.declared_groups.size
        and @axis.skeleton.is_a(node, @axis.first_node(@axis.declared_groups[bit])))
  }
}

// Whether `above` has the parents of each node from `start` on that's a merge, or is in it too.
spec fn covers_merges(skeleton: Skeleton, above: [u64], start: Int) -> Bool {
  every node in start..skeleton.size() {
    if skeleton.parents_of(node).size > 1 or bits.holds(above, node) {
      every parent in skeleton.parents_of(node) { bits.holds(above, parent) }
    }
  }
}

// Whether each declared node at or above this one gets a bit, so that its set leaves nothing out.
spec fn Grouper.is_whole(self, node: Int) -> Bool {
  every above in 0..@axis.skeleton.size() {
    if bits.holds(@axis.declared, above) and @axis.skeleton.is_a(node, above) {
      bits.holds(@above_merges, above)
    }
  }
}

spec fn Grouper.has_declared(self) -> Bool {
  covers_merges(@axis.skeleton, @above_merges, 0)
    and @axis.declared_groups.size <= @set_size * 64
    and (every group in @axis.declared_groups {
      group < @axis.groups.size and bits.holds(@axis.declared, @axis.first_node(group))
    })
    and every node in 0..@axis.group_of_node.size {
      if bits.holds(@axis.declared, node) and bits.holds(@above_merges, node) {
        any group in @axis.declared_groups { @axis.first_node(group) == node }
      }
    }
}

spec fn Grouper.has_sets(self) -> Bool {
  @sets.size == (@axis.groups.size + 1) * @set_size
    and @has_declared()
    and every group in 0..@axis.groups.size { @is_set_of(@set_of(group), @axis.first_node(group)) }
}

// Whether the set of any of these nodes has this bit in this word.
spec fn Grouper.any_has(self, nodes: [u32], word: Int, bit: Int) -> Bool {
  any node in nodes { has_bit(@set_of(@axis.group_at(node)).get(word) else 0, bit) }
}

spec fn hash_of(set: [u64]) -> u64 {
  last = set.last() else return 0
  (hash_of(set[..set.size - 1]).rotate_left(29) ^ last) *% hash_factor
}

spec fn home_slot(set: [u64], slot_count: u64) -> Int { hash_of(set).mul_high(slot_count) }

spec fn Grouper.home_of(self, group: Int) -> Int { home_slot(@set_of(group), u64(@slots.size)) }

// Whether a search that starts at `home` passes `slot` before it comes to `end`.
spec fn is_on_the_way(home: Int, slot: Int, end: Int) -> Bool {
  if home <= end { home <= slot < end } else { slot >= home or slot < end }
}

spec fn is_reached(slots: [u32], home: Int, end: Int) -> Bool {
  every slot, group in slots {
    if is_on_the_way(home, slot, end) { group != empty_slot }
  }
}

spec fn Grouper.is_slotted(self, group: Int) -> Bool {
  bits.holds(@axis.declared, @axis.first_node(group)) or any slot in 0..@slots.size {
    @slots[slot] == group and is_reached(@slots, @home_of(group), slot)
  }
}

spec fn Grouper.has_slots(self) -> Bool {
  @axis.groups.size <= empty_slot
    and (every group in @slots {
      group == empty_slot or (group < @axis.groups.size and @is_whole(@axis.first_node(group)))
    })
    and every group in 0..@axis.groups.size { @is_slotted(group) }
}

// Whether these are the extras for what's in `own` and not in `inherited`, in the words before
// `end`.
spec fn are_new(extras: [Extra], group: Int, own: [u64], inherited: [u64], end: Int) -> Bool {
  are_in_order(extras)
    and (every extra in extras {
      extra.group == group and extra.word < end and every bit in 0..64 {
        has_bit(extra.members, bit) == is_new(own, inherited, extra.word * 64 + bit)
      }
    })
    and every number in 0..end * 64 {
      if is_new(own, inherited, number) {
        any extra in extras { extra.word == number / 64 }
      }
    }
}

spec fn is_new(own: [u64], inherited: [u64], number: Int) -> Bool {
  bits.holds(own, number) and not bits.holds(inherited, number)
}

proof fn slot_is_filled(earlier: Grouper, later: Grouper, slot: Int) {
  spec added = earlier.axis.groups.size

  require earlier.has_slots() and later.axis.follows(earlier.axis)
  require later.axis.groups.size == added + 1 and added < empty_slot
  require later.above_merges == earlier.above_merges
    and earlier.is_whole(later.axis.first_node(added))
  require 0 <= slot < earlier.slots.size and earlier.slots[slot] == empty_slot
  require later.slots == earlier.slots.with_item_at(slot, u32(added))
  require is_reached(earlier.slots, earlier.home_of(added), slot)
  require every group in 0..added + 1 { later.set_of(group) == earlier.set_of(group) }

  claim later.has_slots()
}

proof fn joining_keeps_sets(earlier: Grouper, later: Grouper) {
  require earlier.is_valid() and later.axis.has_joined(earlier.axis)
  require identical(later, Grouper { ..earlier, axis: later.axis })
  require not bits.holds(earlier.axis.declared, earlier.axis.group_of_node.size)
  claim later.has_sets() and later.has_slots()
}

proof fn union_is_set_of_node(grouper: Grouper, node: Int, set: [u64]) {
  spec axis = grouper.axis
  spec parents = grouper.axis.skeleton.parents_of(node)

  require axis.has_groups() and grouper.has_sets() and axis.is_next(node)
  require set.size == grouper.set_size
  require every at, word in set {
    every bit in 0..64 { has_bit(word, bit) == grouper.any_has(parents, at, bit) }
  }

  claim grouper.is_set_of(set, node)

  prove every bit in 0..set.size * 64 {
    bits.holds(set, bit)
      == (bit < grouper.axis.declared_groups.size
        and axis.skeleton.is_a(node, axis.first_node(grouper.axis.declared_groups[bit])))
  } by {
    prove every parent in parents {
      has_bit(grouper.set_of(axis.group_at(parent)).get(bit / 64) else 0, bit % 64)
        == (bit < grouper.axis.declared_groups.size
          and axis.skeleton.is_a(parent, axis.first_node(grouper.axis.declared_groups[bit])))
    }
  }
}

proof fn ancestors_are_covered(skeleton: Skeleton, above: [u64], node: Int, ancestor: Int) {
  require covers_merges(skeleton, above, 0) and skeleton.is_a(node, ancestor) and ancestor != node
  require skeleton.parents_of(node).size > 1 or bits.holds(above, node)
  decreases node
  claim bits.holds(above, ancestor)

  prove every parent in skeleton.parents_of(node) {
    if skeleton.is_a(parent, ancestor) { bits.holds(above, ancestor) }
  } by {
    if parent != ancestor { ancestors_are_covered(skeleton, above, parent, ancestor) }
  }
}

// The sets that are compared leave nothing out: an undeclared merge's or root's, and its parents'.
proof fn merge_has_whole_set(grouper: Grouper, node: Int) {
  spec axis = grouper.axis
  spec parents = grouper.axis.skeleton.parents_of(node)

  require axis.has_groups() and grouper.has_sets() and axis.is_next(node)
  require parents.size != 1 and not bits.holds(axis.declared, node)

  claim grouper.is_whole(node)
  claim every parent in parents { grouper.is_whole(axis.first_node(axis.group_at(parent))) }

  prove every above in 0..node {
    if axis.skeleton.is_a(node, above) { bits.holds(grouper.above_merges, above) }
  } by {
    ancestors_are_covered(axis.skeleton, grouper.above_merges, node, above)
  }
}

proof fn sets_tell_groups_apart(grouper: Grouper, node: Int) {
  spec axis = grouper.axis
  spec fresh = grouper.set_of(grouper.axis.groups.size)

  require axis.has_groups() and grouper.has_sets() and axis.is_next(node)
  require grouper.is_set_of(fresh, node) and not bits.holds(axis.declared, node)
  require grouper.is_whole(node)

  claim every group in 0..axis.groups.size {
    (grouper.set_of(group) == fresh and grouper.is_whole(axis.first_node(group)))
      == axis.are_alike(node, axis.first_node(group))
  } by {
    own = grouper.set_of(group)
    if axis.are_alike(node, axis.first_node(group)) { bits.same_numbers_are_equal(own, fresh) }
  }
}

// A node that's like a declared one is below it, through a parent that's like it too. Any other
// group is in the slots.
proof fn unslotted_node_is_new(grouper: Grouper, node: Int, end: Int) {
  spec axis = grouper.axis
  spec count = grouper.axis.groups.size

  require grouper.is_valid() and axis.is_next(node) and grouper.is_whole(node)
  require grouper.is_set_of(grouper.set_of(count), node) and not bits.holds(axis.declared, node)
  require every parent in axis.skeleton.parents_of(node) {
    grouper.set_of(axis.group_at(parent)) != grouper.set_of(count)
  }

  require 0 <= end < grouper.slots.size and grouper.slots[end] == empty_slot
  require every slot, other in grouper.slots {
    if is_on_the_way(grouper.home_of(count), slot, end) {
      grouper.set_of(other) != grouper.set_of(count)
    }
  }

  claim every group in 0..count { not axis.are_alike(node, axis.first_node(group)) } by {
    sets_tell_groups_apart(grouper, node)
    first = axis.first_node(group)
    if bits.holds(axis.declared, first) {
      prove every parent in axis.skeleton.parents_of(node) {
        if axis.skeleton.is_a(parent, first) { axis.are_alike(node, parent) }
      } by {
        prove every above in 0..axis.skeleton.size() {
          if axis.skeleton.is_a(first, above) { axis.skeleton.is_a(parent, above) }
        } by {
          skeleton.is_a_is_transitive(axis.skeleton, parent, first, above)
        }
      }

      prove every parent in axis.skeleton.parents_of(node) { not axis.are_alike(node, parent) } by {
        prove axis.are_alike(parent, axis.first_node(axis.group_at(parent)))
      }
    }
  }
}

proof fn extras_are_right(grouper: Grouper, started: Axis, axis: Axis, node: Int) {
  spec earlier = grouper.axis
  spec added = grouper.axis.groups.size
  spec parents = grouper.axis.skeleton.parents_of(node)

  require earlier.is_valid() and grouper.has_sets() and earlier.is_next(node)
  require grouper.is_set_of(grouper.set_of(added), node)
  require started.has_groups() and started.has_tops() and started.has_chains()
  require started.follows(earlier)
  require identical(axis, Axis {
    ..started,
    declared_groups: axis.declared_groups,
    extras: axis.extras,
  })

  require axis.declared_groups == earlier.declared_groups
    or (added < empty_slot and axis.declared_groups == earlier.declared_groups + [u32(added)])
  require axis.groups.size == added + 1 and started.first_node(added) == node
  require if parents.is_empty() {
    axis.groups[added].base == added
  } else {
    earlier.has_parent_in(node, axis.groups[added].base)
  }

  require earlier.extras.is_prefix_of(axis.extras)
  require if parents.size <= 1 {
    axis.extras == earlier.extras
  } else {
    are_new(
      axis.extras[earlier.extras.size..],
      added,
      grouper.set_of(added),
      grouper.set_of(axis.groups[added].base),
      grouper.set_size,
    )
  }

  claim axis.is_valid() and axis.follows(earlier) and axis.first_node(added) == node

  prove axis.follows(earlier) and axis.first_node(added) == node
  prove axis.has_groups()
  prove axis.has_tops()
  prove axis.has_chains()
  order_stays(earlier, axis)
  base = axis.groups[added].base
  fresh = axis.extras[earlier.extras.size..]
  prove every parent in parents {
    every above in 0..added + 1 {
      axis.is_under(earlier.group_at(parent), above)
        == (bits.holds(axis.declared, axis.first_node(above))
          and axis.skeleton.is_a(parent, axis.first_node(above)))
    }
  }

  if parents.size > 1 {
    prove every above in 0..node {
      if axis.skeleton.is_a(node, above) { bits.holds(grouper.above_merges, above) }
    } by {
      ancestors_are_covered(axis.skeleton, grouper.above_merges, node, above)
    }

    prove every bit, above in grouper.axis.declared_groups {
      axis.is_extra(added, above)
        == (bits.holds(grouper.set_of(added), bit) and not bits.holds(grouper.set_of(base), bit))
    }

    prove every above in 0..added {
      if axis.is_extra(added, above) {
        any extra in fresh { extra.group == added and axis.has_member(extra, above) }
      }
    } by {
      prove any group in grouper.axis.declared_groups { group == above }
    }
  }

  prove are_in_order(axis.extras)

  prove every above in 0..added + 1 { axis.lists_above(added, above) }
  prove every group in 0..added {
    every above in 0..added + 1 { axis.lists_above(group, above) }
  } by {
    if above < added { prove earlier.lists_above(group, above) }
  }
}

proof fn sets_are_right(earlier: Grouper, later: Grouper, node: Int) {
  spec added = earlier.axis.groups.size
  spec own = later.set_of(earlier.axis.groups.size)
  spec gets_bit = bits.holds(earlier.axis.declared, node) and bits.holds(earlier.above_merges, node)

  require earlier.axis.has_groups() and earlier.has_sets() and earlier.axis.is_next(node)
  require earlier.is_set_of(earlier.set_of(added), node)
  require later.axis.follows(earlier.axis) and later.axis.groups.size == added + 1
  require later.axis.first_node(added) == node and added < empty_slot
  require later.above_merges == earlier.above_merges
  require later.set_size == earlier.set_size
    and later.sets.size == earlier.sets.size + later.set_size
  require every group in 0..added { later.set_of(group) == earlier.set_of(group) }
  require if gets_bit {
    later.axis.declared_groups == earlier.axis.declared_groups + [u32(added)]
      and own.size == later.set_size
      and every bit: Size {
        bits.holds(own, bit)
          == (bits.holds(earlier.set_of(added), bit) or bit == earlier.axis.declared_groups.size)
      }
  } else {
    later.axis.declared_groups == earlier.axis.declared_groups and own == earlier.set_of(added)
  }

  claim later.has_sets()

  if gets_bit { prove bits.holds(own, earlier.axis.declared_groups.size) }
}
