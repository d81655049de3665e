// Groups the nodes that are interchangeable at one argument position.
//
// The same methods accept two kinds exactly when the same declared kinds are at or above them, so
// a group is known by that set. Groups are numbered in the order of their first kinds, which puts
// each one after the declared groups above it, and after the groups of its first kind's parents.

import ./bits
import ./skeleton { Skeleton }

// A node that has no parent in its own group. A declared kind is its group's only top.
pub data Top {
  node: u32,
  // The number of the group's next top, or 0 if this is the last.
  next: u32,
  parents_start: u32,
  parents_end: u32,
}

pub data Group {
  // The numbers of the group's first and last tops.
  first_top: u32,
  last_top: u32,
  // The group of one of the first top's parents, or this group if it has none.
  base: u32,
}

// A declared group that's above `group`, but isn't at or above its base.
pub data Extra { group: u32, above: u32 }

pub type Axis {
  pub readonly group_of_node: List<u32>,
  pub readonly groups: List<Group>,
  pub readonly tops: List<Top>,
  // In ascending order of their groups.
  pub readonly extras: List<Extra>,
  all_parents: List<u32>,
}

// Returns the groups of a top's parents. For a group's first top, they start with its base.
pub fn Axis.parents(self, top: Top) -> [u32] { @all_parents[top.parents_start..top.parents_end] }

pub fn Axis.first_top(self, group: Size) -> Top { @tops[@groups[group].first_top] }

// Given a count for each group that's 0 unless it's declared, this adds to each those of all the
// groups above it. `add(group, above)` has to add the second group's count to the first's.
pub inline fn Axis.for_each_sum(self, add: fn(Size, Size)) {
  // The extras go first, and backward, so that each only adds a group's own count.
  for extra in reverse @extras { add(extra.group, extra.above) }
  for number, group in @groups {
    if group.base != number { add(number, group.base) }
  }
}

// Tests a group's tops in the order of their kinds, until one passes.
pub inline fn Axis.any_top(self, group: Size, test: fn(Top) -> Bool) -> Bool {
  var top = @first_top(group)
  while not test(top) {
    if top.next == 0 { return false }
    top = @tops[top.next]
  }

  true
}

// `declared` is the set of the nodes that some method declares at this position.
pub fn Axis.new(skeleton: Skeleton, declared: [u64]) -> Axis {
  var grouper = Grouper.new(skeleton.size(), declared.sum(word => word.count_ones()))
  for node in 0..skeleton.size() {
    group = grouper.place(node, skeleton.parents(node), bits.has(declared, node))
    grouper.axis.group_of_node.push(group)
  }

  take grouper.axis
}

type Grouper {
  axis: Axis,
  // The groups of the declared nodes so far. A set has a bit for each of these.
  declared_groups: List<u32>,
  // Each group's set, and then one for the node that's being placed.
  sets: List<u64>,
  set_size: Size,
  // A hash table of the groups that aren't declared, by their sets. It's never over half full.
  slots: List<u32>,
}

const empty_slot = u32.max_value()

fn Grouper.new(node_count: Size, declared_count: Size) -> Grouper {
  var axis = Axis { group_of_node: [], groups: [], tops: [], extras: [], all_parents: [] }
  axis.group_of_node.reserve_exact(node_count)
  axis.groups.reserve_exact(node_count)
  axis.tops.reserve_exact(node_count)
  axis.all_parents.reserve_exact(2 * node_count)

  set_size = declared_count.ceil_div(64)
  var sets = List<u64>(), declared_groups = List<u32>()
  sets.reserve((declared_count + 16) * set_size)
  sets.grow_by(set_size, 0)
  declared_groups.reserve_exact(declared_count)
  slots = List.filled(2 << u64(node_count - declared_count).bit_width(), empty_slot)
  Grouper { axis, declared_groups, sets, set_size, slots }
}

// Returns the group of the next node.
inline fn Grouper.place(edit self, node: Size, parents: [u32], is_declared: Bool) -> u32 {
  var latest: u32 = 0, earliest = u32.max_value()
  for parent in parents {
    latest = max(latest, @axis.group_of_node[parent])
    earliest = min(earliest, @axis.group_of_node[parent])
  }

  if earliest == latest and not is_declared { return latest }

  fresh = u32(@axis.groups.size)
  @gather(parents)
  if is_declared { return @add_group(node, parents, latest, is_declared) }
  for parent in parents {
    inherited = @axis.group_of_node[parent]
    if @set(inherited) == @set(fresh) { return inherited }
  }

  slot = @slot_for(fresh)
  known = @slots[slot]
  if known == empty_slot {
    @slots[slot] = fresh
    return @add_group(node, parents, latest, is_declared)
  }

  top = @add_top(node, parents, latest)
  @axis.tops[@axis.groups[known].last_top].next = top
  @axis.groups[known].last_top = top
  known
}

fn Grouper.set(self, group: Size) -> [u64] { @sets.chunk(group, @set_size) }

// Makes the last set the union of these nodes' sets.
inline fn Grouper.gather(edit self, parents: [u32]) {
  start = @axis.groups.size * @set_size
  for at in 0..@set_size {
    var word: u64 = 0
    for parent in parents { word |= @sets[@axis.group_of_node[parent] * @set_size + at] }
    @sets[start + at] = word
  }
}

// Returns the slot that has a group with the same set as this one, or else an empty slot.
inline fn Grouper.slot_for(self, group: Size) -> Size {
  var hash: u64 = 0
  for word in @set(group) {
    hash = (hash.rotate_left(29) ^ word) *% 0x9e37_79b9_7f4a_7c15
  }

  var slot = Size(hash.mul_high(u64(@slots.size)))
  while @slots[slot] != empty_slot and @set(@slots[slot]) != @set(group) {
    slot = (slot + 1) & (@slots.size - 1)
  }

  slot
}

// Starts a group whose set is the last one, along with its own node if that's declared.
fn Grouper.add_group(edit self, node: Size, parents: [u32], latest: u32, is_declared: Bool) -> u32 {
  group = u32(@axis.groups.size)
  base = if parents.is_empty() { group } else { latest }
  top = @add_top(node, parents, base)
  @axis.groups.push(Group { first_top: top, last_top: top, base })
  if parents.size > 1 {
    for at in 0..@set_size {
      bits.for_each_in(@set(group)[at] & ~@set(base)[at], bit => {
        @axis.extras.push(Extra { group, above: @declared_groups[at * 64 + bit] })
      })
    }
  }

  if is_declared {
    bits.add(edit @sets.chunk(group, @set_size), @declared_groups.size)
    @declared_groups.push(group)
  }

  @sets.grow_by(@set_size, 0)
  group
}

fn Grouper.add_top(edit self, node: Size, parents: [u32], first_parent: u32) -> u32 {
  parents_start = u32(@axis.all_parents.size)
  if not parents.is_empty() { @axis.all_parents.push(first_parent) }
  for parent in parents {
    group = @axis.group_of_node[parent]
    if group != first_parent { @axis.all_parents.push(group) }
  }

  parents_end = u32(@axis.all_parents.size)
  @axis.tops.push(Top { node: u32(node), next: 0, parents_start, parents_end })
  u32(@axis.tops.size - 1)
}
