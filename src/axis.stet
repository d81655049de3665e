// Groups the nodes that are interchangeable at one argument position.
//
// The same methods accept two kinds exactly when the same declared kinds are at or above them, so
// a group is known by that set. Groups are numbered in the order of their first kinds, which puts
// each one after the declared groups above it, and after the groups of its first kind's parents.
//
// Sets are only compared at a merge, which is a node with several parents. So they leave out the
// declared kinds that have no merge below them, and with single inheritance they're empty.

part proofs/axis, proofs/grouper

import ./bits
import ./rows { row_of }
import ./search { is_ascending }
import ./skeleton { Skeleton }

// A node that has no parent in its own group. A declared kind is its group's only top.
pub data Top {
  node: u32,
  // The number of the group's next top, or 0 if this is the last.
  next: u32,
  parents_start: u32,
  parents_end: u32,
}

pub data Group {
  // The numbers of the group's first and last tops.
  first_top: u32,
  last_top: u32,
  top_count: u32,
  // The group of one of the first top's parents, or this group if it has none.
  base: u32,
}

// The declared groups that are above `group`, but aren't at or above its base. A group may have
// thousands, so they're kept as the words of a set, and this is one that isn't empty.
pub data Extra { group: u32, word: u32, members: u64 }

pub type Axis {
  pub readonly group_of_node: List<u32>,
  pub readonly groups: List<Group>,
  pub readonly tops: List<Top>,
  // The groups of the declared nodes that are above a merge. A set has a bit for each of these.
  pub readonly declared_groups: List<u32>,
  // In ascending order of their groups.
  pub readonly extras: List<Extra>,
  all_parents: List<u32>,
  // Where each group was last put in `all_parents`, if it has been.
  last_listed: List<u32>,
  pub readonly skeleton: ProofOnly<Skeleton>,
  pub readonly declared: ProofOnly<List<u64>>,
}

// Returns the groups of a top's parents. For a group's first top, they start with its base. They're
// read in every cell of the top's group, so each is there once, however many parents it has.
pub fn Axis.parents(self, top: Top) -> [u32] { @all_parents[top.parents_start..top.parents_end] }

pub fn Axis.first_top(self, group: Size) -> Top { @tops[@groups[group].first_top] }

// Returns the numbers of a group's tops, in the order of their kinds.
pub inline fn Axis.tops_of(self, group: Size) -> Tops {
  proved require @has_chains() and group < @groups.size
  claim result.is_for(self, group)
  claim every number in 0..result.end() { @group_of_top(number) != group }

  Tops { axis: self, group: proof_only(group), link: @groups[group].first_top, has_started: false }
}

// Follows the chain of one group's tops. A link of 0 ends it, unless that's the first. An optional
// link would be plainer, but it made the proposals slower.
pub type Tops { axis: read Axis, group: ProofOnly<Size>, link: u32, has_started: Bool }
  claim @axis.has_chains() and (@is_done() or @axis.group_of_top(@link) == @group)

inline fn Tops.is_done(self) -> Bool { @link == 0 and @has_started }

pub Tops is Iterator {
  inline fn next(edit self) -> Size? {
    spec start = (old self).end()
    claim @is_for(old @axis, old @group)
    claim if result is some(number) {
      number == start < @end() and @axis.group_of_top(number) == @group
    } else {
      start == @end() == @axis.tops.size
    }

    claim every other in start + 1..@end() { @axis.group_of_top(other) != @group }

    if @is_done() { return none }
    number = Size(@link)
    @link = @axis.tops[number].next
    @has_started = true
    number
  }
}

// `declared` is the set of the nodes that some method declares at this position.
pub fn Axis.new(skeleton: Skeleton, declared: [u64]) -> Axis {
  claim identical(result.skeleton, skeleton)
    and result.declared == declared
    and result.is_complete()

  var grouper = Grouper.new(skeleton, declared)
  for node in 0..skeleton.size() {
    invariant grouper.is_valid() and grouper.axis.group_of_node.size == node

    grouper.place(node, skeleton.parents(node), bits.has(declared, node))
  }

  take grouper.axis
}

// Puts the next node in the same group as one of its parents.
inline fn Axis.join(edit self, node: Size, group: u32) {
  proved require @is_valid() and @is_next(node) and @has_parent_in(node, group)
  proved require @are_alike(node, @first_node(group))
  claim @is_valid() and @has_joined(old self)

  @group_of_node.push(group)
  proof groups_stay(old self, self)
}

// Puts the next node in a group that has none of its parents.
fn Axis.join_as_top(edit self, node: Size, parents: [u32], latest: u32, group: u32) {
  proved require @is_valid() and @is_next(node) and parents == @skeleton.parents_of(node)
  proved require parents.is_empty() or @has_parent_in(node, latest)
  proved require group < @groups.size and @are_alike(node, @first_node(group))
  claim @is_valid() and @has_joined(old self)

  top = @add_top(node, parents, latest)
  @tops[@groups[group].last_top].next = top
  @groups[group].last_top = top
  @groups[group].top_count += 1
  @group_of_node.push(group)
  prove every number in 0..@groups.size { @first_node(number) == (old self).first_node(number) }
  proof groups_stay(old self, self)

  prove @has_tops()
  prove @has_chains()
}

// Makes the next node the first of a new group, which has no extras yet.
inline fn Axis.start_group(edit self, node: Size, parents: [u32], base: u32) {
  proved require @is_valid() and @is_next(node) and parents == @skeleton.parents_of(node)
  proved require parents.is_empty() or @has_parent_in(node, base)
  proved require every group in 0..@groups.size { not @are_alike(node, @first_node(group)) }
  claim @has_groups() and @has_tops() and @has_chains() and @follows(old self)
  claim @groups.size == old @groups.size + 1 and @extras == old @extras
  claim @first_node(@groups.size - 1) == node and @groups[@groups.size - 1].base == base

  top = @add_top(node, parents, base)
  @group_of_node.push(u32(@groups.size))
  @groups.push(Group { first_top: top, last_top: top, top_count: 1, base })
  prove every number in 0..@groups.size - 1 { @first_node(number) == (old self).first_node(number) }
}

fn Axis.add_top(edit self, node: Size, parents: [u32], first_parent: u32) -> u32 {
  proved require @has_tops() and @is_next(node) and parents == @skeleton.parents_of(node)
  proved require parents.is_empty() or @has_parent_in(node, first_parent)
  claim result == old @tops.size and @tops.size == result + 1 and (old @tops).is_prefix_of(@tops)
  claim @tops[result].node == node and @tops[result].next == 0
  claim every top in @tops { @has_parents(top) }

  parents_start = u32(@all_parents.size)
  if not parents.is_empty() { @all_parents.push(first_parent) }
  for at, parent in parents {
    invariant (old @all_parents).is_prefix_of(@all_parents)
    invariant every group in @all_parents[parents_start..] { (old self).has_parent_in(node, group) }
    invariant parents.is_empty() or @all_parents[parents_start..].has(first_parent)
    invariant every done in 0..at {
      @all_parents[parents_start..].has(@group_of_node[parents[done]])
    }

    group = @group_of_node[parent]
    if group == first_parent { continue }
    if parents.size == 2 {
      // This is the only other parent, so most tables never need `last_listed`.
      @all_parents.push(group)
    } else {
      @last_listed.grow_to(@groups.size, 0)
      list_once(edit @all_parents, parents_start, group, edit @last_listed[group])
    }
  }

  parents_end = u32(@all_parents.size)
  @tops.push(Top { node: u32(node), next: 0, parents_start, parents_end })
  prove every top in old @tops { @parents_of(top) == (old self).parents_of(top) }
  u32(@tops.size - 1)
}

// Adds a group to those from `start` on, unless it's still there from when it was last listed.
inline fn list_once(edit groups: List<u32>, start: Size, group: u32, edit last_listed: u32) {
  if last_listed >= start and groups.get(last_listed) == group { return }
  last_listed = u32(groups.size)
  groups.push(group)
}

type Grouper {
  axis: Axis,
  above_merges: List<u64>,
  // Each group's set, and then one for the node that's being placed.
  sets: List<u64>,
  set_size: Size,
  // A hash table of the groups that aren't declared, by their sets. It's never over half full.
  slots: List<u32>,
}

const empty_slot = u32.max_value()
const hash_factor: u64 = 0x9e37_79b9_7f4a_7c15

fn Grouper.new(skeleton: Skeleton, declared: [u64]) -> Grouper {
  claim identical(result.axis.skeleton, skeleton) and result.axis.declared == declared
  claim result.is_valid() and result.axis.group_of_node.is_empty()

  var axis = Axis {
    group_of_node: [],
    groups: [],
    tops: [],
    declared_groups: [],
    extras: [],
    all_parents: [],
    last_listed: [],
    skeleton: proof_only(skeleton),
    declared: proof_only(declared),
  }

  node_count = skeleton.size()
  axis.group_of_node.reserve_exact(node_count)
  axis.groups.reserve_exact(node_count)
  axis.tops.reserve_exact(node_count)
  axis.all_parents.reserve_exact(2 * node_count)

  declared_count: Size = declared.sum(word => word.count_ones())
  above_merges = find_above_merges(skeleton)
  var bit_count: Size = 0
  for at, word in declared { bit_count += (word & above_merges[at]).count_ones() }
  set_size = bit_count.ceil_div(64)
  var sets = List<u64>()
  sets.reserve((declared_count + 16) * set_size)
  sets.grow_by(set_size, 0)
  axis.declared_groups.reserve_exact(bit_count)
  slots = List.filled(2 << u64(node_count - declared_count).bit_width(), empty_slot)
  Grouper { axis, above_merges, sets, set_size, slots }
}

// Returns the set of the nodes that have a merge below them.
fn find_above_merges(skeleton: Skeleton) -> List<u64> {
  claim covers_merges(skeleton, result, 0)

  var above = bits.empty(skeleton.size())
  for node in reverse 0..skeleton.size() {
    // A node's children all come after it, so its own bit is known by the time that it's reached.
    invariant covers_merges(skeleton, above, node)

    parents = skeleton.parents(node)
    if parents.size > 1 or bits.has(above, node) {
      for at, parent in parents {
        invariant covers_merges(skeleton, above, node + 1)
        invariant every done in 0..at { bits.holds(above, parents[done]) }

        bits.add(edit above, parent)
      }
    }
  }

  above
}

// Puts the next node in its group.
inline fn Grouper.place(edit self, node: Size, parents: [u32], is_declared: Bool) {
  proved require @is_valid() and @axis.is_next(node) and parents == @axis.skeleton.parents_of(node)
  proved require is_declared == bits.holds(@axis.declared, node)
  claim @is_valid() and @axis.follows(old @axis)

  var latest: u32 = 0, earliest = u32.max_value()
  for at, parent in parents {
    invariant every done in 0..at { earliest <= @axis.group_of_node[parents[done]] <= latest }
    invariant if at == 0 {
      latest == 0 and earliest == u32.max_value()
    } else {
      @axis.has_parent_in(node, latest)
    }

    latest = max(latest, @axis.group_of_node[parent])
    earliest = min(earliest, @axis.group_of_node[parent])
  }

  if earliest == latest and not is_declared {
    proof only_parent_is_alike(@axis, node, latest)
    @axis.join(node, latest)
    proof joining_keeps_sets(old self, self)
    return
  }

  fresh = @axis.groups.size
  @gather(node, parents)
  spec gathered = self
  if is_declared {
    proof declared_node_is_new(@axis, node)
    @add_group(node, parents, latest, is_declared)
    return
  }

  proof merge_has_whole_set(self, node)
  proof sets_tell_groups_apart(self, node)
  for parent in parents {
    inherited = @axis.group_of_node[parent]
    if @set(inherited) == @set(fresh) {
      @axis.join(node, inherited)
      proof joining_keeps_sets(gathered, self)
      return
    }
  }

  slot = @slot_for(fresh)
  known = @slots[slot]
  if known != empty_slot {
    @axis.join_as_top(node, parents, latest, known)
    return
  }

  proof unslotted_node_is_new(self, node, slot)
  @add_group(node, parents, latest, is_declared)
  @slots[slot] = u32(fresh)
  proof slot_is_filled(gathered, self, slot)
}

fn Grouper.set(self, group: Size) -> [u64] {
  claim result == @set_of(group)

  @sets.chunk(group, @set_size)
}

// Makes the last set the union of the sets of the next node's parents.
inline fn Grouper.gather(edit self, node: Size, parents: [u32]) {
  proved require @is_valid() and @axis.is_next(node) and parents == @axis.skeleton.parents_of(node)
  claim @is_valid() and @is_set_of(@set_of(@axis.groups.size), node)

  start = @axis.groups.size * @set_size

  for at in 0..@set_size {
    invariant every done in 0..at {
      every bit in 0..64 {
        has_bit(@sets[start + done], bit) == (old self).any_has(parents, done, bit)
      }
    }

    var word: u64 = 0
    for number, parent in parents {
      invariant every bit in 0..64 {
        has_bit(word, bit) == (old self).any_has(parents[..number], at, bit)
      }

      word |= @sets[@axis.group_of_node[parent] * @set_size + at]
    }

    @sets[start + at] = word
  }

  proof union_is_set_of_node(old self, node, @set_of(@axis.groups.size))
}

// Returns the slot that has a group with the same set as this one, or else an empty slot.
inline fn Grouper.slot_for(self, group: Size) -> Size {
  claim result < @slots.size
  claim @slots[result] == empty_slot or @set_of(@slots[result]) == @set_of(group)
  claim every slot, other in @slots {
    if is_on_the_way(@home_of(group), slot, result) {
      other != empty_slot and @set_of(other) != @set_of(group)
    }
  }

  var hash: u64 = 0
  for at, word in @set(group) {
    invariant hash == hash_of(@set_of(group)[..at])

    hash = (hash.rotate_left(29) ^ word) *% hash_factor
  }

  var slot = Size(hash.mul_high(u64(@slots.size)))
  while @slots[slot] != empty_slot and @set(@slots[slot]) != @set(group) {
    slot = if slot + 1 < @slots.size { slot + 1 } else { 0 }
  }

  slot
}

// Starts a group whose set is the last one, along with its own node if that has a bit.
fn Grouper.add_group(edit self, node: Size, parents: [u32], latest: u32, is_declared: Bool) {
  spec added = old @axis.groups.size
  proved require @axis.is_valid() and @has_sets() and @is_set_of(@set_of(@axis.groups.size), node)
  proved require @axis.is_next(node) and parents == @axis.skeleton.parents_of(node)
  proved require parents.is_empty() or @axis.has_parent_in(node, latest)
  proved require is_declared == bits.holds(@axis.declared, node)
  proved require every group in 0..@axis.groups.size {
    not @axis.are_alike(node, @axis.first_node(group))
  }

  claim @axis.is_valid() and @has_sets() and @axis.follows(old @axis)
  claim @axis.groups.size == added + 1 and @axis.first_node(added) == node and added < empty_slot
  claim every group in 0..added + Int(not is_declared) {
    @set_of(group) == (old self).set_of(group)
  }

  group = u32(@axis.groups.size)
  if group == empty_slot { panic("a hierarchy has fewer than 2^32 kinds") }
  base = if parents.is_empty() { group } else { latest }
  @axis.start_group(node, parents, base)
  spec started = @axis
  if parents.size > 1 {
    find_extras(
      edit @axis.extras,
      group,
      @sets.chunk(group, @set_size),
      @sets.chunk(base, @set_size),
    )
  }

  if is_declared and bits.has(@above_merges, node) {
    bits.add(edit @sets.chunk(group, @set_size), @axis.declared_groups.size)
    @axis.declared_groups.push(group)
  }

  proof extras_are_right(old self, started, @axis, node)
  @sets.grow_by(@set_size, 0)
  proof sets_are_right(old self, self, node)
}

// Adds extras for the declared groups that are in a group's set, and not in its base's.
inline fn find_extras(edit extras: List<Extra>, group: u32, own: [u64], inherited: [u64]) {
  claim (old extras).is_prefix_of(extras)
  claim are_new(extras[old extras.size..], group, own, inherited, own.size)

  for at, word in own {
    members = word & ~inherited[at]
    if members != 0 { extras.push(Extra { group, word: u32(at), members }) }
  }
}
