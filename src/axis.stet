// Groups the kinds that are interchangeable at one argument position.

import ./kinds { Hierarchy, Kind }
import ./method_set { MethodSet }

pub type Axis {
  // The group of each kind, by its index. Groups are numbered in the order of their first kinds.
  pub readonly group_of: List<u32>,
  // The methods that accept each group's kinds.
  pub readonly groups: List<MethodSet>,
}

// `declared` has the kind that each method declares at this position.
pub fn Axis.new(hierarchy: Hierarchy, declared: [Kind]) -> Axis {
  declarers = declarers_by_kind(declared)
  var group_of = List<u32>(), groups = Set<MethodSet>()
  for index in 0..hierarchy.size() {
    kind = hierarchy.at(index)
    parents = hierarchy.parents(kind)

    // Most kinds add nothing to their one parent, and don't need a set of their own.
    if parents.size == 1 and not declarers.has(kind) {
      group_of.push(group_of[parents[0].index])
      continue
    }

    var accepting = MethodSet.empty(declared.size)
    for parent in parents { accepting.add_all(groups.key_at(group_of[parent.index])) }
    if declarers.get(kind) is some(methods) {
      for method in methods { accepting.add(method) }
    }

    group = groups.position(accepting) else groups.size
    if group == groups.size { groups.put(accepting) }
    group_of.push(u32(group))
  }

  Axis { group_of, groups: groups.into_list() }
}

fn declarers_by_kind(declared: [Kind]) -> Map<Kind, List<Size>> {
  var declarers = Map<Kind, List<Size>>()
  for method, kind in declared { declarers.get_or_insert(kind, []).push(method) }
  declarers
}

// Returns the methods that accept this kind.
pub fn Axis.accepting(self, kind: Kind) -> read MethodSet { @groups[@group_of[kind.index]] }

// Returns a parent of the kind that all of these methods accept, if it has one.
pub fn Axis.parent_accepted_by(
  self,
  methods: MethodSet,
  hierarchy: Hierarchy,
  kind: Kind,
) -> Kind? {
  for parent in hierarchy.parents(kind) {
    if @accepting(parent).has_all(methods) { return parent }
  }

  none
}

// Returns the kinds in each group, in the order that they were added.
pub fn Axis.members(self, hierarchy: Hierarchy) -> List<List<Kind>> {
  var members = List.filled(@groups.size, List<Kind>())
  for index, group in @group_of { members[group].push(hierarchy.at(index)) }
  members
}

// Returns the kinds in each group that have no parent in that group.
pub fn Axis.tops(self, hierarchy: Hierarchy) -> List<List<Kind>> {
  var tops = List.filled(@groups.size, List<Kind>())
  for index, group in @group_of {
    kind = hierarchy.at(index)
    is_top = hierarchy.parents(kind).all(parent => @group_of[parent.index] != group)
    if is_top { tops[group].push(kind) }
  }

  tops
}
