// Groups the kinds that are interchangeable at one argument position.

import /src/kinds { Hierarchy, Kind }
import ./method_set { MethodSet }

pub type Axis {
  // The group of each kind, by its index. Groups are numbered in the order of their first kinds.
  pub readonly group_of: List<u32>,
  // The methods that accept each group's kinds.
  pub readonly groups: List<MethodSet>,
}

// `declared` has the kind that each method declares at this position.
pub fn Axis.new(hierarchy: Hierarchy, declared: [Kind]) -> Axis {
  claim result.describes(hierarchy, declared)

  declarers = declarers_by_kind(declared)
  var group_of = List<u32>(), groups = Set<MethodSet>()
  for index in 0..hierarchy.size() {
    invariant group_of.size == index
    invariant are_grouped(hierarchy, declared, group_of, groups.keys())
    invariant every group in 0..groups.size {
      any used in group_of { used == group }
    }

    kind = hierarchy.at(index)
    parents = hierarchy.parents(kind)

    // Most kinds add nothing to their one parent, and don't need a set of their own.
    if parents.size == 1 and not declarers.has(kind) {
      prove every method in 0..declared.size {
        hierarchy.is_a(kind, declared[method]) == hierarchy.is_a(parents[0], declared[method])
      }

      group_of.push(group_of[parents[0].index])
      continue
    }

    var accepting = MethodSet.empty(declared.size)
    for at, parent in parents {
      invariant accepting.is_for(declared.size)
      invariant every method: Size {
        accepting.holds(method)
          == (method < declared.size
            and any i in 0..at { hierarchy.is_a(parents[i], declared[method]) })
      }

      accepting.add_all(groups.key_at(group_of[parent.index]))
    }

    spec inherited = accepting
    if declarers.get(kind) is some(methods) {
      for at, method in methods {
        invariant accepting.is_for(declared.size)
        invariant every other: Size {
          accepting.holds(other) == (inherited.holds(other) or methods[..at].has(other))
        }

        accepting.add(method)
      }
    }

    prove accepts_exactly(accepting, hierarchy, declared, kind)

    group = groups.position(accepting) else groups.size
    if group == groups.size { groups.put(accepting) }
    group_of.push(u32(group))
  }

  Axis { group_of, groups: groups.into_list() }
}

fn declarers_by_kind(declared: [Kind]) -> Map<Kind, List<Size>> {
  claim lists_declarers(result, declared)

  var declarers = Map<Kind, List<Size>>()
  for method, kind in declared {
    invariant lists_declarers(declarers, declared[..method])

    declarers.get_or_insert(kind, []).push(method)
  }

  declarers
}

// Returns the methods that accept this kind.
pub fn Axis.accepting(self, kind: Kind) -> read MethodSet { @groups[@group_of[kind.index]] }

// Returns a parent of the kind that all of these methods accept, if it has one.
pub fn Axis.parent_accepted_by(
  self,
  methods: MethodSet,
  hierarchy: Hierarchy,
  kind: Kind,
) -> Kind? {
  claim if result is some(parent) {
    hierarchy.parents(kind).has(parent) and @is_accepted_by(parent, methods)
  }

  claim if result is none {
    every parent in hierarchy.parents(kind) { not @is_accepted_by(parent, methods) }
  }

  for parent in hierarchy.parents(kind) {
    if @accepting(parent).has_all(methods) { return parent }
  }

  none
}

// Returns the kinds in each group, in the order that they were added.
pub fn Axis.members(self, hierarchy: Hierarchy) -> List<List<Kind>> {
  claim result.size == @groups.size
  claim every group in 0..result.size {
    every kind: Kind {
      result[group].has(kind) == (@group_of.get(kind.index) is some(own) and own == group)
    }
  }

  var members = List.filled(@groups.size, List<Kind>())
  for index, group in @group_of { members[group].push(hierarchy.at(index)) }

  members
}

// Returns the kinds in each group that have no parent in that group.
pub fn Axis.tops(self, hierarchy: Hierarchy) -> List<List<Kind>> {
  claim result.size == @groups.size
  claim every group in 0..result.size {
    every kind: Kind {
      result[group].has(kind) == @is_top_of(group, hierarchy, kind)
    }
  }

  var tops = List.filled(@groups.size, List<Kind>())
  for index, group in @group_of {
    invariant every other in 0..tops.size {
      every kind: Kind {
        tops[other].has(kind) == (kind.index < index and @is_top_of(other, hierarchy, kind))
      }
    }

    kind = hierarchy.at(index)
    is_top = hierarchy.parents(kind).all(parent => @group_of[parent.index] != group)
    if is_top { tops[group].push(kind) }
  }

  tops
}

pub spec fn Axis.is_accepted_by(self, kind: Kind, methods: MethodSet) -> Bool {
  @group_of.get(kind.index) is some(group)
    and @groups.get(group) is some(accepting)
    and every method: Size {
      if methods.holds(method) { accepting.holds(method) }
    }
}

pub spec fn Axis.is_top_of(self, group: Int, hierarchy: Hierarchy, kind: Kind) -> Bool {
  hierarchy.has(kind)
    and kind.index < @group_of.size
    and @group_of[kind.index] == group
    and every parent in hierarchy.parents(kind) { @group_of[parent.index] != group }
}

// Each kind's group has just the methods that accept it. No two groups are alike, and none is
// unused.
pub spec fn Axis.describes(self, hierarchy: Hierarchy, declared: [Kind]) -> Bool {
  @group_of.size == hierarchy.size()
    and are_grouped(hierarchy, declared, @group_of, @groups)
    and (every j in 0..@groups.size {
      every i in 0..j { @groups[i] != @groups[j] }
    })
    and every group in 0..@groups.size {
      any used in @group_of { used == group }
    }
}

spec fn are_grouped(
  hierarchy: Hierarchy,
  declared: [Kind],
  group_of: [u32],
  groups: [MethodSet],
) -> Bool {
  (every methods in groups { methods.is_for(declared.size) }) and every kind: Kind {
    if kind.index < group_of.size {
      group_of[kind.index] < groups.size
        and accepts_exactly(groups[group_of[kind.index]], hierarchy, declared, kind)
    }
  }
}

spec fn accepts_exactly(
  methods: MethodSet,
  hierarchy: Hierarchy,
  declared: [Kind],
  kind: Kind,
) -> Bool {
  every method: Size {
    methods.holds(method) == (method < declared.size and hierarchy.is_a(kind, declared[method]))
  }
}

spec fn lists_declarers(declarers: Map<Kind, List<Size>>, declared: [Kind]) -> Bool {
  every kind: Kind {
    every method: Size {
      (declarers.get(kind) is some(methods) and methods.has(method))
        == (method < declared.size and declared[method] == kind)
    }
  }
}

pub proof fn groups_are_exact(
  axis: Axis,
  hierarchy: Hierarchy,
  declared: [Kind],
  a: Kind,
  b: Kind,
) {
  require axis.describes(hierarchy, declared) and hierarchy.has(a) and hierarchy.has(b)
  claim (axis.group_of[a.index] == axis.group_of[b.index])
    == every kind in declared { hierarchy.is_a(a, kind) == hierarchy.is_a(b, kind) }

  of_a = axis.groups[axis.group_of[a.index]]
  of_b = axis.groups[axis.group_of[b.index]]

  if every kind in declared { hierarchy.is_a(a, kind) == hierarchy.is_a(b, kind) } {
    method_set.same_methods_are_equal(of_a, of_b)
  }
}
