// Each kind's parents and whether it's abstract, which is all of a hierarchy that a table keeps.
//
// They're stored in blocks that never change once they're full. So a copy shares those with the
// original, and adding a kind to either only copies the last blocks.

import ./kinds { Hierarchy, Kind, kind_at }
import ./search { is_allowed }

pub type Lineage {
  // The parents of all the kinds, and where each kind's start.
  all_parents: Blocks<u32>,
  parent_starts: Blocks<u32>,
  abstract_flags: Blocks<Bool>,
}

pub fn Lineage.new() -> Lineage {
  claim result.describes([])

  var parent_starts = Blocks<u32> {}
  parent_starts.push(0)
  Lineage { all_parents: Blocks {}, parent_starts, abstract_flags: Blocks {} }
}

// Adds the next kind below these parents.
pub fn Lineage.add(edit self, parents: [Kind], is_abstract: Bool) {
  claim every earlier: List<List<Kind>> {
    if (old self).describes(earlier) { @describes(earlier + [parents]) }
  }

  claim @flags() == (old self).flags() + [is_abstract]

  for parent in parents { @all_parents.push(u32(parent.index)) }
  @parent_starts.push(u32(@all_parents.size()))
  @abstract_flags.push(is_abstract)
}

// Returns the number of kinds.
pub fn Lineage.size(self) -> Size { @parent_starts.size() - 1 }

pub fn Lineage.parent_count(self, kind: Kind) -> Size {
  @parent_starts.at(kind.index + 1) - @parent_starts.at(kind.index)
}

pub fn Lineage.parent(self, kind: Kind, number: Size) -> Kind {
  kind_at(@all_parents.at(@parent_starts.at(kind.index) + number))
}

pub fn Lineage.is_abstract(self, kind: Kind) -> Bool {
  claim kind.index < @flags().size and result == @flags()[kind.index]

  @abstract_flags.at(kind.index)
}

// Returns the concrete kinds that are `bound` or descend from it, in the order that they were
// added. With no bound, it returns them all.
pub fn Lineage.concrete_kinds(self, bound: Kind?, hierarchy: ProofOnly<Hierarchy>) -> List<Kind> {
  proved require hierarchy.has_lineage(self) and (bound?.index else 0) <= hierarchy.size()
  claim every kind: Kind { result.has(kind) == is_allowed(hierarchy, bound, kind) }
  claim are_in_order(result)

  var is_within = List.filled(@size(), false), found = List<Kind>()
  for index in (bound?.index else 0)..@size() {
    invariant if bound is some(top) {
      every other, is_marked in is_within {
        is_marked == (other < index and hierarchy.is_a(kind_at(other), top))
      }
    }

    invariant every kind: Kind {
      found.has(kind) == (kind.index < index and is_allowed(hierarchy, bound, kind))
    }

    kind = kind_at(index)
    is_within[index] =
      bound is none or bound == kind or @has_marked_parent(kind, is_within, hierarchy)
    if is_within[index] and not @is_abstract(kind) { found.push(kind) }
  }

  found
}

pub spec fn are_in_order(kinds: [Kind]) -> Bool {
  every later in 0..kinds.size {
    every earlier in 0..later { kinds[earlier].index < kinds[later].index }
  }
}

fn Lineage.has_marked_parent(
  self,
  kind: Kind,
  is_marked: [Bool],
  hierarchy: ProofOnly<Hierarchy>,
) -> Bool {
  proved require hierarchy.has_lineage(self)
    and hierarchy.has(kind)
    and is_marked.size == hierarchy.size()
  claim result == any parent in hierarchy.parents(kind) { is_marked[parent.index] }

  for number in 0..@parent_count(kind) {
    if is_marked[@parent(kind, number).index] { return true }
  }

  false
}

// Whether each kind is abstract, by its index.
pub spec fn Lineage.flags(self) -> [Bool] { @abstract_flags.items }

// Whether this is the lineage of the kinds that have these parents.
pub spec fn Lineage.describes(self, parents: [List<Kind>]) -> Bool {
  starts = @parent_starts.items
  all = @all_parents.items
  starts.size == parents.size + 1
    and @flags().size == parents.size
    and starts[parents.size] == all.size
    and every index, own in parents {
      starts[index] + own.size == starts[index + 1] <= all.size
        and every number, parent in own { all[starts[index] + number] == parent.index }
    }
}

const block_size = 256

// A list that only grows.
type Blocks<T: Plain + Equal> {
  full: List<Frozen<List<T>>> = [],
  last: List<T> = [],
  items: ProofOnly<List<T>> = proof_only([]),
}
  claim @last.size < block_size and @items.size == @full.size * block_size + @last.size
  claim every number, block in @full {
    block.size == block_size
      and every at, item in block.value { item == @items[number * block_size + at] }
  }
  claim @last == @items[@full.size * block_size..]

fn Blocks.size(self) -> Size { @full.size * block_size + @last.size }

fn Blocks.push(edit self, item: T) {
  claim @items == old @items + [item]

  @last.push(item)
  if @last.size == block_size { @full.push(Frozen.of(replace(edit @last, []))) }
  @items = proof_only(@items + [item])
}

fn Blocks.at(self, index: Size) -> T {
  claim index < @items.size and result == @items[index]

  if @full.get(index / block_size) is some(block) { return block[index % block_size] }
  @last[index - @full.size * block_size]
}
