// The kinds that arguments can have, and which of them descend from which.

import ./forest { Forest }
import ./lineage { Lineage }

// A kind in a Hierarchy. Indexes count up from 0 in the order that kinds were added. Nothing ties a
// Kind to one hierarchy, so use it only with the one that it came from.
pub type Kind { pub readonly index: Size }

pub Kind is Equal

// A parent is always added before its children and never changes, so there can be no cycle. The
// contents are Frozen so that copies can share them, until `add` is called on one.
pub type Hierarchy { contents: Frozen<Contents> }
  claim every index in 0..@contents.parents.size {
    every parent in @contents.parents[index] { parent.index < index }
  }

// A kind's index is its position in each of these.
type Contents {
  names: Set<Text>,
  parents: List<List<Kind>>,
  forest: Forest,
  lineage: Frozen<Lineage>,
}
  claim @names.size == @parents.size and @forest.describes(@parents)
  claim @lineage.describes(@parents)

pub type KindError = name_taken(Text) | unknown_parent(Kind)

KindError is Shown {
  fn text(self) -> Text {
    match self {
      :name_taken(name) => "there is already a kind named {name}"
      :unknown_parent(parent) => "the parent with index {parent.index} isn't in this hierarchy"
    }
  }
}

pub fn Hierarchy.new() -> Hierarchy {
  claim result.size() == 0

  lineage = Frozen.of(Lineage.new())
  contents = Contents { names: Set(), parents: [], forest: Forest.new(), lineage }
  Hierarchy { contents: Frozen.of(contents) }
}

// Adds a kind below all of these parents, whose order doesn't matter. No value is ever just an
// abstract kind. A failure changes nothing.
pub fn Hierarchy.add(edit self, name: Str, parents: [Kind] = [], is_abstract: Bool = false) -> Kind
    fails KindError {
  claim fails
    == ((old self).find(name) is not none or not parents.all(parent => (old self).has(parent)))
  claim if fails { identical(self, old self) }
  claim if succeeds {
    result.index == (old self).size() and @size() == result.index + 1
  }

  claim if succeeds { @name(result) == name and @parents(result) == parents }
  claim @extends(old self)
  claim every index in 0..(old self).size() { @name(@at(index)) == (old self).name(@at(index)) }

  claim if succeeds { @is_concrete(result) != is_abstract }
  claim every index in 0..(old self).size() {
    @is_concrete(@at(index)) == (old self).is_concrete(@at(index))
  }

  if @contents.names.has(name) { fail :name_taken(name) }
  for parent in parents {
    if not @has(parent) { fail :unknown_parent(parent) }
  }

  kind = Kind { index: @size() }
  @contents.edit_value((edit contents) => {
    contents.names.add(name)
    contents.parents.push(parents)
    contents.forest.add(parents)
    contents.lineage.edit_value((edit lineage) => lineage.add(parents, is_abstract))
  })

  kind
}

// Returns the number of kinds.
pub fn Hierarchy.size(self) -> Size { @contents.parents.size }

pub fn Hierarchy.has(self, kind: Kind) -> Bool { kind.index < @size() }

// Returns the kind that has this name.
pub fn Hierarchy.find(self, name: Str) -> Kind? {
  claim if result is some(kind) { @has(kind) }
  claim every index in 0..@size() { (@name(@at(index)) == name) == (result == @at(index)) }

  Kind { index: try @contents.names.position(name) }
}

// Returns the kind that has this index.
pub fn Hierarchy.at(self, index: Size) -> Kind {
  require index < @size()

  Kind { index }
}

pub fn Hierarchy.name(self, kind: Kind) -> Str {
  require @has(kind)

  @contents.names.key_at(kind.index)
}

pub fn Hierarchy.parents(self, kind: Kind) -> [Kind] {
  require @has(kind)

  @contents.parents[kind.index]
}

pub fn Hierarchy.is_abstract(self, kind: Kind) -> Bool {
  require @has(kind)
  claim result != @is_concrete(kind)

  @contents.lineage.is_abstract(kind)
}

internal fn Hierarchy.forest(self) -> read Forest { @contents.forest }

// A table keeps this and not the hierarchy, which the next `add` would then have to copy whole.
internal fn Hierarchy.lineage(self) -> Frozen<Lineage> { @contents.lineage }

// The parents of each kind, by its index.
internal spec fn Hierarchy.links(self) -> [List<Kind>] { @contents.parents }

// Whether the hierarchy has the kind, and it isn't abstract.
pub spec fn Hierarchy.is_concrete(self, kind: Kind) -> Bool {
  @has(kind) and @contents.lineage.flags().get(kind.index) == false
}

// Whether this lineage has the same kinds, with the same parents, and the same ones are abstract.
internal spec fn Hierarchy.has_lineage(self, lineage: Lineage) -> Bool {
  lineage.describes(@links()) and lineage.flags() == @contents.lineage.flags()
}

// Writes a signature or a call by its kinds' names, as in "(Circle, Shape)".
pub fn Hierarchy.describe(self, kinds: [Kind]) -> Text {
  "({kinds.map(kind => @name(kind)).join(", ")})"
}

// Whether `kind` is `ancestor`, or descends from it through any of its parents.
pub spec fn Hierarchy.is_a(self, kind: Kind, ancestor: Kind) -> Bool {
  decreases kind.index
  claim if result { ancestor.index <= kind.index }

  kind == ancestor or (@has(kind) and any parent in @parents(kind) { @is_a(parent, ancestor) })
}

// Whether this is `earlier`, perhaps with more kinds added.
pub spec fn Hierarchy.extends(self, earlier: Hierarchy) -> Bool {
  earlier.size() <= @size() and every index in 0..earlier.size() {
    @contents.parents[index] == earlier.contents.parents[index]
  }
}

pub proof fn is_a_is_transitive(hierarchy: Hierarchy, kind: Kind, middle: Kind, top: Kind) {
  require hierarchy.is_a(kind, middle) and hierarchy.is_a(middle, top)
  decreases kind.index
  claim hierarchy.is_a(kind, top)

  if kind != middle {
    prove every parent in hierarchy.parents(kind) {
      if hierarchy.is_a(parent, middle) { hierarchy.is_a(parent, top) }
    } by {
      is_a_is_transitive(hierarchy, parent, middle, top)
    }
  }
}

pub proof fn ancestors_never_change(
  earlier: Hierarchy,
  later: Hierarchy,
  kind: Kind,
  ancestor: Kind,
) {
  require later.extends(earlier) and earlier.has(kind)
  decreases kind.index
  claim later.is_a(kind, ancestor) == earlier.is_a(kind, ancestor)

  prove every parent in earlier.parents(kind) {
    later.is_a(parent, ancestor) == earlier.is_a(parent, ancestor)
  } by {
    ancestors_never_change(earlier, later, parent, ancestor)
  }
}

// This is `Hierarchy.at` for a table, which has no hierarchy to ask, and for claims.
pub fn kind_at(index: Size) -> Kind { Kind { index } }
