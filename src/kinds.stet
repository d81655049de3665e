// The kinds that arguments can have, and which of them descend from which.

// A kind in a Hierarchy. Indexes count up from 0 in the order that kinds were added. Nothing ties a
// Kind to one hierarchy, so use it only with the one that it came from.
pub type Kind { pub readonly index: Size }

pub Kind is Equal

// A parent is always added before its children and never changes, so there can be no cycle. The
// fields are Frozen so that any number of tables can keep a hierarchy without copying it.
pub type Hierarchy { entries: Frozen<List<Entry>>, by_name: Frozen<Map<Text, Kind>> }

type Entry { name: Text, parents: List<Kind> }

pub type KindError = name_taken(Text) | unknown_parent(Kind)

KindError is Shown {
  fn text(self) -> Text {
    match self {
      :name_taken(name) => "there is already a kind named {name}"
      :unknown_parent(parent) => "the parent with index {parent.index} isn't in this hierarchy"
    }
  }
}

pub fn Hierarchy.new() -> Hierarchy {
  Hierarchy { entries: Frozen.of(List<Entry>()), by_name: Frozen.of(Map<Text, Kind>()) }
}

// Adds a kind below all of these parents, whose order doesn't matter. A failure changes nothing.
pub fn Hierarchy.add(edit self, name: Str, parents: [Kind] = []) -> Kind fails KindError {
  if @by_name.has(name) { fail :name_taken(name) }
  for parent in parents {
    if not @has(parent) { fail :unknown_parent(parent) }
  }

  kind = Kind { index: @size() }
  @entries.edit_value((edit entries) => entries.push(Entry { name, parents }))
  @by_name.edit_value((edit by_name) => by_name[name] = kind)
  kind
}

// Returns the number of kinds.
pub fn Hierarchy.size(self) -> Size { @entries.size }

pub fn Hierarchy.has(self, kind: Kind) -> Bool { kind.index < @size() }

// Returns the kind that has this name.
pub fn Hierarchy.find(self, name: Str) -> Kind? { try @by_name.get(name) }

// Returns the kind that has this index.
pub fn Hierarchy.at(self, index: Size) -> Kind {
  require index < @size()

  Kind { index }
}

pub fn Hierarchy.name(self, kind: Kind) -> Str {
  require @has(kind)

  @entries[kind.index].name
}

pub fn Hierarchy.parents(self, kind: Kind) -> [Kind] {
  require @has(kind)

  @entries[kind.index].parents
}

// Writes a signature or a call by its kinds' names, as in "(Circle, Shape)".
pub fn Hierarchy.describe(self, kinds: [Kind]) -> Text {
  "({kinds.map(kind => @name(kind)).join(", ")})"
}
