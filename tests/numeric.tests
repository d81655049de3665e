// The kinds and methods of a language's arithmetic, which several tests start from.

import ../dispatch { Hierarchy, Kind, Table }

pub fn numeric_kinds() -> Hierarchy {
  var kinds = Hierarchy.new()
  number = kinds.add("Number", is_abstract: true)
  integer = kinds.add("Integer", [number], is_abstract: true)
  float = kinds.add("Float", [number], is_abstract: true)
  for name in ["I32", "I64"] { _ = kinds.add(name, [integer]) }
  for name in ["F32", "F64"] { _ = kinds.add(name, [float]) }
  kinds
}

pub fn numeric_table(kinds: Hierarchy) -> Table {
  signatures = [
    "Integer Integer", "Float Number", "Number Float", "F32 Float", "F64 Float", "Float Integer",
  ]

  Table.build(kinds, 2, signatures.map(names => named(kinds, names)))
}

// Returns the kinds that have these names, which are separated by spaces.
pub fn named(kinds: Hierarchy, names: Str) -> List<Kind> {
  names.words().map(name => kinds.find(name) else panic("there's no kind named {name}"))
}
