// Reports the cells in which methods tie.

part of tables

pub data Ambiguity {
  // The cell's group at each position. It holds every call whose kinds are in these groups.
  groups: List<Size>,
  // One of those calls, made of the first kind in each group.
  example: List<Kind>,
  // The methods that tie, in ascending order.
  tied: List<Size>,
}

// Returns true if any call is ambiguous. It's much cheaper than listing the cells.
pub fn Table.has_ambiguities(self) -> Bool { @cells.has(ambiguous_cell) }

// Returns each ambiguous cell once, in ascending order of their groups.
pub fn Table.ambiguities(self) -> List<Ambiguity> {
  members = @axes.map(axis => axis.members(@hierarchy))
  var found = List<Ambiguity>()
  for cell, stored in @cells {
    if stored != ambiguous_cell { continue }
    groups = groups_in(@axes, cell)
    example = List.filled_by(groups.size, position => members[position][groups[position]][0])
    found.push(Ambiguity { groups, example, tied: @tied_in(cell) })
  }

  found
}
