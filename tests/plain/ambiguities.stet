// Reports the cells in which methods tie.

part of tables

// Returns true if any call is ambiguous. It's much cheaper than listing the cells.
pub fn Table.has_ambiguities(self) -> Bool {
  claim result != is_settled(@hierarchy, @arity(), @signatures)

  proof ambiguous_calls_have_cells(self)
  prove every cell in 0..@cells.size {
    if @cells[cell] == ambiguous_cell { not is_settled(@hierarchy, @arity(), @signatures) }
  } by {
    ambiguous_cell_has_call(self, cell)
  }

  @cells.has(ambiguous_cell)
}

// Returns each ambiguous cell once, in ascending order of their groups.
pub fn Table.ambiguities(self) -> List<Ambiguity> {
  // No other cell is reported.
  claim every ambiguity in result { @is_report_of(ambiguity.example, ambiguity) }

  // Every ambiguous call is in a cell that's reported.
  claim every call: List<Kind> {
    if is_call(@hierarchy, @arity(), call) and is_ambiguous(@hierarchy, @signatures, call) {
      any ambiguity in result { @is_report_of(call, ambiguity) }
    }
  }

  members = @axes.map(axis => axis.members(@hierarchy))
  var found = List<Ambiguity>()
  for cell, stored in @cells {
    invariant every done in 0..cell {
      every call: List<Kind> {
        if @cells[done] == ambiguous_cell and is_in(@axes, done, call) {
          any ambiguity in found { @is_report_of(call, ambiguity) }
        }
      }
    }

    if stored != ambiguous_cell { continue }
    groups = groups_in(@axes, cell)
    example = List.filled_by(groups.size, position => members[position][groups[position]][0])

    prove is_in(@axes, cell, example)
    ambiguity = Ambiguity { groups, example, tied: @tied_in(cell) }

    found.push(ambiguity)
  }

  proof ambiguous_calls_have_cells(self)
  found
}

// Whether the call is in the report's cell, and a direct search finds the tie that it lists.
pub spec fn Table.is_report_of(self, call: [Kind], ambiguity: Ambiguity) -> Bool {
  is_call(@hierarchy, @arity(), call)
    and ambiguity.groups.size == call.size
    and (every at in 0..call.size { ambiguity.groups[at] == @group_of(at, call[at]) })
    and search_finds(@hierarchy, @signatures, call, :ambiguous(ambiguity.tied))
}
