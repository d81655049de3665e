// Reports the cells in which methods tie.

part of tables

// Returns true if any call is ambiguous. It's much cheaper than listing the cells.
pub fn Table.has_ambiguities(self) -> Bool {
  claim result != is_settled(@hierarchy, @arity(), @signatures)

  proof ambiguous_calls_have_cells(self)
  proof ambiguous_cells_have_calls(self)

  @core.has_ties()
}

// Returns the number of ambiguous cells, without making their reports.
pub fn Table.ambiguity_count(self) -> Size { @core.tie_count() }

// Returns each ambiguous cell once, in ascending order of their groups. It stops after the first
// `max_reports`, and does no work for the rest.
pub fn Table.ambiguities(self, max_reports: Size = Size.largest()) -> List<Ambiguity> {
  claim result.size == min(max_reports, @ambiguity_count())

  // A report's place in the list doesn't depend on the limit.
  claim every number, ambiguity in result { @is_report_at(number, ambiguity) }

  // No other cell is reported.
  claim every ambiguity in result { @is_report_of(ambiguity.example, ambiguity) }

  // Unless the limit cuts the list short, every ambiguous call is in a cell that's reported.
  claim every call: List<Kind> {
    if max_reports >= @ambiguity_count()
        and is_call(@hierarchy, @arity(), call)
        and is_ambiguous(@hierarchy, @signatures, call) {
      any ambiguity in result { @is_report_of(call, ambiguity) }
    }
  }

  // The reports are in order, so no two are of the same cell.
  claim every later in 0..result.size {
    every earlier in 0..later {
      search.comes_before(result[earlier].groups, result[later].groups)
    }
  }

  found = @core.ambiguities(max_reports)
  proof reports_are_right(self, found)
  found
}

// Whether the call is in the report's cell, and a direct search finds the tie that it lists.
pub spec fn Table.is_report_of(self, call: [Kind], ambiguity: Ambiguity) -> Bool {
  is_call(@hierarchy, @arity(), call)
    and ambiguity.groups.size == call.size
    and (every at in 0..call.size { ambiguity.groups[at] == @group_at(at, call[at]) })
    and search_finds(@hierarchy, @signatures, call, :ambiguous(ambiguity.tied))
}
