// Reports the cells in which methods tie.

part of tables

// Returns true if any call is ambiguous. It's much cheaper than listing the cells.
pub fn Table.has_ambiguities(self) -> Bool {
  claim result != is_settled(@hierarchy, @arity(), @signatures)

  proof ambiguous_calls_have_cells(self)
  proof ambiguous_cells_have_calls(self)

  @core.has_ties()
}

// Returns the number of ambiguous cells, without making their reports.
pub fn Table.ambiguity_count(self) -> Size { @core.tie_count() }

// Returns each ambiguous cell once, in ascending order of their groups. It stops after the first
// `max_reports`, and does no work for the rest.
pub fn Table.ambiguities(self, max_reports: Size = Size.largest()) -> List<Ambiguity> {
  claim result.size == min(max_reports, @ambiguity_count())

  // A report's place in the list doesn't depend on the limit.
  claim every number, ambiguity in result { @is_report_at(number, ambiguity) }

  // No other cell is reported.
  claim every ambiguity in result { @is_report_of(ambiguity.example, ambiguity) }

  // Unless the limit cuts the list short, every ambiguous call is in a cell that's reported.
  claim every call: List<Kind> {
    if max_reports >= @ambiguity_count()
        and is_call(@hierarchy, @arity(), call)
        and is_ambiguous(@hierarchy, @signatures, call) {
      any ambiguity in result { @is_report_of(call, ambiguity) }
    }
  }

  // The reports are in order, so no two are of the same cell.
  claim every later in 0..result.size {
    every earlier in 0..later {
      search.comes_before(result[earlier].groups, result[later].groups)
    }
  }

  found = @list_reports(max_reports)
  proof reports_are_right(self, found)
  found
}

// This does the work of `ambiguities`, and its claims speak of cells in place of calls.
simd fn Table.list_reports(self, max_reports: Size) -> List<Ambiguity> {
  spec grid = @core.grid
  spec total = grid.ties_before(grid.cell_count)
  claim result.size == min(max_reports, total)
  claim every number, ambiguity in result { @is_report_at(number, ambiguity) }

  claim every cell in 0..grid.cell_count {
    if max_reports >= total and grid.is_ambiguous(cell) {
      any ambiguity in result { @is_report_in(cell, ambiguity) }
    }
  }

  claim every later in 0..result.size {
    every earlier in 0..later {
      search.comes_before(result[earlier].groups, result[later].groups)
    }
  }

  proof grids.ties_add_up(grid, 0, grid.cell_count)
  ties = @core.kept_ties() else return []
  prove grid.axes.size > 0
  last = @core.fields().size - 1
  row_size = @core.fields()[last].group_count
  count = min(max_reports, ties.count)

  var found = List<Ambiguity>(), groups = List.filled(last + 1, u32(0))
  var scratch = Search.new(), row: Size = 0, start: Size = 0
  spec var reported = List<Size>()
  found.reserve_exact(count)
  proof digits.number_has_digits(grids.bases_of(grid.axes), [], 0)
  while found.size < count and @core.next_tie(start) is some(cell) {
    invariant row <= start and groups.size == last + 1 and @is_row(row, groups[..last])
    invariant reported.size == found.size and search.is_ascending(reported)
    invariant start <= grid.cell_count and found.size == grid.ties_before(start) <= count
    invariant every at, done in reported { grid.ties_before(done) == at }
    invariant every at, done in reported { done < start and @is_report_in(done, found[at]) }
    invariant every done in 0..start {
      if grid.is_ambiguous(done) { reported.has(done) }
    }

    proof grids.ties_add_up(grid, start, cell)
    if cell >= row + row_size {
      @core.find_groups(cell, edit groups)
      row = cell - groups[last]
      proof digits.only_one_digit_changes(grids.bases_of(grid.axes), cell, last, 0)
    }

    groups[last] = u32(cell - row)
    proof digits.only_one_digit_changes(grids.bases_of(grid.axes), row, last, cell - row)
    found.push(@report_of(ties.first_kinds, cell, groups, edit scratch))
    spec reported = reported + [cell]
    start = cell + 1
  }

  proof grids.ties_add_up(grid, start, grid.cell_count)
  prove every later in 0..found.size {
    every earlier in 0..later {
      search.comes_before(found[earlier].groups, found[later].groups)
    }
  } by {
    reports_keep_order(self, reported[earlier], found[earlier], reported[later], found[later])
  }

  found
}

inline fn Table.report_of(
  self,
  first_kinds: [List<u32>],
  cell: Size,
  groups: [u32],
  edit scratch: Search,
) -> Ambiguity {
  proved require grids.has_groups(@core.grid.axes, cell, groups) and @core.grid.is_ambiguous(cell)
  proved require are_first_kinds(@core.basis.skeleton, @core.grid, first_kinds)
  claim @is_report_in(cell, result)

  tied = @core.tie_in(cell, groups, edit scratch)
  Ambiguity {
    groups: per_position(groups.size, at => Size(groups[at])),
    example: per_position(groups.size, at => kind_at(first_kinds[at][groups[at]])),
    tied,
  }
}

// Whether the call is in the report's cell, and a direct search finds the tie that it lists.
pub spec fn Table.is_report_of(self, call: [Kind], ambiguity: Ambiguity) -> Bool {
  is_call(@hierarchy, @arity(), call)
    and ambiguity.groups.size == call.size
    and (every at in 0..call.size { ambiguity.groups[at] == @group_at(at, call[at]) })
    and search_finds(@hierarchy, @signatures, call, :ambiguous(ambiguity.tied))
}
