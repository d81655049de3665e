// Which cells a walk has to reach, and why it skips none of them. Nothing here is compiled.

part of walk

// The possible calls within some bounds, and the grid that has their cells.
pub spec data Region { basis: Basis, grid: Grid, bounds: List<Kind>? }

pub spec fn Region.covers(self, call: [Kind]) -> Bool {
  is_possible(@basis.hierarchy, @basis.arity, @bounds, call)
}

pub spec fn Region.allows(self, at: Int, kind: Kind) -> Bool {
  is_allowed(@basis.hierarchy, bound_at(@bounds, at), kind)
}

pub spec fn Region.group_of(self, at: Int, kind: Kind) -> Int {
  @basis.group_of(@grid.axes, at, kind)
}

pub spec fn Region.cell_of(self, call: [Kind]) -> Int {
  opaque

  @basis.cell_of(@grid, call)
}

spec fn Region.sizes(self) -> [Int] { bases_of(@grid.axes) }

// No call is in the cells from `start` up to `end`.
pub spec fn Region.skips_nothing(self, start: Int, end: Int) -> Bool {
  every call: List<Kind> {
    if @covers(call) { not start <= @cell_of(call) < end }
  }
}

// Each of the call's kinds is the first in its group that's allowed.
pub spec fn Region.is_first(self, call: [Kind]) -> Bool {
  @covers(call) and every at, own in call {
    every kind: Kind {
      if @allows(at, kind) and @group_of(at, kind) == @group_of(at, own) { own.index <= kind.index }
    }
  }
}

pub spec fn are_ascending(stops: [Stop]) -> Bool {
  every later in 0..stops.size {
    every earlier in 0..later { stops[earlier].group < stops[later].group }
  }
}

pub spec fn Region.are_stops(self, at: Int, stops: [Stop]) -> Bool {
  are_ascending(stops)
    and (every stop in stops {
      @allows(at, stop.kind) and @group_of(at, stop.kind) == stop.group
    })
    and every kind: Kind {
      if @allows(at, kind) {
        any stop in stops {
          stop.group == @group_of(at, kind) and stop.kind.index <= kind.index
        }
      }
    }
}

pub spec fn Region.has_stops(self, stops: [List<Stop>]) -> Bool {
  @basis.has_grid(@grid)
    and stops.size == @basis.arity
    and every at, own in stops { @are_stops(at, own) }
}

// The cell has the groups of these stops.
spec fn Region.is_picked(self, stops: [List<Stop>], picks: [Size], cell: Int) -> Bool {
  0 <= cell < @grid.cell_count and picks.size == stops.size and every at, pick in picks {
    pick < stops[at].size and @grid.group_in(cell, at) == stops[at][pick].group
  }
}

// From `start` on, each pick has gone from the last stop to the first. The others are the same.
spec fn has_wrapped(stops: [List<Stop>], before: [Size], after: [Size], start: Int) -> Bool {
  before.size == stops.size and after.size == stops.size and every at, own in stops {
    if at < start { after[at] == before[at] } else { after[at] == 0 and before[at] == own.size - 1 }
  }
}

// The walk has been through the cells before this one.
pub spec fn Walk.end(self) -> Int { @cell else @region.grid.cell_count }

pub spec fn Walk.first_call(self) -> [Kind] {
  require @cell is not none
  claim result.size == @picks.size
  claim every at, kind in result { kind == @stops[at][@picks[at]].kind }

  range_list(0, @picks.size).map(at => @stops[at][@picks[at]].kind)
}

pub proof fn first_call_is_in_cell(walk: Walk) {
  spec region = walk.region

  require walk.cell is not none

  claim region.is_first(walk.first_call())
  claim region.basis.is_in(region.grid, walk.end(), walk.first_call())
  claim region.cell_of(walk.first_call()) == walk.end()

  call = walk.first_call()
  prove every at, kind in call {
    region.allows(at, kind) and region.group_of(at, kind) == region.grid.group_in(walk.end(), at)
  }

  prove region.covers(call)
  calls_have_cells(region)
  digits.digits_decide(region.sizes(), region.cell_of(call), walk.end())
}

pub proof fn calls_have_cells(region: Region) {
  require region.basis.has_grid(region.grid)
  claim every call: List<Kind> {
    if region.covers(call) { region.basis.is_in(region.grid, region.cell_of(call), call) }
  } by {
    bases.call_has_cell(region.basis, region.grid, call)
  }
}

// A call's cell has one of the stops at each position.
spec fn Region.is_at_stops(self, stops: [List<Stop>], cell: Int) -> Bool {
  0 <= cell < @grid.cell_count and every at, own in stops {
    any stop in own { stop.group == @grid.group_in(cell, at) }
  }
}

proof fn calls_are_at_stops(region: Region, stops: [List<Stop>]) {
  require region.has_stops(stops)
  claim every call: List<Kind> {
    if region.covers(call) { region.is_at_stops(stops, region.cell_of(call)) }
  } by {
    calls_have_cells(region)
  }
}

proof fn stops_are_groups(region: Region, stops: [List<Stop>]) {
  require region.has_stops(stops)
  claim every at, own in stops {
    every stop in own { stop.group < region.sizes()[at] }
  }
}

proof fn first_picks_come_first(region: Region, stops: [List<Stop>], picks: [Size], groups: [u32]) {
  spec first = number_of(region.sizes(), groups, groups.size)

  require region.has_stops(stops) and picks.size == stops.size and groups.size == stops.size
  require every at, own in stops {
    picks[at] == 0 and own.size > 0 and groups[at] == own[0].group
  }

  claim region.is_picked(stops, picks, first) and region.skips_nothing(0, first)

  stops_are_groups(region, stops)
  digits.total_is_positive(region.sizes(), 0)
  digits.number_has_digits(region.sizes(), groups, groups.size)
  prove every cell in 0..region.grid.cell_count {
    if region.is_at_stops(stops, cell) { first <= cell }
  } by {
    digits.digits_keep_order(region.sizes(), cell, first, stops.size)
  }

  calls_are_at_stops(region, stops)
}

proof fn one_pick_changes(
  region: Region,
  stops: [List<Stop>],
  picks: [Size],
  cell: Int,
  at: Int,
  next: Size,
) {
  require region.has_stops(stops) and region.is_picked(stops, picks, cell)
  require 0 <= at < stops.size and next < stops[at].size
  claim region.is_picked(
    stops,
    picks.with_item_at(at, next),
    cell + (stops[at][next].group - stops[at][picks[at]].group) * region.grid.strides[at],
  )

  stops_are_groups(region, stops)
  digits.only_one_digit_changes(region.sizes(), cell, at, stops[at][next].group)
}

proof fn next_pick_comes_next(
  region: Region,
  stops: [List<Stop>],
  before: [Size],
  start: Int,
  after: [Size],
  end: Int,
  at: Int,
) {
  require region.has_stops(stops) and 0 <= at < stops.size
  require region.is_picked(stops, before, start) and region.is_picked(stops, after, end)
  require after[at] == before[at] + 1
    and has_wrapped(stops, before, after.with_item_at(at, before[at]), at + 1)
  claim start < end and region.skips_nothing(start + 1, end)

  if end < start {
    digits.first_difference_decides(region.sizes(), end, start, stops.size)
  }

  prove every cell in start + 1..end { not region.is_at_stops(stops, cell) } by {
    digits.first_difference_decides(region.sizes(), start, cell, stops.size)
    digits.first_difference_decides(region.sizes(), cell, end, stops.size)
  }

  calls_are_at_stops(region, stops)
}

proof fn last_picks_come_last(region: Region, stops: [List<Stop>], picks: [Size], last: Int) {
  require region.has_stops(stops) and region.is_picked(stops, picks, last)
  require every at, own in stops { picks[at] == own.size - 1 }
  claim region.skips_nothing(last + 1, region.grid.cell_count)

  prove every cell in 0..region.grid.cell_count {
    if region.is_at_stops(stops, cell) { cell <= last }
  } by {
    digits.digits_keep_order(region.sizes(), last, cell, stops.size)
  }

  calls_are_at_stops(region, stops)
}

// Whether these are the methods that win a call in the cells before `end`.
pub spec fn Region.has_winners(self, has_won: [Bool], end: Int) -> Bool {
  every method, is_winner in has_won { is_winner == @wins_before(method, end) }
}

pub spec fn Region.wins_before(self, method: Int, end: Int) -> Bool {
  any call: List<Kind> {
    @covers(call) and @cell_of(call) < end and @grid.wins(@cell_of(call), method)
  }
}

pub proof fn winner_is_marked(
  region: Region,
  before: [Bool],
  after: [Bool],
  call: List<Kind>,
  end: Int,
) {
  spec cell = region.cell_of(call)

  require region.covers(call) and cell < end and region.skips_nothing(cell + 1, end)
  require region.has_winners(before, cell) and after.size == before.size
  require every method, is_winner in after {
    is_winner == (before[method] or region.grid.wins(cell, method))
  }

  claim region.has_winners(after, end)
}

pub proof fn all_winners_are_marked(region: Region, has_won: [Bool]) {
  spec basis = region.basis

  require basis.has_grid(region.grid) and region.has_winners(has_won, region.grid.cell_count)

  claim every method, is_winner in has_won {
    is_winner == search.wins_possible_call(
      basis.hierarchy, basis.arity, basis.signatures, region.bounds, method,
    )
  } by {
    calls_have_cells(region)
    prove every call: List<Kind> {
      if region.covers(call) {
        region.grid.wins(region.cell_of(call), method)
          == search.wins(basis.hierarchy, basis.signatures, call, method)
      }
    } by {
      bases.same_method_wins(basis, region.grid, region.cell_of(call), call, method)
    }
  }
}

// No two methods win the same cell.
pub proof fn winner_is_unique(basis: Basis, grid: Grid, cell: Int, winner: Int) {
  require basis.has_grid(grid) and search.are_distinct(basis.signatures) and grid.wins(cell, winner)
  claim every method in 0..basis.signatures.size {
    if grid.wins(cell, method) { method == winner }
  } by {
    grids.signature_comes_first(grid, grid.method_cells[method], winner)
    grids.signature_comes_first(grid, grid.method_cells[winner], method)
    bases.only_repeats_share_cells(basis, grid)
  }
}
