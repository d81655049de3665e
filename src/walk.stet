// Goes through the cells that have a possible call within some bounds, without reading any others.

part proofs/walk

import ./basis as bases { Basis }
import ./digits { digit, number_of, total }
import ./grid as grids { Grid, bases_of }
import ./kinds { Kind }
import ./lineage { are_in_order }
import ./search { bound_at, is_allowed, is_possible }

// A walk stops at each group that a call can have at one position. The kind is the first that gives
// a call that group.
pub data Stop { group: Size, kind: Kind }

// Returns a stop for each group that has one of these kinds, in ascending order of the groups.
pub inline fn stops_of(kinds: [Kind], group_count: Size, group_of: fn(Kind) -> Size) -> List<Stop> {
  proved require are_in_order(kinds)
  claim are_ascending(result)
  claim every stop in result { kinds.has(stop.kind) and group_of(stop.kind) == stop.group }

  claim every kind in kinds {
    any stop in result {
      stop.group == group_of(kind) and stop.kind.index <= kind.index
    }
  }

  var firsts: List<Kind?> = List.filled(group_count, none)
  for at, kind in kinds {
    invariant firsts.size == group_count
    invariant every group, first in firsts {
      if first is some(own) { kinds[..at].has(own) and group_of(own) == group }
    }

    invariant every done in kinds[..at] {
      group_of(done) < group_count
        and firsts[group_of(done)] is some(own)
        and own.index <= done.index
    }

    group = group_of(kind)
    if firsts[group] is none { firsts[group] = kind }
  }

  var stops = List<Stop>()
  for group, first in firsts {
    invariant are_ascending(stops)
    invariant every stop in stops { stop.group < group and firsts[stop.group] == stop.kind }

    invariant every done in 0..group {
      firsts[done] is none or any stop in stops { stop.group == done }
    }

    if first is some(kind) { stops.push(Stop { group, kind }) }
  }

  stops
}

// Picks a stop at each position in every way. The last position varies fastest, so the cells come
// in ascending order.
pub type Walk {
  stops: List<List<Stop>>,
  strides: List<Size>,
  // The index of the stop that the current cell has at each position.
  picks: List<Size>,
  // This is none once there are no more.
  pub readonly cell: Size?,
  pub readonly region: ProofOnly<Region>,
}
  claim @region.has_stops(@stops) and @strides == @region.grid.strides
  claim if @cell is some(cell) { @region.is_picked(@stops, @picks, cell) }

pub fn Walk.new(
  take stops: List<List<Stop>>,
  take strides: List<Size>,
  region: ProofOnly<Region>,
) -> Walk {
  proved require region.has_stops(stops) and strides == region.grid.strides
  claim identical(result.region, region)
  claim region.skips_nothing(0, result.end())

  picks = List.filled(stops.size, Size(0))
  if stops.any(own => own.is_empty()) { return Walk { stops, strides, picks, cell: none, region } }

  spec groups = stops.map(own => u32(own[0].group))
  proof first_picks_come_first(region, stops, picks, groups)
  var cell: Size = 0
  for position, own in stops {
    invariant cell == number_of(region.sizes(), groups, position)

    cell += own[0].group * strides[position]
  }

  Walk { stops, strides, picks, cell, region }
}

pub inline fn Walk.advance(edit self) {
  proved require @cell is not none
  claim identical(@region, old @region) and @end() > (old self).end()
  claim @region.skips_nothing((old self).end() + 1, @end())

  var cell = @cell else return
  spec start = cell
  for position, own in reverse @stops {
    // The later positions were at their last stops, and have gone back to their first.
    invariant has_wrapped(@stops, old @picks, @picks, position)

    pick = @picks[position]
    next = if pick + 1 < own.size { pick + 1 } else { 0 }
    proof one_pick_changes(@region, @stops, @picks, cell, position, next)
    cell += (own[next].group - own[pick].group) * @strides[position]
    @picks[position] = next
    if next > 0 {
      proof next_pick_comes_next(@region, @stops, old @picks, start, @picks, cell, position)
      @cell = cell
      return
    }
  }

  proof last_picks_come_last(@region, @stops, old @picks, start)
  @cell = none
}

// Returns the current cell's group at each position.
pub fn Walk.groups(self) -> List<Size> {
  proved require @cell is not none
  claim result.size == @region.basis.arity
  claim every at, group in result { group == @region.grid.group_in(@end(), at) }

  List.filled_by(@picks.size, at => @stops[at][@picks[at]].group)
}

// Returns the first of the calls that are in the current cell.
pub fn Walk.example(self) -> List<Kind> {
  proved require @cell is not none
  claim result == @first_call()

  List.filled_by(@picks.size, at => @stops[at][@picks[at]].kind)
}
