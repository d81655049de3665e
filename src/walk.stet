// Goes through the cells that hold some calls, in ascending order, without reading any others.

import ./kinds { Kind }

// A group that a call can have at one position, and the first kind that gives it that group.
pub data Choice { group: Size, kind: Kind }

// Returns a choice for each group that has one of these kinds, in ascending order of the groups.
pub inline fn choices_of(
  kinds: [Kind],
  group_count: Size,
  group_of: fn(Kind) -> Size,
) -> List<Choice> {
  var firsts: List<Kind?> = List.filled(group_count, none)
  for kind in kinds {
    group = group_of(kind)
    if firsts[group] is none { firsts[group] = kind }
  }

  var choices = List<Choice>()
  for group, first in firsts {
    if first is some(kind) { choices.push(Choice { group, kind }) }
  }

  choices
}

// Picks a choice at each position in every way. The last position varies fastest, as a cell's does.
pub type Walk {
  choices: List<List<Choice>>,
  strides: List<Size>,
  // The index of the choice that the current cell has at each position.
  picks: List<Size>,
  // This is none once there are no more.
  pub readonly cell: Size?,
}

pub fn Walk.new(take choices: List<List<Choice>>, take strides: List<Size>) -> Walk {
  picks = List.filled(choices.size, Size(0))
  if choices.any(own => own.is_empty()) { return Walk { choices, strides, picks, cell: none } }

  var cell: Size = 0
  for position, own in choices { cell += own[0].group * strides[position] }
  Walk { choices, strides, picks, cell }
}

pub inline fn Walk.advance(edit self) {
  var cell = @cell else return
  for position, own in reverse @choices {
    pick = @picks[position]
    next = if pick + 1 < own.size { pick + 1 } else { 0 }
    cell += (own[next].group - own[pick].group) * @strides[position]
    @picks[position] = next
    if next > 0 {
      @cell = cell
      return
    }
  }

  @cell = none
}

// Returns the current cell's group at each position.
pub fn Walk.groups(self) -> List<Size> {
  List.filled_by(@picks.size, at => @choices[at][@picks[at]].group)
}

// Returns the first of the calls that are in the current cell.
pub fn Walk.example(self) -> List<Kind> {
  List.filled_by(@picks.size, at => @choices[at][@picks[at]].kind)
}
