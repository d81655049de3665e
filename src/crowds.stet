// Finds which tops a topmost call can have in a crowded group, without reading them in each cell.
//
// A top will do unless one of its parents' groups has as many methods as the cell. So the answer is
// the same in all cells where the same ones do. Those depend only on which methods apply, and each
// set of methods has a signature or a proposal of its own, so there are few different answers.

part of settling

// The crowded groups that a round has come to, by their position and number.
type Crowds { met: Map<(Size, Size), Crowd> = Map() }

type Crowd {
  // The groups of all the tops' parents, once each.
  parents: List<u32>,
  // The tops' nodes that will do, by the parent groups that keep a cell's methods.
  choices: Map<List<u32>, Frozen<List<u32>>> = Map(),
}

// Whether a cell has a call which is topmost at each position where its group is crowded.
fn Crowds.have_choices(edit self, grid: Grid, cell: Size, groups: [u32]) -> Bool {
  proved require grid.is_valid() and has_groups(grid.axes, cell, groups) and @are_for(grid)
  claim @are_for(grid)
  claim result == every at in 0..grid.axes.size {
    not is_in_crowd(grid, cell, at) or has_choice(grid, cell, at)
  }

  for position, group in groups {
    invariant @are_for(grid)
    invariant every at in 0..position {
      not is_in_crowd(grid, cell, at) or has_choice(grid, cell, at)
    }

    if not grid.axes[position].groups[group].is_crowded() { continue }
    if @choices_in(grid, cell, position, group).is_empty() { return false }
  }

  true
}

// Returns the nodes that a topmost call in a cell can have at one position.
fn Crowds.choices_in(
  edit self,
  grid: Grid,
  cell: Size,
  position: Size,
  group: Size,
) -> Frozen<List<u32>> {
  proved require grid.is_valid() and position < grid.axes.size and cell < grid.cell_count
  proved require grid.group_in(cell, position) == group and @are_for(grid)
  claim @are_for(grid) and lists_all_choices(grid, cell, position, result)

  proof group_is_in_axis(grid, cell, position)
  edit crowd = @met.get_or_insert_by((position, group), () => Crowd.new(grid.axes[position], group))
  crowd.choices_in(grid, cell, position, group)
}

fn Crowd.choices_in(
  edit self,
  grid: Grid,
  cell: Size,
  position: Size,
  group: Size,
) -> Frozen<List<u32>> {
  proved require grid.is_valid() and position < grid.axes.size and cell < grid.cell_count
  proved require grid.group_in(cell, position) == group and @is_for(grid, position, group)
  claim @is_for(grid, position, group) and lists_all_choices(grid, cell, position, result)

  stride = grid.strides[position]
  keepers =
    @parents.filter(parent => grid.counts[cell + (parent - group) * stride] == grid.counts[cell])
  if @choices.get(keepers) is some(known) { return known }

  var choices = List<u32>()
  add_choices(edit choices, grid, cell, position, group)
  proof keepers_decide_choices(grid, cell, position, @parents, keepers, choices)
  found = Frozen.of(choices)
  @choices[keepers] = found
  found
}

fn Crowd.new(axis: Axis, group: Size) -> Crowd {
  proved require axis.has_chains() and group < axis.groups.size
  claim covers_parents(axis, group, result.parents, axis.tops.size) and result.choices.is_empty()

  var parents = Set<u32>(), next: Size? = Size(axis.groups[group].first_top)
  while next is some(number) {
    invariant is_walking(axis, group, next)
    invariant covers_parents(axis, group, parents.keys(), next else axis.tops.size)

    parents.extend(axis.parents(axis.tops[number]))
    next = axis.next_top(number)
  }

  Crowd { parents: parents.into_list() }
}
