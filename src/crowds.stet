// Finds the cells that have a topmost call, and their choices, without reading all the tops of a
// crowded group in each of its cells.
//
// That takes two steps. `candidates_in_block` rules out most cells by the groups that aren't
// crowded, which is cheap. `Crowds.find_choices` then checks the crowded ones in the cells that are
// left. No other code tells the two sorts of group apart.
//
// A crowd remembers its answers. A top will do unless one of its parents' groups has as many
// methods as the cell. So the answer is the same in all cells where the same ones do. Those depend
// only on which methods apply, and each set of methods has a signature or a proposal of its own, so
// there are few different answers.

part of settling

// Asking a crowd takes a new list and two hash lookups, which cost about as much as reading eight
// tops. So a group is only crowded from nine on. Any limit would give the same answers.
const max_uncrowded_tops = 8

fn is_crowded(group: Group) -> Bool { group.top_count > max_uncrowded_tops }

// The crowded groups that a round has come to, by their position and number.
type Crowds { met: Map<(Size, Size), Crowd> = Map() }

type Crowd {
  // The groups of all the tops' parents, once each.
  parents: List<u32>,
  // The tops' nodes that will do, by the parent groups that keep a cell's methods.
  choices: Map<List<u32>, Frozen<List<u32>>> = Map(),
}

// Returns a bit for each candidate in the block that starts at this column. Some method applies in
// such a cell, it's no method's signature, and it has a choice wherever its group isn't crowded.
// The last of `groups` is ignored, and the others are the row's.
inline fn candidates_in_block(grid: Grid, row: Size, column: Size, groups: [u32]) -> u64 {
  spec row_groups = groups[..grid.axes.size - 1]
  spec block = row + column
  spec end = row + min(column + block_size, row_size_of(grid.axes))
  proved require grid.is_valid() and groups.size == grid.axes.size > 0 and grid.cell_count > 0
  proved require grid.is_row(row, row_groups) and column < row_size_of(grid.axes)
  claim are_candidates(grid, block, end, result)

  last = grid.axes.size - 1
  proof grids.row_has_groups(grid, row, row_groups)
  var open = grid.whole_block(column)
  for position in reverse 0..last {
    invariant are_open(grid, block, end, open, position)

    group = groups[position]
    if is_crowded(grid.axes[position].groups[group]) { continue }
    open = topmost_in_block(grid, row + column, open, position, group, proof_only(Size(end)))
    if open == 0 { return 0 }
  }

  // Each cell has its own group at the last position.
  spec all_open = open
  var found: u64 = 0
  while open != 0 {
    invariant every lane in 0..64 {
      if has_bit(open, lane) { has_bit(all_open, lane) }
    }

    invariant every lane in 0..64 {
      has_bit(found, lane)
        == (has_bit(all_open, lane)
          and not has_bit(open, lane)
          and is_candidate(grid, block + lane))
    }

    lane = bits.take_first(edit open)
    group = column + lane
    cell = row + group
    if bits.has(grid.signature_cells, cell) or grid.counts[cell] == 0 { continue }
    if is_crowded(grid.axes[last].groups[group]) or has_topmost_call(grid, cell, last, group) {
      found |= u64(1) << lane
    }
  }

  found
}

// Returns whether a candidate has a topmost call. If so, it lists the choices at each position.
inline fn Crowds.find_choices(
  edit self,
  grid: Grid,
  cell: Size,
  groups: [u32],
  edit choices: List<u32>,
  edit starts: List<Size>,
) -> Bool {
  proved require grid.is_valid() and has_groups(grid.axes, cell, groups) and @are_for(grid)
  proved require is_candidate(grid, cell)
  claim @are_for(grid) and result == every at in 0..grid.axes.size { has_choice(grid, cell, at) }
  claim if result {
    starts.size == grid.axes.size + 1 and are_choices(grid, cell, choices, starts)
  }

  // A crowd's list may be long, so none is copied until they're all known to have a choice.
  for position, axis in grid.axes {
    invariant @are_for(grid) and every at in 0..position { has_choice(grid, cell, at) }

    group = groups[position]
    if is_crowded(axis.groups[group]) and @choices_in(grid, cell, position, group).is_empty() {
      return false
    }
  }

  choices.clear()
  starts.clear()
  starts.push(0)
  for position, axis in grid.axes {
    invariant starts.size == position + 1 and are_choices(grid, cell, choices, starts)
    invariant @are_for(grid)

    group = groups[position]
    if is_crowded(axis.groups[group]) {
      choices.extend(@choices_in(grid, cell, position, group))
    } else if axis.groups[group].first_top == axis.groups[group].last_top {
      // The group is known to have a choice, so its only top needn't be read again.
      choices.push(axis.first_top(group).node)
    } else {
      add_choices(edit choices, grid, cell, position, group)
    }

    starts.push(choices.size)
  }

  true
}

// Returns the nodes that a topmost call in a cell can have at one position.
fn Crowds.choices_in(
  edit self,
  grid: Grid,
  cell: Size,
  position: Size,
  group: Size,
) -> Frozen<List<u32>> {
  proved require grid.is_valid() and position < grid.axes.size and cell < grid.cell_count
  proved require grid.group_in(cell, position) == group and @are_for(grid)
  claim @are_for(grid) and lists_all_choices(grid, cell, position, result)

  proof group_is_in_axis(grid, cell, position)
  edit crowd = @met.get_or_insert_by((position, group), () => Crowd.new(grid.axes[position], group))
  crowd.choices_in(grid, cell, position, group)
}

fn Crowd.choices_in(
  edit self,
  grid: Grid,
  cell: Size,
  position: Size,
  group: Size,
) -> Frozen<List<u32>> {
  proved require grid.is_valid() and position < grid.axes.size and cell < grid.cell_count
  proved require grid.group_in(cell, position) == group and @is_for(grid, position, group)
  claim @is_for(grid, position, group) and lists_all_choices(grid, cell, position, result)

  stride = grid.strides[position]
  keepers =
    @parents.filter(parent => grid.counts[cell + (parent - group) * stride] == grid.counts[cell])
  if @choices.get(keepers) is some(known) { return known }

  var choices = List<u32>()
  add_choices(edit choices, grid, cell, position, group)
  proof keepers_decide_choices(grid, cell, position, @parents, keepers, choices)
  found = Frozen.of(choices)
  @choices[keepers] = found
  found
}

fn Crowd.new(axis: Axis, group: Size) -> Crowd {
  proved require axis.has_chains() and group < axis.groups.size
  claim covers_parents(axis, group, result.parents, axis.tops.size) and result.choices.is_empty()

  var parents = Set<u32>()
  for number in axis.tops_of(group) {
    invariant _rest.is_for(axis, group)
    invariant covers_parents(axis, group, parents.keys(), _rest.end())

    parents.extend(axis.parents(axis.tops[number]))
  }

  Crowd { parents: parents.into_list() }
}
