// Works out which methods tie in a cell.

import ./bits
import ./grid { Grid }

// A method's rank is its place in the order of the methods' cells. A more specific method always
// has a higher rank, so the highest one that applies can't be beaten.
pub type TieFinder {
  method_of_rank: List<Size>,
  // The groups of each rank's signature, one signature after another.
  signature_groups: List<u32>,
  // For each position and each of its groups, the set of the ranks that accept it.
  accepting: List<List<u64>>,
  set_size: Size,
}

pub fn TieFinder.new(grid: Grid, method_of_rank: [Size]) -> TieFinder {
  arity = grid.axes.size
  set_size = method_of_rank.size.ceil_div(64)
  var signature_groups = List.filled(method_of_rank.size * arity, u32(0))
  accepting = List.filled_by(arity, position => {
    axis = grid.axes[position]
    var sets = List.filled(axis.groups.size * set_size, u64(0))
    for rank, method in method_of_rank {
      group = grid.method_groups[method * arity + position]
      signature_groups[rank * arity + position] = group
      bits.add(edit sets.chunk(group, set_size), rank)
    }

    for group in 0..axis.groups.size {
      for parent in axis.parents(axis.first_top(group)) {
        for at in 0..set_size { sets[group * set_size + at] |= sets[parent * set_size + at] }
      }
    }

    sets
  })

  TieFinder { method_of_rank, signature_groups, accepting, set_size }
}

// The memory that a search works in, which can be used again for the next one.
pub type Search { pub readonly tied: List<Size> = [], left: List<u64> = [], beaten: List<u64> = [] }

pub fn Search.new() -> Search { Search {} }

pub fn Search.into_tied(take self) -> List<Size> { take @tied }

// Sets `search.tied` to the methods that apply to these groups and that no other beats.
pub simd fn TieFinder.find(self, groups: [u32], edit search: Search) {
  search.tied.clear()
  search.left.grow_to(@set_size, 0)
  search.beaten.grow_to(@set_size, 0)
  @intersect(groups, edit search.left)
  for at in reverse 0..@set_size {
    while search.left[at] != 0 {
      rank = at * 64 + search.left[at].bit_width() - 1
      search.tied.push(@method_of_rank[rank])

      // The methods that accept a signature are its own, and those that it beats.
      edit beaten = search.beaten[..=at]
      @intersect(@signature_groups.chunk(rank, groups.size), edit beaten)
      for index, edit word in search.left[..=at] { word &= ~beaten[index] }
    }
  }

  search.tied.sort()
}

// Fills `ranks` with the start of the set of the ranks that accept all of these groups.
inline fn TieFinder.intersect(self, groups: [u32], edit ranks: [u64]) {
  for position, group in groups {
    start = group * @set_size
    accepting = @accepting[position][start..start + ranks.size]
    kept: u64 = if position == 0 { u64.max_value() } else { 0 }
    for at, edit word in ranks { word = (word | kept) & accepting[at] }
  }
}
