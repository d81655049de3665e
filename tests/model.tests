// A slow and plain version of the package, written from the spec. It shares no code with the real
// one. A kind or a method is just its number here.

import random
import ../dispatch { Ambiguity, Answer, Hierarchy, Kind, Miss, Survey, Table }

pub data World {
  parents: List<List<Size>>,
  arity: Size,
  signatures: List<List<Size>>,
  abstract_kinds: List<Size> = [],
}

pub fn World.is_a(self, kind: Size, ancestor: Size) -> Bool {
  kind == ancestor or @parents[kind].any(parent => @is_a(parent, ancestor))
}

// The methods that accept a kind at one position.
pub fn World.accepting(self, position: Size, kind: Size) -> List<Size> {
  numbers(@signatures.size).filter(method => @is_a(kind, @signatures[method][position]))
}

pub fn World.fits(self, call: [Size], signature: [Size]) -> Bool {
  numbers(@arity).all(position => @is_a(call[position], signature[position]))
}

// The direct search: of the methods that apply, keep those that no other is more specific than.
pub fn World.search(self, call: [Size]) -> Answer {
  applicable = numbers(@signatures.size).filter(method => @fits(call, @signatures[method]))
  best = applicable.filter(method => {
    not applicable.any(other => other != method and @fits(@signatures[other], @signatures[method]))
  })

  match best {
    [] => :missing
    [method] => :method(method)
    else => :ambiguous(best)
  }
}

// Every combination of kinds. A call comes after all those that are more general than it.
pub fn World.calls(self) -> List<List<Size>> {
  var calls: List<List<Size>> = [[]]
  for _ in 0..@arity {
    calls = calls.flat_map(call => numbers(@parents.size).map(kind => call + [kind]))
  }

  calls
}

// The calls whose kinds are all concrete, in ascending order.
pub fn World.possible_calls(self) -> List<List<Size>> {
  @calls().filter(call => not call.any(kind => @abstract_kinds.has(kind)))
}

// Groups are numbered in the order of their first kinds.
pub fn World.group_of(self, position: Size, kind: Size) -> Size {
  var seen = List<List<Size>>()
  for other in 0..=kind { seen.push_unique(@accepting(position, other)) }
  seen.find(@accepting(position, kind)) else panic("the kind's own methods were seen")
}

// Searches for every possible call within the bounds. A cell is first met by its example.
pub fn World.survey(self, bounds: List<Size>?) -> Survey {
  hierarchy = @hierarchy()
  var winners = List<Size>(), ties = List<Ambiguity>(), misses = List<Miss>()
  var seen = Set<List<Size>>()
  for call in @possible_calls() {
    if bounds is some(own) and not @fits(call, own) { continue }

    groups = numbers(@arity).map(position => @group_of(position, call[position]))
    example = kinds_at(hierarchy, call)
    match @search(call) {
      :method(method) => winners.push_unique(method)
      :ambiguous(tied) => if not seen.has(groups) { ties.push(Ambiguity { groups, example, tied }) }
      :missing => if not seen.has(groups) { misses.push(Miss { groups, example }) }
    }

    seen.add(groups)
  }

  Survey {
    winners: winners.sorted(),
    tie_count: ties.size,
    miss_count: misses.size,
    ties: ties.sorted_by(tie => tie.groups),
    misses: misses.sorted_by(miss => miss.groups),
  }
}

// Adds a signature for each call that's still ambiguous, starting with the most general calls.
pub fn World.settled(self) -> World {
  var world = copy self
  for call in @calls() {
    if world.search(call) is :ambiguous(_) { world.signatures.push(call) }
  }

  world
}

pub fn numbers(count: Size) -> List<Size> { List.filled_by(count, number => Size(number)) }

// Makes a world with exactly this many kinds, and at most this many methods. A kind has up to three
// parents, which may be repeated, or be above one another.
pub fn random_world(seed: u64, kind_count: Size, arity: Size, method_count: Size) -> World {
  var rng = random.new(seed), world = World { parents: [], arity, signatures: [] }
  for kind in 0..kind_count {
    parent_count = if kind == 0 { 0 } else { [0, 1, 1, 1, 2, 2, 2, 3][rng.below(8)] }
    world.parents.push(List.filled_by(parent_count, _ => Size(rng.below(kind))))
  }

  for _ in 0..method_count {
    // The lower of two numbers favors general kinds, so that methods overlap.
    signature = List.filled_by(arity, _ => Size(min(rng.below(kind_count), rng.below(kind_count))))
    world.signatures.push_unique(signature)
  }

  world
}

// Makes a world whose kinds nearly all have two parents, so that settling one tie often makes more.
pub fn tangled_world(seed: u64, kind_count: Size, arity: Size, method_count: Size) -> World {
  var rng = random.new(~seed), world = random_world(seed, kind_count, arity, method_count)
  for kind in 0..kind_count {
    near = min(kind, 4)
    world.parents[kind] = if kind < 2 {
      []
    } else {
      List.filled_by(2, _ => Size(kind - 1 - rng.below(near)))
    }
  }

  world
}

// Makes some of the kinds abstract. How many varies with the seed, from a quarter to most of them.
pub fn World.with_abstract_kinds(self, seed: u64) -> World {
  var rng = random.new(seed +% 1)
  quarters = 1 + rng.below(3)
  World { ..self, abstract_kinds: numbers(@parents.size).filter(_ => rng.below(4) < quarters) }
}

// The rest hands a world to the real package.

pub fn World.hierarchy(self) -> Hierarchy {
  var hierarchy = Hierarchy.new()
  for kind, parents in @parents {
    _ = hierarchy.add("K{kind}", kinds_at(hierarchy, parents), @abstract_kinds.has(kind))
  }

  hierarchy
}

pub fn World.build(self) -> Table {
  hierarchy = @hierarchy()
  Table.build(hierarchy, @arity, @signatures.map(signature => kinds_at(hierarchy, signature)))
}

pub fn kinds_at(hierarchy: Hierarchy, indexes: [Size]) -> List<Kind> {
  indexes.map(index => hierarchy.at(index))
}
