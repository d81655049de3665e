// Checks short lists that are too long for the model, by building tables with them and surveying.

import dispatch { Hierarchy, Kind, Table }
import random { Rng }
import /tests/shapes
import /tests/timing { check_time }

fn has_possible_tie(kinds: Hierarchy, built: Table, added: [List<Kind>]) -> Bool {
  Table.build(kinds, built.arity(), built.signatures + added).survey(max_reports: 0).tie_count > 0
}

// Returns the size of the short list.
fn check_short_list(kinds: Hierarchy, built: Table, edit rng: Rng, what: Str) -> Size {
  added = check_time(2s, what, () => built.short_proposals().map(proposal => proposal.signature))
  if has_possible_tie(kinds, built, added) { panic("{what} still has a tie") }
  for _ in 0..min(added.size, 5) {
    var fewer = copy added
    left_out = fewer.remove(rng.below(added.size))
    if not has_possible_tie(kinds, built, fewer) {
      panic("{what} doesn't need {kinds.describe(left_out)}")
    }
  }

  added.size
}

fn with_abstract_kinds(concrete: Hierarchy, edit rng: Rng) -> Hierarchy {
  var kinds = Hierarchy.new()
  for index in 0..concrete.size() {
    kind = concrete.at(index)
    _ = kinds.add(concrete.name(kind), concrete.parents(kind), is_abstract: rng.below(2) == 0)
  }

  kinds
}

fn check_drawn_shapes(arity: Size, band_size: Size) {
  var shortened = 0
  for seed in 0..200 {
    var rng = random.new(u64(seed))
    shape = shapes.draw(u64(seed), arity, band_size)
    kinds = with_abstract_kinds(shape.kinds, edit rng)
    built = Table.build(kinds, arity, shape.signatures) catch :too_large(_) { continue }
    full = built.proposals() catch _ { continue }
    size = check_short_list(kinds, built, edit rng, "the shape of arity {arity} with seed {seed}")
    shortened += Int(64 < size < full.size)
  }

  if shortened < 5 {
    panic("only {shortened} shapes of arity {arity} had long lists to shorten")
  }
}

// The full list has 10,000 proposals, which is the default limit. Every other kind is abstract.
fn check_crossed_chain() {
  var kinds = Hierarchy.new(), signatures = List<List<Kind>>(), rng = random.new(0)
  root = kinds.add("Any", is_abstract: true)
  var last = root
  for number in 0..100 {
    last = kinds.add("K{number}", [last], is_abstract: number % 2 == 0)
    signatures.extend([[last, root], [root, last]])
  }

  size = check_short_list(kinds, Table.build(kinds, 2, signatures), edit rng, "the crossed chain")
  if size != 50 * 50 {
    panic("the crossed chain has {size} proposals in its short list")
  }
}

fn main() {
  check_drawn_shapes(1, 1000)
  check_drawn_shapes(2, 60)
  check_crossed_chain()
}
