// Chooses how two things in a game collide. It finds the ties among its methods, and settles them.

import dispatch { Hierarchy, Kind, Table }

data Method { signature: List<Kind>, outcome: Text }

fn build(kinds: Hierarchy, methods: [Method]) -> Table {
  Table.build(kinds, 2, methods.map(method => method.signature))
}

fn print_collision(kinds: Hierarchy, collide: Table, methods: [Method], call: [Kind]) {
  outcome = match collide.lookup(call) {
    :method(number) => methods[number].outcome
    :ambiguous(tied) => "a tie between {tied.map(number => methods[number].outcome).join(" and ")}"
    :missing => "no method"
  }

  Console.print("{kinds.describe(call)}: {outcome}")
}

fn main() {
  var kinds = Hierarchy.new()
  body = kinds.add("Body")
  ship = kinds.add("Ship", [body])
  explosive = kinds.add("Explosive", [body])
  rock = kinds.add("Rock", [body])
  freighter = kinds.add("Freighter", [ship])
  mine = kinds.add("Mine", [explosive])
  fireship = kinds.add("Fireship", [ship, explosive])
  ghost = kinds.add("Ghost")

  var methods: List<Method> = [
    Method { signature: [body, body], outcome: "bounce" },
    Method { signature: [ship, ship], outcome: "dock" },
    Method { signature: [body, explosive], outcome: "blow up" },
  ]

  collide = build(kinds, methods)
  Console.print("{kinds.size() * kinds.size()} pairs of kinds fit in {collide.cell_count()} cells")
  for position in 0..2 {
    groups = collide.groups(position).map(group => kinds.describe(group))
    Console.print("groups at position {position}: {groups.join(" ")}")
  }

  for other in [rock, ship, mine, fireship, ghost] {
    print_collision(kinds, collide, methods, [freighter, other])
  }

  for ambiguity in collide.ambiguities() {
    Console.print("methods {ambiguity.tied} tie in the cell of {kinds.describe(ambiguity.example)}")
  }

  for proposal in collide.proposals() {
    Console.print("adding a method for {kinds.describe(proposal.signature)}")
    methods.push(Method { signature: proposal.signature, outcome: "catch fire" })
  }

  // A table keeps the kinds and methods that it was built from, so new ones need a new table.
  tanker = kinds.add("Tanker", [freighter])
  print_collision(kinds, build(kinds, methods), methods, [tanker, fireship])
}
