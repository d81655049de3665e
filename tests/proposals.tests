import ../dispatch { Hierarchy, Proposal, ProposalError, Table, TooLarge }
import ./model { World, kinds_at, random_world, tangled_world }

fn proposed_for(world: World) -> List<List<Size>> {
  world.build().proposals().map(proposal => proposal.signature.map(kind => kind.index))
}

fn worlds(seed: u64) -> List<World> {
  [
    random_world(seed, 16, 1, 5),
    random_world(seed, 8, 2, 4),
    random_world(seed, 4, 3, 5),
    tangled_world(seed, 12, 1, 5),
    tangled_world(seed, 7, 2, 4),
  ]
}

fn is_ambiguous(world: World) -> Bool {
  world.calls().any(call => world.search(call) is :ambiguous(_))
}

test "a tie is settled at the most general kinds that have it" {
  var kinds = Hierarchy.new()
  shape = kinds.add("Shape")
  round = kinds.add("Round", [shape])
  circle = kinds.add("Circle", [round])

  // The third method splits the tie between two cells, but one signature settles both.
  sound = kinds.add("Sound")
  collide = Table.build(kinds, 2, [[round, shape], [shape, round], [circle, sound]])
  expect collide.ambiguities().size == 2
  expect collide.proposals()
    == [Proposal { signature: [round, round], replaces: :ambiguous([0, 1]) }]
}

test "one cell may need several signatures, and those may need another" {
  // 2 and 3 are each below both 0 and 1, and 4 is below both of them.
  world = World { parents: [[], [], [0, 1], [0, 1], [2, 3]], arity: 1, signatures: [[0], [1]] }
  expect world.build().ambiguities().size == 1
  expect proposed_for(world) == [[2], [3], [4]]
}

test "a proposal says so if it takes over calls that weren't ambiguous" {
  // 3 has a method, which 4 inherits. Once 2 has one too, they'd tie at 4.
  world = World { parents: [[], [], [0, 1], [0, 1], [2, 3]], arity: 1, signatures: [[0], [1], [3]] }
  expect world.build().proposals().map(proposal => proposal.replaces)
    == [:ambiguous([0, 1]), :method(2)]
}

test "the proposals are the signatures that a direct search needs" (seed: u64) {
  for world in worlds(seed) {
    needed = world.settled().signatures[world.signatures.size..].sorted()
    expect proposed_for(world).sorted() == needed
  }
}

test "the proposals settle every tie, and none of them can be left out" (seed: u64) {
  world = each(random_world(seed, 6, 2, 4), tangled_world(seed, 12, 1, 5))
  proposed = proposed_for(world)
  expect not is_ambiguous(World { ..world, signatures: world.signatures + proposed })
  for left_out in proposed {
    others = proposed.filter(signature => signature != left_out)
    expect is_ambiguous(World { ..world, signatures: world.signatures + others })
  }
}

test "a proposal only takes over calls that had the answer it names" (seed: u64) {
  world = worlds(seed)[each(0..5)]
  hierarchy = world.hierarchy()
  built = world.build()
  proposals = built.proposals()
  signatures = built.signatures + proposals.map(proposal => proposal.signature)
  settled = Table.build(hierarchy, world.arity, signatures)
  for call in world.calls() {
    answer = settled.lookup(kinds_at(hierarchy, call))
    if answer is :method(method) and method >= built.signatures.size {
      expect world.search(call) == proposals[method - built.signatures.size].replaces
    } else {
      expect world.search(call) == answer
    }
  }
}

test "each ambiguous call has a proposal that settles it, and no other call has one" (seed: u64) {
  world = worlds(seed)[each(0..5)]
  hierarchy = world.hierarchy()
  built = world.build()
  proposed = proposed_for(world)
  for call in world.calls() {
    proposal = built.proposal_for(kinds_at(hierarchy, call))
    expect (proposal is not none) == (world.search(call) is :ambiguous(_))

    signature = (proposal else continue).map(kind => kind.index)
    extended = World { ..world, signatures: world.signatures + [signature] }
    expect proposed.has(signature) and extended.search(call) == :method(world.signatures.size)
  }

  expect built.proposal_for([]) fails :wrong_arity(world.arity)
}

test "proposals are refused exactly when there are more than the limit" (seed: u64) {
  built = worlds(seed)[each(0..5)].build()
  proposals = built.proposals()
  expect built.proposals(proposals.size) == proposals
  if proposals.is_empty() { return }

  limit = Int(seed % u64(proposals.size))
  expect built.proposals(limit) fails :too_many(limit)
  expect built.proposals(proposals.size - 1) fails :too_many(proposals.size - 1)
}

test "a vast number of proposals is refused without being listed" {
  // A thousand kinds are below both 0 and 1, so eight positions need 10^24 signatures.
  parents: List<List<Size>> = List.filled_by(1002, kind => if kind < 2 { [] } else { [0, 1] })
  signatures = [List.filled(8, Size(0)), List.filled(8, Size(1))]
  expect World { parents, arity: 8, signatures }.build().proposals() fails :too_many(10_000)
}

test "proposals are refused if the table would outgrow its limit with them" {
  world = World { parents: [[], [], [0, 1], [0, 1]], arity: 1, signatures: [[0], [1]] }
  hierarchy = world.hierarchy()
  built = world.build()
  too_large = ProposalError.too_large(TooLarge { group_counts: [4], max_cells: 3 })
  expect Table.build(hierarchy, 1, built.signatures, 4).proposals().size == 2
  expect Table.build(hierarchy, 1, built.signatures, 3).proposals() fails too_large
  expect "{too_large}"
    == "with the proposed signatures, the table needs at least 4 cells, but max_cells is 3"
}

test "a refusal of the proposals gives the least that the table could need" {
  // Each pair of kinds is below both of the pair before, so each takes another round.
  parents: List<List<Size>> = List.filled_by(10, kind => {
    if kind < 2 { [] } else { [Size(kind / 2 * 2 - 2), Size(kind / 2 * 2 - 1)] }
  })

  world = World { parents, arity: 1, signatures: [[0], [1]] }
  hierarchy = world.hierarchy()
  signatures = world.build().signatures
  tight = Table.build(hierarchy, 1, signatures, 3)
  refusal = "with the proposed signatures, the table needs at least 5 cells, but max_cells is 3"
  expect ("{tight.proposals().size}" catch problem { "{problem}" }) == refusal
  expect ("{tight.short_proposals().size}" catch problem { "{problem}" }) == refusal
  expect Table.build(hierarchy, 1, signatures, 10).proposals().size == 8
  expect ("{Table.build(hierarchy, 1, signatures, 2).cell_count()}" catch problem { "{problem}" })
    == "the table needs 3 cells, but max_cells is 2"
}

// Checks what a reader would take from a message such as "... needs at least 3 x 4 cells, ...".
fn expect_true_size(message: Str, limit: Size, needed: Size) {
  size = (message.cut_text("needs ").1 else panic("{message}")).cut_text(" cells").0
  var stated = 1
  for count in size.words().filter_map(word => word.to_int()) { stated *= count }
  if size.starts_with("at least ") {
    expect limit < stated <= needed
  } else {
    expect stated == needed
  }
}

test "no refusal says that a size is enough when it isn't" (seed: u64) {
  // With both roots declared, most of these worlds take several rounds to settle.
  arity = each(1, 2, 3)
  var world = tangled_world(seed, [14, 8, 5][arity - 1], arity, 2)
  for root in 0..2 { world.signatures.push_unique(List.filled(arity, Size(root))) }
  hierarchy = world.hierarchy()
  roomy = world.build()
  size = roomy.cell_count()
  settled_size = world.settled().build().cell_count()
  for limit in size - 1..min(settled_size, size + 8) {
    built = Table.build(hierarchy, world.arity, roomy.signatures, limit) catch problem {
      expect_true_size("{problem}", limit, size)
      continue
    }

    expect_true_size("{built.proposals().size}" catch problem { "{problem}" }, limit, settled_size)
    expect_true_size(
      "{built.short_proposals().size}" catch problem { "{problem}" },
      limit,
      settled_size,
    )
  }
}

test "the generated worlds often have ties, and some have ties that proposals make" {
  sample = List.filled_by(100, seed => worlds(u64(seed))).flat_map(five => five)
  proposals = sample.map(world => world.build().proposals())
  expect proposals.count(found => not found.is_empty()) >= 100
  expect proposals.count(found => found.any(proposal => proposal.replaces is :method(_))) >= 5
}
