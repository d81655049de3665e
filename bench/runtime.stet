// Times the package on what a language's runtime gives it. The checksums go to standard output, so
// that two builds can be compared, and the times go to standard error.

import dispatch { Answer, Table }
import ./workload { Calls, Runtime }

const batch_count = 5
const call_count = 500_000
const lookup_count = 200_000_000

type Totals {
  building: Duration = 0s,
  reporting: Duration = 0s,
  proposing: Duration = 0s,
  cells: Int = 0,
  ambiguous: Int = 0,
  proposed: Int = 0,
  refused: Int = 0,
  checksum: u64 = 0,
}

fn Totals.mix(edit self, number: Int) { @checksum = @checksum *% 31 +% u64(number) }

// Builds every table, lists its ambiguous cells, and asks for its proposals.
fn build_all(runtime: Runtime, edit tables: List<Table>, edit totals: Totals) {
  for number, operation in runtime.operations {
    start = Clock.monotonic()
    built = Table.build(runtime.kinds, operation.arity, operation.signatures)
    totals.cells += built.cell_count()

    built_at = Clock.monotonic()
    for ambiguity in built.ambiguities() {
      totals.ambiguous += 1
      totals.mix(ambiguity.groups[0] + ambiguity.example[0].index + ambiguity.tied.sum())
    }

    reported_at = Clock.monotonic()
    proposals = built.proposals() catch _ {
      totals.refused += 1
      []
    }

    for proposal in proposals {
      totals.proposed += 1
      totals.mix(proposal.signature.sum(kind => kind.index) + weight_of(proposal.replaces))
    }

    totals.building += built_at - start
    totals.reporting += reported_at - built_at
    totals.proposing += Clock.monotonic() - reported_at
    if number < tables.size { tables[number] = built } else { tables.push(built) }
  }
}

fn weight_of(answer: Answer) -> Int {
  match answer {
    :method(method) => method
    :ambiguous(tied) => tied[0] + tied.size
    :missing => 1
  }
}

fn look_up_all(tables: [Table], made: Calls) -> Int {
  var total = 0, at = 0
  for call in made.calls {
    end = at + call.argument_count
    total += weight_of(tables[call.operation].lookup(made.arguments[at..end]))
    at = end
  }

  total
}

fn main() {
  var runtime = Runtime.new(5000, 2000), tables = List<Table>(), totals = Totals {}
  build_all(runtime, edit tables, edit totals)
  for _ in 0..batch_count {
    runtime.add_kinds(20)
    build_all(runtime, edit tables, edit totals)
  }

  Console.print("{totals.cells} cells, of which {totals.ambiguous} are ambiguous")
  Console.print("{totals.proposed} proposals, and {totals.refused} refusals")
  Console.print("checksum of the reports: {totals.checksum}")

  made = runtime.calls(tables, call_count)
  start = Clock.monotonic()
  var total = 0
  for _ in 0..lookup_count / call_count { total += look_up_all(tables, made) }
  looking_up = Clock.monotonic() - start
  Console.print("checksum of the lookups: {total}")

  Log.line("build {totals.building.ms()} ms, ambiguities {totals.reporting.ms()} ms")
  Log.line("proposals {totals.proposing.ms()} ms, lookups {looking_up.ms()} ms")
}
