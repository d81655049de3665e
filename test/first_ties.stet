// Asks for the first few of half a million long ties, whose reports would take over a gigabyte.

import dispatch { Hierarchy, Table }
import /tests/peak { check_peak }
import /tests/timing { check_time }

fn main() {
  var kinds = Hierarchy.new()
  var last = kinds.add("K0")
  for index in 1..1000 { last = kinds.add("K{index}", [last]) }

  // This should take about 20 ms.
  (count, reports) = check_time(1s, "the table and its first reports", () => {
    built = Table.build(kinds, 2, List.filled_by(1000, k => [kinds.at(k), kinds.at(999 - k)]))
    first = built.ambiguities(3).map(report => "{kinds.describe(report.example)} {report.tied}")
    (built.ambiguity_count(), first)
  })

  if count != 499_500 { panic("the count is {count}") }
  if reports != ["(K1, K999) [0, 1]", "(K2, K998) [1, 2]", "(K2, K999) [0, 1, 2]"] {
    panic("the reports are {reports}")
  }

  check_peak(50_000_000, "the table and its first reports")
}
