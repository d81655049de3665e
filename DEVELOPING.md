# Working on the package
README.md says what the package does, and NOTES.md has the rules that must always hold. A change has to pass `stet prove --thorough`, and then `stet test --thorough --scripts`.

## The source files
dispatch.stet names the public types. Their calls are in these files.

| File in src/ | Its job |
|-|-|
| kinds.stet | Adds kinds to a hierarchy, and reads them |
| answers.stet | Declares what a table's calls return, and words their errors |
| tables.stet | Checks the signatures, looks calls up, and shows the groups |
| newer.stet | Looks up calls whose kinds are newer than the table |
| reports.stet | Lists the ambiguous cells |
| proposals.stet | Makes the full list of proposals, and the proposal for one call |
| surveys.stet | Makes surveys and the short list |

building.stet takes a build through these steps, in order.

| File in src/ | Its job |
|-|-|
| forest.stet, skeleton.stet | Reduce the hierarchy to the kinds that the signatures declare, and those where they meet |
| axis.stet | Groups those at one position |
| grid.stet, sums.stet | Count the methods that apply in each cell |
| cells.stet, ties.stet | Copy each answer from a more general cell with the same count, or else work it out |
| kept_ties.stet | Decides what a table with a tie keeps |
| layout.stet, core.stet | Pack each kind's groups, and find a call's cell and its answer |

These do the rest of the work.

| File in src/ | Its job |
|-|-|
| entries.stet | Says what a cell's entry means, and decodes it |
| lineage.stet | Keeps the kinds' parents, and which are abstract, in blocks that tables share |
| outline.stet | Holds the skeleton and the signatures that proposals start from |
| settling.stet | Finds the proposals from the counts, in rounds |
| crowds.stet, choices.stet | Find the cells that need a proposal, and the kinds that it can have |
| walk.stet | Goes through the cells that have a possible call within some bounds |
| shortlist.stet | Keeps the proposals that win a possible call, and that the more general ones don't make needless |
| ancestry.stet, contest.stet | Compare the methods that apply to a call on newer kinds, if no one cell has its answer |
| bits.stet, rows.stet | Keep sets of numbers, and rows of one width, in flat lists |

## The proofs
The claims behind README.md are on the public calls. Those that compare several calls are in proved.stet. Their terms, such as the direct search, are defined in src/search.stet and src/needed.stet.

Each step has claims that the next relies on, and their lemmas are in src/proofs. src/digits.stet and src/basis.stet give the proofs their words for cells, and for what a table was built from.

## The tests
Keep the slow model in tests/model.tests, the plain version in tests/plain and the spec functions apart from the code that they check, however alike they look. One slip would otherwise change both.

The tests share tests/helpers.stet and the drawn hierarchies of tests/shapes.stet. The scripts in test/ check their time with tests/timing.stet, and their memory with tests/peak.stet.

- The tables, their surveys and their short lists are compared with a slow model that's written from the spec, on generated hierarchies.
- They're compared with the plain version in tests/plain, which has proofs of its own, including the order of reports and the errors. tests/same_as_plain.tests does that on generated hierarchies, and test/same_as_plain.stet for every cell of the benchmark's 2,000 tables and of two unusual ones.
- tests/examples.tests fixes the words of the refusals, and the order of groups and proposals, in small examples.
- src/core.tests checks every answer of tables that sit on the limits where the storage changes: 65,533 to 65,536 methods with and without ties, and the last tie that fits in the list.
- test/large.stet checks every answer of a table at the default limit, of a very deep one, and of one with over 65,536 methods.
- test/drawn_shapes.stet draws very wide, deep and tangled hierarchies, and compares the groups, the proposals and some lookups with the plain version's. It also fails if a build or its proposals take much longer than they do there.
- test/several_parents.stet checks tables of a million cells over 100,000 classes, in every order of their arguments. Each build, list of proposals and `proposal_for` has two seconds.
- test/costs_add_up.stet draws large tables, and fails if 100,000 more kinds or parents, which make no new cells, slow them much.
- tests/memory.tests counts the bytes that grouping the kinds and keeping a table take, on those shapes, and those that the first reports and a survey take.
- tests/kept.tests adds kinds to a hierarchy and to its copies, and checks all that the earlier tables say. test/kept_tables.stet keeps 2,000 such tables in under 50 MB.
- tests/newer.tests compares `lookup_in` with the slow model. test/newer_kinds.stet compares it with new builds on drawn shapes, and times it on tables of a million cells and on kinds that are 100,000 deep.
- test/first_ties.stet gets the count and the first three of 499,500 reports, in under 50 MB and a second.
- test/large_surveys.stet surveys a million cells, and then one of them 10,000 times, in under 50 MB and 2 seconds. It also surveys six positions of 5,000 kinds.
- test/short_lists.stet builds tables with long short lists, and with one proposal fewer, and surveys them.
- test/readme_example.sh runs each example in README.md in a program of its own, and expects `stet check` to have no warning for it.

## The benchmarks
Build a benchmark with `stet build`, since `stet run` doesn't optimize.

- bench/runtime.stet is the load of a language's runtime. It builds and reports on 2,000 tables over 5,000 kinds six times, and then makes 200 million lookups. It prints checksums, so that two builds can be compared.
- bench/main.stet times single tables of many shapes, up to the default size limit.
