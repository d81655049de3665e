# Notes

## Open questions
1. Does rule 14 cover parents that are all in different groups? Each of those can bring methods of its own, so it's still read in every cell of its child's group. One such list costs about a pass over the cells, but hundreds of them can take seconds. README.md has the figures.
2. Should the `TooLarge` inside a refusal of the proposals be a type of its own? The refusal says "at least", but a caller who takes the `TooLarge` out and prints just that gets a build's words. A new type would break callers that name this one, so it's unchanged.

## Rules that must always hold
1. A lookup gives what a direct search would: the most specific method that applies, the methods that tie, or a miss.
2. Two kinds share a group exactly when the same methods accept them at that position.
3. Adding a kind never changes the answers for existing ones.
4. A table never has more cells than I allowed, and one that fits is never refused for its size.
5. Every ambiguous cell is reported, and no other is.
6. If I add the proposed signatures, no call is ambiguous, and I couldn't have left any of them out.
7. A table that I keep never changes its answers, and never costs me a copy of the hierarchy, whatever I add afterwards, and however many kinds its methods declare.
8. The reports that I get with a limit are exactly the start of the full list, and the count is that list's length.
9. A survey says exactly what I'd learn by looking up every possible call within its bounds. A call is possible if all of its kinds are concrete.
10. If I add the short list of proposals, no possible call ties, and I couldn't have left any of it out.
11. Making a kind abstract changes no lookup and no group.
12. I can call on a kind as soon as I've added it, with no new build, by `lookup_in`. Rule 1 holds for that too, in the hierarchy that I pass.
13. For the kinds that a table has, the two forms of lookup agree.
14. The time that a build or its proposals spend on a long list of parents, or on many kinds that behave alike, isn't multiplied by the table's cells, in any order of the arguments.
15. A refusal never tells me that a size is enough when it isn't.

## Other rules
- No argument counts for more than another, and the order of a kind's parents doesn't matter.
- The size limit counts cells. There's no limit in bytes, and README.md gives the costs that it doesn't cover.
- Only `lookup_in` takes a kind that's newer than the table. For anything else it needs a new build, which can be refused for its size.
- A newer kind with several parents is accepted by every method that accepts any of them. So it may get a method or a tie that none of its parents gets, even from a table that reports no ties.
- The time of `lookup_in` may grow with the kinds above its arguments and with the methods, but not with the cells. It may take longer than a small table's build.
- `lookup_in` fails only for the wrong number of kinds, or a kind that isn't in the hierarchy passed. That has to be the table's own, or a copy, with any kinds added since. With another, or a copy that lacks some of the table's kinds, it may answer wrongly or refuse, but not crash.
- Tables may be built while kinds are being added, and all kept. Each may cost a few bytes for each kind. It answers, groups, reports, surveys and proposes for the kinds as they were when it was built, and refuses later ones, except in `lookup_in`.
- A kind has no tag. Using it with another hierarchy is the caller's mistake, and README.md says so.
- Asking for the first reports never fails, and no time or memory goes on working out the others. The count makes no reports.
- If several signatures would do for `proposal_for`, it may return any of them.
- Two kinds can't have the same name. Names are compared exactly, and may be any text.
- A parent may be listed twice, or beside its own ancestor. That changes no answer, but may cost what several parents do.
- A kind is concrete unless it's added as abstract, and that never changes. Either sort may be a parent of either, or have no children.
- Only surveys and the short list tell the two sorts apart. A lookup takes abstract kinds, and a tie among them is still reported and gets its proposal in the full list.
- A survey's time may grow with the kinds, the methods and the cells that it covers, but not with the calls or the other cells. Its limit changes neither the winners nor the counts, and no time or memory goes on the reports left out.
- A survey fails only as a lookup of its bounds would. So an empty list of bounds isn't the same as giving none, and is refused unless the arity is 0.
- The short list is drawn from the full one, and keeps its order. If several lists would do, it may be any of them. It's empty if no possible call ties, whatever the limits, and otherwise fails just as the full list does.
- The kinds that no method accepts at a position are a group too, and count toward the table's size.
- Groups are numbered in the order of their first kinds, so adding a kind doesn't renumber them.
- A table may have no kinds, no methods, or an arity of 0.
