# Notes

## Rules that must always hold
1. A lookup gives what a direct search would: the most specific method that applies, the methods that tie, or a miss. That includes `lookup_in`, in the hierarchy that I pass, so I can call on a kind as soon as I've added it, and the two forms agree on the kinds that a table has.
2. Two kinds share a group exactly when the same methods accept them at that position.
3. Adding a kind never changes the answers for existing ones, in a new table or in one that I keep.
4. A table that I keep never costs me a copy of the hierarchy, whatever I add afterwards, and however many kinds its methods declare.
5. A table never has more cells than I allowed, and one that fits is never refused for its size. A refusal's own message never tells me that a size is enough when it isn't.
6. Every ambiguous cell is reported, and no other is. The reports that I get with a limit are exactly the start of that list, and the count is its length.
7. If I add the proposed signatures, no call is ambiguous, and I couldn't have left any of them out. The short list does the same for the possible calls, which are those whose kinds are all concrete.
8. A survey says exactly what I'd learn by looking up every possible call within its bounds.
9. Making a kind abstract changes no lookup and no group.
10. The time that a build or its proposals spend on parents that share a group, or on kinds that share one, isn't multiplied by the table's cells, in any order of the arguments.

## Other rules
- No argument counts for more than another, and the order of a kind's parents changes no answer.
- Two kinds can't have the same name. Names are compared exactly, and may be any text.
- An abstract or a concrete kind may be a parent of either sort, or have no children.
- The kinds that no method accepts at a position are a group too, and count toward the table's size.
- A table may have no kinds, no methods, or an arity of 0.
- If several signatures would do for `proposal_for`, it may return any of them.
- For a survey, an empty list of bounds isn't the same as giving none. It's refused unless the arity is 0.
