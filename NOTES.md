# Notes

## Rules that must always hold
1. Every island has exactly one reference, in a network and in each of its cases.
2. Every order that's solved has each junction exactly once, apart from the references, which it
   never has.
3. The extra terms predicted for any order are exactly those that the solver creates.
4. Each step of the new order takes a junction with the fewest connections at that moment, counting
   those that earlier steps added.
5. The new order is adopted only when it adds no more terms than the old one, and every line's flow
   agrees within the tolerance. So the order that a user is given is never worse than the one they had.
6. Flows that are shown or judged, in any order and any case, really balance at every junction but
   the references, and aren't too large to hold to the error limit. Where all reactances are
   positive, every line's flow is right to within that limit.
7. A case is solved in the saved sequence, on the base with just that case's changes written in and
   the base's references kept. No case's changes, new lines included, reach another.
8. Taking lines out never costs more operations than the base. A case that puts lines in may.
9. `--order` accepts whatever `--save` wrote for the same network.

## Other rules
### Files
- Names are case-sensitive words. A word that begins with # starts a comment.
- A statement or a comment ends at LF, CR LF, CR, or Unicode's NEL, line or paragraph separator.
- A byte-order mark (U+FEFF) is skipped at the very start of a file. A junction's name that begins with
  one is refused, with that reason, in whichever file and statement it appears.
- A network's statements may come in any order, so a line may come before its junctions.
- A network is refused if it has no junctions, a name used twice, a line from a junction to itself, or
  two marked references in one island.
- A reference that's in an order file twice is refused, like any other repeated junction.
- A cases file is refused, with FILE:LINE, for a malformed statement, a change before the first case,
  a repeated case name, a junction or line that isn't there, or one that a case changes twice.
- An `in` is also refused for whatever a network's `line` is. A second one between the same two
  junctions in a case is refused at its own line.
- A case may have no changes, and a cases file no cases.
- A line with no parallel ones may be given as number 1. A line's number is plain digits.

### Solving
- Both orderings count a junction's distinct neighbors, leaving out references. A tie goes to the
  junction that's earlier in the file.
- A pair of junctions is one term, though it appears twice in the symmetric equations. A term whose
  value cancels to 0 still counts.
- A reference's own power is ignored, except in its island's net power.
- A flow is positive from a line's first junction to its second.
- The solver never changes the order to avoid a zero pivot. A pivot counts as zero if it's at most
  1e-14 of the sum of 1 / |reactance| over the junction's lines.
- The solver's flows are never corrected. An order or a block fails if a flow's error, plus the 0.0005 MW
  that showing three decimals can add, may be over the error limit. The reason names that line.
  That error includes the worst that rounding could do to every number. A network with negative
  reactances gets the same check, though it promises nothing there.
- A flow is too large to hold if 2^-52 of it is more than the error limit. If the flows balance, the
  reason given is "its numbers grow too large to hold". A block also fails in those words if an
  island's net power overflows.

### Comparing
- If only the new order meets a zero pivot, overflows or fails a check on its flows, the old one is kept.
- If the flows differ and the new order also adds more terms, the report gives the flows as the reason.
- `--save` replaces its file all at once. It leaves the file alone if there's no verdict.

### Studying
- A block lists the base's lines in file order. Each keeps the names and the number that it has in the
  base, whatever is out or new. New lines follow in the case's order, each with the names and the
  direction of its statement.
- A block's terms and operations include its new lines.
- MW have three decimals and no commas, and never read -0.000.
- Running out of memory in the solver costs just that block.
