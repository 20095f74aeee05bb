# Notes

## Open questions
None.

## Rules that must always hold
1. An order has every junction exactly once, apart from each island's reference, which it never has.
2. Every island has exactly one reference.
3. The extra terms predicted for an order are exactly those that the solver creates.
4. The new order is adopted only when it adds no more terms than the old one, and every line's flow
   agrees within the tolerance. So the order that I'm given is never worse than the one I had.
5. Each step of the new order takes a junction with the fewest connections at that moment, counting
   those that earlier steps added.
6. Flows that are shown or judged really balance at every junction but the references, whichever
   order is used. Flows too large to hold to 0.001 MW, or the tolerance if larger, are never a solution.
   Where all reactances are positive, every line's flow is right to within that much.
7. A case's flows are those of the network with just that case's changes written in, and the base's
   references kept, whatever cases came before it.
8. Rules 1, 2, 3 and 6 hold in every case, and its junctions are taken in the saved sequence.
9. Taking lines out never costs more operations than the base. A case that puts lines in may.
10. A new line is in service in its own case, and in no other.
11. A case with no `in` gives the same block as it did before there was an `in`.
12. `--order` accepts whatever `--save` wrote for the same network.

## Other rules
- Both orderings count a junction's distinct neighbors, leaving out references. A tie goes to the
  junction that's earlier in the file.
- A pair of junctions is one term, though it appears twice in the symmetric equations. A term whose
  value cancels to 0 still counts.
- A reference's own power is ignored, except in its island's net power.
- A flow is positive from a line's first junction to its second.
- Names are case-sensitive words. A word that begins with # starts a comment.
- A byte-order mark (U+FEFF) is skipped at the very start of a file. A junction's name that begins with
  one is refused, with that reason, in whichever file and statement it appears.
- A statement or a comment ends at LF, CR LF, CR, or Unicode's NEL, line or paragraph separator.
- Statements may come in any order, so a line may come before its junctions.
- A file is refused if it has no junctions, a name used twice, a line from a junction to itself, or
  two marked references in one island.
- The solver never changes the order to avoid a zero pivot, which negative reactances can cause. A
  pivot counts as zero if it's at most 1e-14 of the sum of 1 / |reactance| over the junction's lines.
- If only the new order meets a zero pivot, overflows or fails a check on its flows, the old one is
  kept. If the old one does, there's nothing to compare with, so nothing is adopted.
- The solver's flows are never corrected. An order or a block fails if a flow's error, plus the 0.0005 MW
  that showing three decimals can add, may be over the limit in rule 6. The reason names that line.
  A network with negative reactances gets the same check, though it promises nothing there.
- That error includes the worst that rounding could do to every number. So at the default tolerance,
  flows whose sizes add up to about 1e12 MW fail, unless a reference parts them from each other.
- If the flows differ and the new order also adds more terms, the report gives the flows as the reason.
- `--save` replaces its file all at once, before the report is printed. It leaves the file alone if
  there's no verdict, and never overwrites the network. If the report is redirected to the same
  file, the report is lost.
- A reference that's in an order file twice is refused, like any other repeated junction.
- A cases file is refused, with FILE:LINE, for a malformed statement, a change before the first case,
  a repeated case name, a junction or line that isn't there, or one that a case changes twice.
- An `in` is also refused for whatever a network's `line` is. A second one between the same two
  junctions in a case is refused at its own line.
- A new line keeps the names and the direction of its statement, and never gives a number to a line
  of the base.
- A case may have no changes, and a cases file no cases.
- A line with no parallel ones may be given as number 1. A line's number is plain digits.
- A block lists its islands in their references' file order, and the base's lines in file order. Each
  keeps the names and the number that it has in the base. An island of the base is never cut off.
- In a study, MW have three decimals and no commas, and never read -0.000.
- The cases still run if the base fails. Running out of memory in the solver, or failing one of the
  checks on it, costs just that block too.
- A flow is too large to hold if 2^-52 of it is more than 0.001 MW, or the tolerance if larger. If the
  flows balance, the reason given is "its numbers grow too large to hold". A block also fails in those
  words if an island's net power overflows.
