# Notes

## Open questions
None. The owner has settled the earlier eight, and in each the program's behavior stands.

## Rules that must always hold
1. An order has every junction exactly once, apart from each island's reference, which it never has.
2. Every island has exactly one reference.
3. The extra terms predicted for an order are exactly those that the solver creates.
4. The new order is adopted only when it adds no more terms than the old one, and every line's flow
   agrees within the tolerance. So the order that I'm given is never worse than the one I had.
5. Each step of the new order takes a junction with the fewest connections at that moment, counting
   those that earlier steps added.
6. The flows balance at every junction but the references, whichever order is used.
7. A case's flows are those of the network with just that case's changes written in, whatever cases
   came before it.
8. Rules 1, 2, 3 and 6 hold in every case, and its junctions are taken in the saved sequence.
9. Taking lines out never costs more operations than the base.

## Other rules
- Both orderings count a junction's distinct neighbors, leaving out references. A tie goes to the
  junction that's earlier in the file.
- A pair of junctions is one term, though it appears twice in the symmetric equations. A term whose
  value cancels to 0 still counts.
- A reference's own power is ignored, except in its island's net power.
- A flow is positive from a line's first junction to its second.
- Names are case-sensitive words. A word that begins with # starts a comment.
- A statement or a comment ends at LF, CR LF, CR, or Unicode's NEL, line or paragraph separator.
- Statements may come in any order, so a line may come before its junctions.
- A file is refused if it has no junctions, a name used twice, a line from a junction to itself, or
  two marked references in one island.
- The solver never changes the order to avoid a zero pivot, which negative reactances can cause. A
  pivot counts as zero if it's at most 1e-14 of the sum of 1 / |reactance| over the junction's lines.
- If only the new order meets a zero pivot, overflows or doesn't balance, the old one is kept. If the
  old one does, there's nothing to compare with, so nothing is adopted.
- If the flows differ and the new order also adds more terms, the report gives the flows as the reason.
- `--save` replaces its file all at once, before the report is printed. It leaves the file alone if
  there's no verdict, and never overwrites the network. If the report is redirected to the same
  file, the report is lost.

### Studies in a saved order
- `--order` solves the base and then each case in the saved order alone, and compares and adopts
  nothing. `--save` with it, or `--cases` without it, is a bad option.
- The order and the cases have the network's comments, blank lines and line endings.
- The order has one name on each line. A reference is skipped. An unknown, repeated or missing
  junction is refused by name, and that includes a reference that's there twice.
- A line may have a rating, above 0. It's overloaded if its flow, either way, exceeds that by more
  than the tolerance. Only `--order` uses ratings.
- Each case starts from the base. `power` replaces a junction's power. `out` removes a line, named
  either way round, and needs N if it has parallel ones. N counts from 1 in the base's file order.
- A line with no parallel ones may be given as number 1. N is plain digits, in the report too.
- A cases file is refused, with FILE:LINE, for a malformed statement, a change before the first case,
  a repeated case name, a junction or line that isn't there, or one that a case changes twice.
- A case may have no changes, and a cases file no cases.
- The base's references stay. A part that's cut off from its reference takes its first junction.
- A block lists its islands by their references' file order, then its overloaded lines, or with
  `--flows` all those in service, in file order. A line keeps the names and the N that it has in the
  base. MW have three decimals and no commas, and never read -0.000.
- If the solver fails on a block, the block is one line, and the rest still run, even after the base.
  That includes running out of memory, and failing one of the checks on the C module.
- A block also fails, with "its numbers grow too large to hold", if an island's net power overflows.
- The exit code is 2 for a bad file or option, before any report. Otherwise it's 3 if a block failed,
  else 1 if anything is overloaded or cut off, else 0. An island of the base is never cut off.
