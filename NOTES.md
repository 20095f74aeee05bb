# Notes

## Open questions
- **Which load flow?** The spec asks for "a simple linear solver" and for line flows. We took that
  to mean the DC load flow: real power only, with a reactance for each line and no losses.
- **What tolerance?** The spec gives none. It's 0.001 MW on every line, unless the user sets
  another. Rounding alone moves a flow by 0.00004 MW in a grid of 360,000 junctions.
- **How well must the flows balance?** The spec only compares the two orders, but rounding can spoil
  both alike when reactances differ by about ten powers of ten. So an order counts as failing if it
  leaves a junction out of balance by more than 0.001 MW, or the tolerance if that's larger.
- **What does adopting an order do?** The old module keeps no order between runs. So the command
  says which order to use, and saves it if asked.
- **Should the new order be tried when the old one fails?** With negative reactances, it sometimes
  solves a network on which the old one meets a zero pivot. The spec adopts it only if the flows
  agree, and there are none to agree with, so the command exits with 3. It could go by balance alone.
- **Should an island have to mark its reference?** If none is marked, its first junction makes up
  the balance. So a load whose lines were left out of the file becomes an island of its own, and
  only the count of islands shows it. The alternative is to refuse such a file.
- **Should a loop whose reactances nearly cancel be refused?** Both orders can then agree on flows
  that balance but are wrong. Catching that would take an estimate of the solver's error.
- **Should a crash exit with 3?** If the C module's process is killed, the command saves nothing and
  exits with 101. Catching that is possible, but the proof that 0 means adopted and 1 means kept
  would then have to allow 3 for any run.

## Rules that must always hold
1. An order has every junction exactly once, apart from each island's reference, which it never has.
2. Every island has exactly one reference.
3. The extra terms predicted for an order are exactly those that the solver creates.
4. The new order is adopted only when it adds no more terms than the old one, and every line's flow
   agrees within the tolerance. So the order that I'm given is never worse than the one I had.
5. Each step of the new order takes a junction with the fewest connections at that moment, counting
   those that earlier steps added.
6. The flows balance at every junction but the references, whichever order is used.

## Other rules
- Both orderings count a junction's distinct neighbors, leaving out references. A tie goes to the
  junction that's earlier in the file.
- A pair of junctions is one term, though it appears twice in the symmetric equations. A term whose
  value cancels to 0 still counts.
- A reference's own power is ignored.
- A flow is positive from a line's first junction to its second.
- Names are case-sensitive words. A word that begins with # starts a comment.
- A statement or a comment ends at LF, CR LF, CR, or Unicode's NEL, line or paragraph separator.
- Statements may come in any order, so a line may come before its junctions.
- A file is refused if it has no junctions, a name used twice, a line from a junction to itself, or
  two marked references in one island.
- The solver never changes the order to avoid a zero pivot, which negative reactances can cause. A
  pivot counts as zero if it's at most 1e-14 of the sum of 1 / |reactance| over the junction's lines.
- If only the new order meets a zero pivot, overflows or doesn't balance, the old one is kept. If the
  old one does, there's nothing to compare with, so nothing is adopted.
- If the flows differ and the new order also adds more terms, the report gives the flows as the reason.
- `--save` replaces its file all at once, before the report is printed. It leaves the file alone if
  there's no verdict, and never overwrites the network. If the report is redirected to the same
  file, the report is lost.
