# Notes

## Open questions
- **Which load flow?** The spec asks for "a simple linear solver" and for line flows. We took that
  to mean the DC load flow: real power only, with a reactance for each line and no losses.
- **What tolerance?** The spec gives none. It's 0.001 MW on every line, unless the user sets
  another. Rounding alone moves a flow by 0.00004 MW in a grid of 360,000 junctions.
- **What does adopting an order do?** The old module keeps no order between runs. So the command
  says which order to use, and saves it if asked.

## Rules that must always hold
1. An order has every junction exactly once, apart from each island's reference, which it never has.
2. Every island has exactly one reference.
3. The extra terms predicted for an order are exactly those that the solver creates.
4. The new order is adopted only when it adds no more terms than the old one, and every line's flow
   agrees within the tolerance. So the order that I'm given is never worse than the one I had.
5. Each step of the new order takes a junction with the fewest connections at that moment, counting
   those that earlier steps added.
6. The flows balance at every junction but the references, whichever order is used.
