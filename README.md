# Ordering the Grid Equations

`grid-order` reorders a power network's equations by minimum degree, so that solving them creates
fewer extra terms. It runs the old C module's solver (in legacy/) in both the old order and the new
one, compares the two, and says which to use.

## Running it

    stet release -o out/grid-order    # needs a C compiler; ship the whole of out/
    out/grid-order examples/valley.txt

```
13 junctions, 14 lines, 2 islands

                       Old order  New order
Extra terms predicted          3          1
Extra terms counted            3          1
Operations                    67         57

Largest difference in a flow: 8.53e-14 MW, from Market to Works
Tolerance: 0.001 MW
The new order is adopted.
```

An *extra term* is a pair of junctions that elimination connects and no line does. *Operations* are
the solver's multiplications and divisions, in elimination and substitution.

| Option | What it does |
|-|-|
| `--tolerance MW` | Sets how far a line's two flows may be apart. The default is 0.001. |
| `--flows` | Lists every line's flow in both orders, in MW, and the difference. |
| `--save FILE` | Writes the order to use, new or old, with one junction's name on each line. |

It exits with 0 if the new order is adopted, 1 if the old one is kept, 2 for a bad file or option,
and 3 if it couldn't finish, as when the old order can't solve the network.

Most of the time goes to solving in the old order. A grid of 90,000 junctions takes a few seconds,
and one of 360,000 about twenty. A full square mesh of 90,000, the old order's bad case, takes minutes.

## The network file

```
junction Dam   0  reference    # name, and MW put in
junction Mill  -65             # a load is negative
line Dam Mill  0.04            # from, to, and reactance
```

This is a DC load flow. Each island has one reference, which makes up its balance: the junction
that's marked, or else its first. Lines may be parallel, and a reactance may be negative, but not 0.

## How far you can trust it

**Proved,** for every network on which the command reaches a verdict:
- Every island has exactly one reference.
- The new order has every junction exactly once, apart from the references, which it never has.
- Each step of the new ordering picks a junction with the fewest connections then, and eliminating
  it connects exactly its neighbors to each other.
- The new order is adopted exactly when the solver reports no more extra terms for it, and a flow
  within the tolerance on every line. Otherwise the old order is chosen.

**Checked on every run,** since nothing is proved about the C. If either fails, nothing is adopted:
- The old order has every junction exactly once, apart from the references.
- For each order, the predicted extra terms equal those that the solver counts as it stores them.
  The prediction uses another method, and shares no code with the solver.

**Only tested:**
- That those checks pass. The prediction and the solver's counts of terms and operations match a
  plain model, on random networks in random orders and on every way to connect five junctions.
- That the flows are right. They're tested against Kirchhoff's two laws.
- Each ordering's exact sequence, ties included.
- Reading the file, wording the report and saving the chosen order.
