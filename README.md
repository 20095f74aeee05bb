# Ordering the Grid Equations

`grid-order` reorders a power network's equations by minimum degree, so that solving them creates
fewer extra terms. It runs the old C module's solver (in legacy/) in both the old order and the new
one, compares the two, and says which to use. It can then study outages in the order that it saved.

## Running it

    stet release -o out/grid-order    # needs a C compiler; ship the whole of out/
    out/grid-order examples/valley.txt

```
13 junctions, 14 lines, 2 islands

                       Old order  New order
Extra terms predicted          3          1
Extra terms counted            3          1
Operations                    67         57

Largest difference in a flow: 8.53e-14 MW, from Market to Works
Tolerance: 0.001 MW
The new order is adopted.
```

An *extra term* is a pair of junctions that elimination connects and no line does. *Operations* are
the solver's multiplications and divisions, in elimination and substitution.

| Option | What it does |
|-|-|
| `--tolerance MW` | Sets how far a line's two flows may be apart. The default is 0.001. A larger one also lets a flow be that far wrong, or a junction that far out of balance. |
| `--flows` | Lists every line's flow in both orders, in MW, and the difference. |
| `--save FILE` | Writes the order to use, new or old, with one junction's name on each line. |

An option that takes a value is refused if it's given twice, even with the same value.

It exits with 0 if the new order is adopted, 1 if the old one is kept, 2 for a bad file or option,
and 3 if it couldn't finish, as when the old order can't solve the network or a write fails. Any
other code means that it was cut short: 101 if it or the C module crashed, as when the system kills
the solver for lack of memory, 102 if the command itself ran out of memory, and 141 if the report's
reader left, as `| head` does. The order is saved before the report is printed, so it may have been
saved even then.

Most of the time goes to solving in the old order, and depends on the network's shape. The lattice of
90,000 junctions in test/large.sh takes about ten seconds, and the same with 360,000 about six
minutes. A full square mesh of 90,000, the old order's bad case, takes minutes. So does a radial
network that's listed outward from its source: over five for a tree of 50,000 junctions, against under
a second if it's listed from its leaves inward. No order is saved without that solve.

## The network file

```
junction Dam   0  reference    # name, and MW put in
junction Mill  -65             # a load is negative
line Dam Mill  0.04            # from, to, and reactance
line Dam Mill  0.04  120       # and a rating in MW, above 0, which only a study uses
```

This is a DC load flow. Each island has one reference, which makes up its balance: the junction
that's marked, or else its first. Lines may be parallel, and a reactance may be negative, but not 0.

Where all reactances are positive, every flow is right to within 0.001 MW, or the tolerance if that's
larger, or else that order fails. Rounding can do that if reactances differ by about ten powers of
ten, or by five in a large network with many near-zero lines. Join the two ends of such a line into
one junction, or raise `--tolerance`. Checking such a network can take another solve or more, whose
time isn't in the count of operations.

An order also fails if a flow is too large to hold that closely. Short of that, if the reactances
around a loop add up to 0, or nearly, both orders can give the same wrong flows, which still balance,
and nothing warns of it.

Even an ordinary series capacitor can give the old order a zero pivot, so that nothing is saved, though
another order would solve the network. Then write an order by hand, and study the network in that.
Try moving the junction that the message names to later in the order.

## Studying outages

    out/grid-order --save order NETWORK
    out/grid-order --order order --cases cases NETWORK

`--order FILE` solves the network as given, which is the *base*, and then each case in `--cases FILE`,
if there is one. It uses the saved order alone, and compares and adopts nothing. `--save` with
`--order`, or `--cases` without it, is a bad option. Both files have the network's comments, blank
lines and line endings.

The order has one name on each line. A junction that's now a reference is skipped, and one that's
unknown, repeated or missing is refused. Each case starts from the base:

```
case storm
out Shore Quay      # takes out the line between them, named either way round
out Dam Mill 1      # parallel lines need a number, from 1 in the base's file order
power Mill -100     # replaces a junction's power

case tie
out Market Shore
in Quay Works 0.1 40    # puts in a new line, with a reactance and any rating, as `line` does
```

A case's changes may come in any order. A new line may be parallel to the base's, but not to another
new one. `out` only names the base's lines, so `out` and `in` between two junctions replace a line.

The report has a block for the base, and then one for each case:

```
Case storm: 0 extra terms, 16 operations
  Island Dam: 5 junctions, net -210.000 MW
  Island Quay: 1 junction, net -30.000 MW, cut off
  Line Mill Dam 2: -138.000 MW, over its rating of 120.000

Case tie: 1 extra term, 26 operations
  Island Dam: 6 junctions, net -200.000 MW
  Line Quay Works new: -50.000 MW, over its rating of 40.000
```

Each island is listed under its reference, with the sum of its powers, the reference's own included.
The base's references stay, marked or not. A part that's *cut off* from them takes its first junction.
Then come the lines whose flow, either way, exceeds their rating by more than 0.001 MW, or
`--tolerance` if that's larger. `--flows` lists every line in service there instead. New lines come
last, in the case's order, with `new` in place of a number. They're in the counts too, which may then
exceed the base's.

**Any reference is taken to supply its island,** even a load with no lines, which is its own reference.
So a tie to a lone load can look like a cure: nothing is cut off, and the study may exit with 0, though
no load has a source. The only sign is the name of the island's reference, and its net power.

If the solver fails on a block, the block is one line that says why, and the rest still run. The same
goes for a case whose new lines leave two of the base's references in one island, since an island
has just one, and the saved order has no turn for the other. To study such a tie, put it in the
network file, with at most one of the two marked, and save a new order.

A study exits with 2 for a bad file or option, before any report. Otherwise it exits with 3 if a block
failed or a write did, else 1 if anything is overloaded or cut off, else 0. Other codes mean what
they do above. On the lattice of 90,000 junctions, each case takes about a tenth of a second.
The order wasn't chosen for new lines, so a case with 1,000 long ones there takes about a minute.

## How far you can trust it

The proofs cover what the command does with your options and files once it has parsed them. They
don't cover the parsing, the C module, the report's wording or the writing of the saved file. So **it
isn't proved that the flows are right**, and below, "solved" only means that the solver's answer
passed the checks that are made on every run.

**Proved for a comparison,** whenever it reaches a verdict. What "connected" and "extra term" mean is
defined in src/elimination.stet, from the network's lines alone.
- Every island has exactly one reference: the junction that's marked, or else its first.
- The new order has every junction exactly once, apart from the references, which it never has.
- Each junction in the new order has the fewest connections of those left at its turn, counting the
  ones that earlier steps added. A tie goes to the one that's earlier in the file.
- For any order, the prediction is exactly the number of pairs that elimination connects and no
  line does.
- The old order is the one that the C module gave for this network. Each order's results are the
  solver's answer for that order, with this network's lines and powers.
- The new order is adopted exactly when it solves the network, adds no more extra terms, and has a
  flow within the tolerance of the old order's on every line. Otherwise the old order is chosen. So
  the chosen order never adds more terms than the old one.
- If both orders solve it, the verdict is that the flows differ exactly when some line's do.
- The tolerance and the files are the ones that the options name, and the parser gets the whole file.
- Unless a write fails, the exit code is 0 if the new order is adopted, and 1 if the old one is kept.
- The text that `--save` is given to write has just the chosen order's names, in that order. It's
  only written after the system has said that the file isn't the network, and nothing else
  writes a file. With `--save`, the exit code is 0 or 1 only if the save to that file succeeded.

It isn't proved that a verdict is always reached. But choosing the references fails only if two in one
island are marked, and a network is called unsolvable only if the old order failed on it.

**Proved for a study:**
- The order that's read has every junction exactly once, apart from the base's references.
- The base is solved first, and then each case in turn. All start from the network and the order that
  were read. The old order is never worked out, and no file is written.
- In each block that's solved, the flows are the solver's answer for the base with just that case's
  changes written in, and the base's references kept, whatever cases came before it. So a new line
  is in service in its own case, and in no other.
- Every island of a solved case has exactly one reference, and the base's all stay. Every other
  junction is taken exactly once, in the saved sequence, and the prediction is exact for that order.
- A case fails for joining two of the base's references exactly when its changes leave two in one
  island. One with no `in` never does, and its references are those that the network file would
  give with its changes written in.
- A block has an island for each reference, in file order, and it's cut off exactly when that
  reference isn't one of the base's.
- A line in service is called overloaded exactly when the solver's flow for it, either way, exceeds
  its own rating by more than 0.001 MW, or the tolerance if that's larger. New lines follow the
  base's, in the case's order.
- No case without an `in` takes more operations than the base, as src/operations.stet defines them.
  That the solver counts them that way is only tested.
- If the report is written in full, the exit code is 3 if a block failed, else 1 if anything is
  overloaded or cut off, else 0.

**Checked on every run,** since nothing is proved about the C. If one fails, nothing is adopted. In a
study, the last three are checked for each block, and one that fails shows no flows:
- The old order has every junction exactly once, apart from the references.
- For each order, the solver stores exactly as many extra terms as were predicted. The two use
  different methods, and share no code.
- For each order, the flows balance at every junction but the references, to within 0.001 MW, or the
  tolerance if that's larger, and none is too large to hold that closely.
- For each order, a bound on each line's error is within that limit too. src/flow_checks.stet explains
  the bound. It needs positive reactances, and takes it on trust that the solver's flows come from
  angles, so that they add up around each loop.

**Only tested:**
- That the first two checks pass. The solver's counts of terms and operations match a plain model, on
  random networks in random orders and on every way to connect five junctions.
- That the flows are right. They're tested against Kirchhoff's two laws, on random networks that
  include series capacitors, marked references and reactances from 0.00001 to 10.
- That the check on balance loses nothing to rounding. It's tested against exact sums.
- That the bound on errors holds, and isn't so loose that it refuses flows well within the limit. It's
  tested against an exact model, on random networks with reactances down to 1e-13, and by
  test/couplers.sh on large ones.
- That the old order goes by the connections at the start, ties included.
- That the C has no memory errors, leaks or undefined behavior. test/sanitize.sh runs it under the
  sanitizers on 20,000 random networks, with bad orders, extreme numbers and failing allocations.
- An island's count of junctions and its net power, and that a block fails for any other reason only
  when it should.
- Parsing the options and files, wording the reports and writing the saved file. That includes keeping
  the order file's sequence, finding the line that `out` names, giving each change to the case above
  it, refusing a repeated option, and reading back whatever `--save` wrote.
