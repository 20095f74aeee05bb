# Ordering the Grid Equations

`grid-order` is a command for analysts who work out how power flows through an electrical network of
junctions and lines (a DC load flow). Their solver, the old C module in legacy/, eliminates the
junctions' equations one at a time, and the order decides how much work that takes. Eliminating a
junction connects its neighbors to each other, and each such pair that no line joins is an *extra term*.

The module's *old order* goes by how many connections each junction starts with. The *new order*
always takes the junction that has the fewest at that moment. The command has two jobs. It **compares**
the two orders, and saves the one to use. Then it **studies** outages and other changes in that order.

## A day's work

Build the command with `stet release -o out/grid-order`. That needs a C compiler, and if you ship the
command, ship the whole of out/.

### Describe the network

These are some of the statements in examples/valley.txt:

```
$ grep -E 'Dam|junction Crossing' examples/valley.txt
junction Dam          0  reference
junction Crossing   -40
line Dam       Crossing  0.04       180
line Dam       Crossing  0.04       180
line Dam       Works     0.11       180
```

A junction has a name and the MW that it puts in, so a load is negative. A line has two ends, a
reactance that may be negative but not 0, and perhaps a rating in MW, above 0, which only a study uses.
Junctions that lines join form an *island*. Each island has one *reference*, which makes up its
balance: the junction that's marked, or else its first. Any file may have blank lines and # comments.

### Compare the orders, and save one

```
$ out/grid-order --save order.txt examples/valley.txt
13 junctions, 14 lines, 2 islands

                       Old order  New order
Extra terms predicted          3          1
Extra terms counted            3          1
Operations                    67         57

Largest difference in a flow: 8.53e-14 MW, from Market to Works
Tolerance: 0.001 MW
The new order is adopted.
```

*Operations* are the solver's multiplications and divisions. The new order is adopted if it adds no
more terms than the old one, and their flows agree within the tolerance. Otherwise the old one is kept.
Either way, order.txt now has the order to use, with one junction's name on each line.

### Study some cases

The network as given is the *base*. Each *case* starts from it, and makes its changes in any order:

```
$ cat examples/cases.txt
case repair
out Dam Crossing 1      # the first of the two lines between them
power Mill -100         # while the mill draws more

case storm
out Market Shore

case tie
out Market Shore
in Works Harbor 0.1 80  # a new line, with its reactance and rating
```

`out` takes out one of the base's lines, named either way round. Parallel lines need a number, from 1
in the network file's order. `power` replaces a junction's power. `in` puts in a line, which may be
parallel to the base's but not to another new one. To replace a line, use both `out` and `in`.

```
$ out/grid-order --order order.txt --cases examples/cases.txt examples/valley.txt
Base: 1 extra term, 57 operations
  Island Dam: 11 junctions, net -340.000 MW
  Island Diesel: 2 junctions, net -4.000 MW

Case repair: 1 extra term, 57 operations
  Island Dam: 11 junctions, net -375.000 MW
  Island Diesel: 2 junctions, net -4.000 MW
  Line Dam Crossing 2: 220.179 MW, over its rating of 180.000

Case storm: 1 extra term, 48 operations
  Island Dam: 8 junctions, net -245.000 MW
  Island Shore: 3 junctions, net -95.000 MW, cut off
  Island Diesel: 2 junctions, net -4.000 MW

Case tie: 3 extra terms, 67 operations
  Island Dam: 11 junctions, net -340.000 MW
  Island Diesel: 2 junctions, net -4.000 MW
  Line Works Harbor new: 95.000 MW, over its rating of 80.000
```

The report has a *block* for the base and for each case. It lists each island under its reference,
with the sum of all its powers. The base's references stay, marked or not, and a part that's *cut off*
from them takes its first junction. Then come the lines that are overloaded, with new ones last. Here
the repair overloads the other line from Dam, and the storm cuts off the shore. The tie brings it back,
but is overloaded itself. If a block fails, it's one line that says why, and the rest still run.

## Options and exit codes

| Option | What it does |
|-|-|
| `--save FILE` | Writes the order to use. It can't go with `--order`, or overwrite the network. |
| `--order FILE` | Studies the network in this order, and compares nothing. A junction that's now a reference is skipped, and one that's unknown, repeated or missing is refused. |
| `--cases FILE` | Studies these cases too. It needs `--order`. |
| `--flows` | Lists the flow on every line in service. A comparison shows it for both orders. |
| `--tolerance MW` | Sets how far a line's flows in the two orders may be apart. The default is 0.001. |

The *error limit* is 0.001 MW, or the tolerance if that's larger. It's how far a flow or a junction's
balance may be out, and how far a line may be over its rating before it's called overloaded. An option
that takes a value is refused if it's given twice, even with the same value.

| Exit code | In a comparison | In a study |
|-|-|-|
| 0 | The new order is adopted. | Every block is solved, with nothing to report. |
| 1 | The old order is kept. | Something is overloaded or cut off, and no block failed. |
| 2 | A file or an option is bad. | The same, and nothing is reported. |
| 3 | It couldn't finish, as when the old order or a write fails. | A block or a write failed. |

## Limits and warnings

- **Any reference is taken to supply its island,** even a load with no lines, which is its own
  reference. So a tie to a lone load can look like a cure: nothing is cut off, and the study may exit
  with 0, though no load has a source. The only sign is the island's reference and its net power.
- **Negative reactances can give wrong flows with no warning.** If the reactances around a loop add up
  to 0, or nearly, both orders can give the same wrong flows, which still balance.
- **A series capacitor can stop the old order** with a zero pivot, even an ordinary one. Nothing is
  saved then, though another order would solve the network. Write one by hand, with the junction that
  the message names later in it, and study the network in that.
- **Rounding can make an order fail.** Where all reactances are positive, every flow is right to within
  the error limit, or else that order fails. That can happen if reactances differ by about ten powers
  of ten, or by five in a large network with many near-zero lines. Join such a line's ends into one
  junction, or raise `--tolerance`. An order also fails if a flow is too large to hold that closely.
  At the default tolerance, flows whose sizes add up to about 1e12 MW fail, unless a reference parts
  them from each other.
- **A case fails if it joins two of the base's references,** since the saved order has no turn for
  either. To study such a tie, put it in the network file, with at most one of the two marked, and
  save a new order.
- **A comparison can be slow,** since no order is saved without solving in the old one. The lattice of
  90,000 junctions in test/large.sh takes about ten seconds, and one of 360,000 about six minutes. A
  full square mesh of 90,000 takes minutes. A tree of 50,000 takes over five minutes if it's listed
  outward from its source, but under a second if it's listed from its leaves inward.
- **New lines and near-zero lines slow it down.** A case on the lattice of 90,000 takes about a tenth
  of a second, but about a minute with 1,000 long new lines, which the order wasn't chosen for.
  Checking a network with near-zero lines can take more solves, which the operations don't count.
- **The report is lost if you redirect it to the file that `--save` names,** since saving replaces it.
- **Any other exit code means that it was cut short.** It's 101 if the command or the C module crashed,
  as when the system kills the solver for lack of memory, 102 if the command itself ran out of memory,
  and 141 if the report's reader left, as `| head` does. The order is saved before the report is
  printed, so it may have been saved even then.

## What's proved, and what's only tested

The proofs cover what the command does with your options and files once it has parsed them. Nothing is
proved about the C module, so **it isn't proved that the flows are right**. Below, "solved" only means
that the solver's answer passed the checks that are made on every run.

**These are proved for both jobs:**
- Every island has exactly one reference, and every order that's solved has just the other
  junctions, each once.
- The extra terms predicted for any order are exactly those that src/elimination.stet defines.
- The files and the tolerance are the ones that the options name, and no flow is shown or judged
  without passing the checks below.
- Unless a write fails, the exit code after a verdict or a study is the one in the table.

**These are proved for a comparison,** though it isn't proved that one always reaches a verdict:
- The old order is the C module's. Each junction in the new order has the fewest connections at its
  turn. Each order's flows are the solver's for this network.
- The new order is adopted exactly when it solves the network, adds no more terms and agrees within
  the tolerance on every line. So the order to use never adds more terms than the old one.
- The text that `--save` is given to write has just that order's names. It's only written after the
  system has said that the file isn't the network, and nothing else writes a file. With `--save`, the
  exit code is 0 or 1 only if the save succeeded.

**These are proved for a study:**
- The base and then each case are solved in the saved sequence, with just that case's changes and the
  base's references, whatever came before. No file is written.
- A case fails for joining two references exactly when it leaves two of the base's in one island.
- A block has an island for each reference, in file order, which is cut off exactly when that reference
  isn't the base's. A line is called overloaded exactly when the solver's flow for it, either way,
  exceeds its rating by more than the error limit.
- No case without an `in` takes more operations than the base, as src/operations.stet counts them.

**These are checked on every run.** An order that fails one is never adopted, and a block shows no flows:
- The old order is complete, and the solver stores exactly as many extra terms as were predicted.
- The flows balance, aren't too large to hold, and have a bound on each line's error, all within the
  error limit. src/flow_checks.stet explains the bound. It needs positive reactances, and trusts that
  the solver's flows add up around each loop.

**These are only tested:**
- The solver's flows obey Kirchhoff's two laws, and its counts and the old order match a plain model.
- The check on balance matches exact sums. The bound on errors holds against an exact model, and
  doesn't refuse flows that are well within the limit.
- The C has no memory errors, leaks or undefined behavior, under the sanitizers in test/sanitize.sh.
- An island's count of junctions and its net power are right, and a block fails only when it should.
- The options and files are parsed correctly, the reports are worded correctly, and a saved order is
  written in full and reads back. That includes finding the line that `out` names.

To run the proofs and tests, use `stet prove` and `stet test --scripts`. To read the code, start at
src/main.stet. The tests of the whole command are in src/end_to_end/, and NOTES.md has the finer rules.
