# Reviews

## 2027-01-07, at 054d526

### Bugs, worst first

**1. A network with no solution can be reported as solved, with flows that don't balance.**

```
junction A 0
junction B -10
junction C -20
line A B 0.28
line B C -0.283
line C A 0.003
```

- *Right answer:* exit 3 and nothing saved, or in a study, a block that fails. The loop's reactances
  add up to exactly 0, so no flows solve it. With -0.284 and 0.004, the program does say "it meets a
  zero pivot at junction C". Rules 6 and 8 in NOTES.md rule out showing flows that don't balance.
- *What it did:* `--flows --save order` printed "The new order is adopted", saved it and exited with
  0. The flows were -69556406582540352, -69556406582540360 and -69556406582540384 MW. They leave 8 MW
  at B, whose load is 10, and 24 at C, whose load is 20.
- A study without `--flows` prints an ordinary block and exits with 0, so nothing looks wrong. The
  same happens if the last line is a case's `in C A 0.003`.
- Of 180,000 random loops of three to five lines that add up to exactly 0, 387 were called solved.
  This isn't the gap that the owner accepted, in which they *nearly* add up to 0 and the flows balance.

**2. With many near-zero lines, a flow can be hundreds of tolerances out, and an overload is missed
with no warning.** This network has 10,000 loads of 1 MW, each behind a coupler, and all fed by one line:

```
awk 'BEGIN { print "junction Dam 0\njunction Hub 0\nline Dam Hub 0.1 9999.7"
  for (i = 0; i < 10000; i++)
    print "junction a" i " 0\njunction b" i " -1\nline Hub a" i " 0.3\nline a" i " b" i " 1e-9" }' > net
grid-order --save order net
grid-order --order order --flows net
```

- *Right answer:* Dam Hub is the only way in, so it carries 10000.000 MW, which is over its rating,
  and the study exits with 1. Or else the block fails, as README.md says of rounding.
- *What it did:* it adopted the order, and then printed `Line Dam Hub: 9999.603 MW`, with no overload,
  and exited with 0.
- With couplers of 1e-8 and a rating of 10000, it reports an overload that isn't there, at 10000.050.
- With couplers of 1e-10 it fails, as it should. But README.md then advises raising `--tolerance`, and
  `--tolerance 0.01` gives 9993.643 MW and exit 0.
- It takes extreme numbers. This network is right with couplers of 1e-6, and 0.006 MW out with 1e-7.

**3. Minor: the program refuses its own saved order if the first name begins with a byte-order mark,**
as one pasted from a spreadsheet's export may. The network is from
`printf 'junction Dam 0\njunction \357\273\277Mill -5\nline Dam \357\273\277Mill 0.1\n'`.

- *Right answer:* `--order` reads what `--save` wrote for the same network, or the network is refused.
- *What it did:* `--save order` exited with 0. `--order order` then exited with 2, saying
  "order:1: there's no junction named Mill".

### For the owner to decide
- **Should a repeated option be refused?** `--cases storms --cases ties` studies only `ties`, and says
  nothing. It exited with 0 when a case in the first file stranded load.
- **Should a tie to a junction with no lines be solved?** If Farm has a load and no lines in the base,
  `in Mill Farm 0.1` gives "it joins the references Dam and Farm" and exit 3, though neither is marked.
  That's the first open question in NOTES.md. The failure is plain to see, but it leaves unanswered
  whether a spare tie would cure a load that's already stranded in the base.
- **Should an unmarked reference stay when a part moves onto its island?** That's the second open
  question. With islands A-B and C-D and four loads of 10 MW, `out A B` and `in B D 0.1` put 20 MW on
  C D. The same changes in a copy of the file put -10 MW on it, since B becomes the reference.
- **Should a cases file with no cases be refused?** An empty one, as a failed export leaves, gives the
  base alone and exit 0. An empty network is refused for that very reason.
- **Is a minute acceptable for one case with many new lines?** At 90,000 junctions, 100 long ties took
  2.5 s, and 1,000 took 70 s, as README.md warns.

### What I tried
- 6,000 random networks of up to 12 junctions, each compared and then studied with five cases, against
  a separate model in exact fractions. They had islands, parallel lines, negative reactances, names
  such as `case`, `new` and `a#b`, and mixed line endings. Every verdict, saved order, count and exit
  code matched. Four unsolvable blocks failed as unbalanced and not as a zero pivot, and one block with
  circulating flows of 489,000 MW was 0.003 MW out.
- The edges of ratings, tolerances, line numbers and reactances, control characters in names, and
  files that were cut short, doubled, swapped, or emptied during a run.
- Saving through links, onto the network and to a full disk, ending a run before it saves, and piping
  a saved order into a study.
- Chains, trees, ladders and hubs of 300,000 junctions, 1,000 junctions all joined to each other, and
  200,000 small cases. Each took under 3 s.
- Loops that nearly cancel still give wrong flows that balance, which the owner has accepted.

## 2027-01-07, second review, at b081af1

**I found no new bug.** The code hasn't changed, so the three above are still open.

### More on bug 2 above
It doesn't need couplers of 1e-9. On this lattice they're 1e-6, and no reactance is above 0.3:

```
awk 'BEGIN { print "junction Dam 0\nline Dam 0 0.01 48399.995"; s = 1
  for (i = 0; i < 48400; i++) { s = s * 16807 % 2147483647; print "junction", i, -1
    x = s % 5 ? (1 + s % 299) / 1000 : 1e-6
    if (i % 220 && (i < 220 || s % 4)) print "line", i, i - 1, x
    if (i >= 220 && (i % 220 == 0 || s % 4 == 0 || s % 3 == 0)) print "line", i, i - 220, x } }' > net
grid-order --save order net
grid-order --order order --flows net
```

- *Right answer:* Dam 0 is the only way in, so it carries 48400.000 MW, which is over its rating, and
  the study exits with 1. Or else the block fails.
- *What it did:* the comparison said that the flows differ, and kept and saved the old order, which is
  the less accurate one (48399.989 MW, against the new order's 48399.999). The study then showed
  48399.989 MW, with no overload and no warning, and exited with 0.

### For the owner to decide
- **Should a case look cured when its tie leads to a junction that has no supply?** Below, Farm is a
  load with no lines, so it's its own reference. `out Dam Mill` with `in Mill Farm 0.1` parts every
  load from Dam. Yet nothing is cut off, the new line carries 90 MW out of Farm, and the study exits
  with 0. The only sign is `Island Farm: 3 junctions, net -95.000 MW`. That follows the rule that the
  base's references stay, but it answers "would this tie cure it?" with a wrong yes.

  ```
  junction Dam 0
  junction Mill -60
  junction Farm -5
  junction Quay -30
  line Dam Mill 0.1
  line Mill Quay 0.1
  ```
- **Should there be a way to save an order without solving in the old one?** A radial network that's
  listed outward from its source is a bad case for the old order that README.md doesn't mention. The tree
  below took five and a half minutes on a busy machine, for 210 billion operations against the new
  order's 250,000. Listed from its leaves inward, it took under 0.1 s. Doubling such a tree takes about
  nine times as long, and an irregular one of 90,000 junctions took two minutes. The spec asks for both
  solves, so I don't count it as a bug.

  ```
  awk 'BEGIN { print "junction 1 0"
    for (i = 2; i <= 50000; i++) print "junction", i, -0.01 "\nline", int(i / 2), i, 0.1 }'
  ```
- **Is it acceptable that an ordinary series capacitor can leave a network with no order?** Take a
  line that's half compensated at its middle: Dam C1 0.05, C1 C2 -0.05 and C2 Mill 0.05, beside Dam
  Mill 0.2, with 100 MW of load at Mill. The comparison meets a zero pivot at C1, exits with 3 and
  saves nothing. A study in the hand-written order Mill, C2, C1 solves it. NOTES.md allows this.
- **Should `--tolerance 0` call a line overloaded when it's exactly at its rating?** On the network in
  examples.jsonl, in its saved order, `out Dam Works` gives `Line Shore Quay: 30.000 MW, over its
  rating of 30.000` and exit 1, from rounding alone. The default tolerance hides that.
- **Should `--save log NETWORK >> log` be refused?** It exits with 0, and loses the log's earlier
  contents as well as the report. NOTES.md mentions the report.

### What I tried
All of it was on the release build.
- 40,000 damaged network, order and cases files, with odd numbers, stray words, invisible characters
  and mixed line endings, against a separate model of the refusals. Each was accepted or refused as it
  should be, at a line that's at fault, and none caused a panic. Latin-1 and UTF-16 are refused.
- Rule 11, against the program as it was before `in` (f6816d4). On 1,500 networks in random orders,
  all 9,000 cases gave the same block, though each came after a case with a new line.
- Twenty lattices of 10,000 to 50,000 junctions with couplers or series capacitors, where the flow
  into the lattice is known. Those with couplers of 1e-5 or more were right to about 0.001 MW.
- A study of 4,000 cases that was interrupted, killed, or paused for 15 s, or whose solver was killed.
  It left whole blocks and no solver running, and its memory didn't grow from case to case.
- Running the solver out of memory by STET_FOREIGN_MB. That costs a study just the block, and a
  comparison leaves the saved file alone.
- Forty saves to one file at once, inputs from pipes, closed standard streams, saving to devices,
  hard links and odd paths, and starting the program through a link.
- Wheels, shared hubs, 200,000 islands and a star of 3,000,000 junctions. Each took about 3 s or less.
