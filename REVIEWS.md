# Reviews

## 2027-01-07, at 054d526

### Bugs, worst first

**1. A network with no solution can be reported as solved, with flows that don't balance.**

```
junction A 0
junction B -10
junction C -20
line A B 0.28
line B C -0.283
line C A 0.003
```

- *Right answer:* exit 3 and nothing saved, or in a study, a block that fails. The loop's reactances
  add up to exactly 0, so no flows solve it. With -0.284 and 0.004, the program does say "it meets a
  zero pivot at junction C". Rules 6 and 8 in NOTES.md rule out showing flows that don't balance.
- *What it did:* `--flows --save order` printed "The new order is adopted", saved it and exited with
  0. The flows were -69556406582540352, -69556406582540360 and -69556406582540384 MW. They leave 8 MW
  at B, whose load is 10, and 24 at C, whose load is 20.
- A study without `--flows` prints an ordinary block and exits with 0, so nothing looks wrong. The
  same happens if the last line is a case's `in C A 0.003`.
- Of 180,000 random loops of three to five lines that add up to exactly 0, 387 were called solved.
  This isn't the gap that the owner accepted, in which they *nearly* add up to 0 and the flows balance.

**2. With many near-zero lines, a flow can be hundreds of tolerances out, and an overload is missed
with no warning.** This network has 10,000 loads of 1 MW, each behind a coupler, and all fed by one line:

```
awk 'BEGIN { print "junction Dam 0\njunction Hub 0\nline Dam Hub 0.1 9999.7"
  for (i = 0; i < 10000; i++)
    print "junction a" i " 0\njunction b" i " -1\nline Hub a" i " 0.3\nline a" i " b" i " 1e-9" }' > net
grid-order --save order net
grid-order --order order --flows net
```

- *Right answer:* Dam Hub is the only way in, so it carries 10000.000 MW, which is over its rating,
  and the study exits with 1. Or else the block fails, as README.md says of rounding.
- *What it did:* it adopted the order, and then printed `Line Dam Hub: 9999.603 MW`, with no overload,
  and exited with 0.
- With couplers of 1e-8 and a rating of 10000, it reports an overload that isn't there, at 10000.050.
- With couplers of 1e-10 it fails, as it should. But README.md then advises raising `--tolerance`, and
  `--tolerance 0.01` gives 9993.643 MW and exit 0.
- It takes extreme numbers. This network is right with couplers of 1e-6, and 0.006 MW out with 1e-7.

**3. Minor: the program refuses its own saved order if the first name begins with a byte-order mark,**
as one pasted from a spreadsheet's export may. The network is from
`printf 'junction Dam 0\njunction \357\273\277Mill -5\nline Dam \357\273\277Mill 0.1\n'`.

- *Right answer:* `--order` reads what `--save` wrote for the same network, or the network is refused.
- *What it did:* `--save order` exited with 0. `--order order` then exited with 2, saying
  "order:1: there's no junction named Mill".

### For the owner to decide
- **Should a repeated option be refused?** `--cases storms --cases ties` studies only `ties`, and says
  nothing. It exited with 0 when a case in the first file stranded load.
- **Should a tie to a junction with no lines be solved?** If Farm has a load and no lines in the base,
  `in Mill Farm 0.1` gives "it joins the references Dam and Farm" and exit 3, though neither is marked.
  That's the first open question in NOTES.md. The failure is plain to see, but it leaves unanswered
  whether a spare tie would cure a load that's already stranded in the base.
- **Should an unmarked reference stay when a part moves onto its island?** That's the second open
  question. With islands A-B and C-D and four loads of 10 MW, `out A B` and `in B D 0.1` put 20 MW on
  C D. The same changes in a copy of the file put -10 MW on it, since B becomes the reference.
- **Should a cases file with no cases be refused?** An empty one, as a failed export leaves, gives the
  base alone and exit 0. An empty network is refused for that very reason.
- **Is a minute acceptable for one case with many new lines?** At 90,000 junctions, 100 long ties took
  2.5 s, and 1,000 took 70 s, as README.md warns.

### What I tried
- 6,000 random networks of up to 12 junctions, each compared and then studied with five cases, against
  a separate model in exact fractions. They had islands, parallel lines, negative reactances, names
  such as `case`, `new` and `a#b`, and mixed line endings. Every verdict, saved order, count and exit
  code matched. Four unsolvable blocks failed as unbalanced and not as a zero pivot, and one block with
  circulating flows of 489,000 MW was 0.003 MW out.
- The edges of ratings, tolerances, line numbers and reactances, control characters in names, and
  files that were cut short, doubled, swapped, or emptied during a run.
- Saving through links, onto the network and to a full disk, ending a run before it saves, and piping
  a saved order into a study.
- Chains, trees, ladders and hubs of 300,000 junctions, 1,000 junctions all joined to each other, and
  200,000 small cases. Each took under 3 s.
- Loops that nearly cancel still give wrong flows that balance, which the owner has accepted.
