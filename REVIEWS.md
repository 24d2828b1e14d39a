# Reviews

## 2027-01-08, of 8d903ed
**No bug found.**

### What was tried, on the built program
- 2,500 random plain runs against a model written for this review: 1 to 33 nodes, each algorithm, loss up
  to 80%, repeats up to 99%, crashes up to 70%, with and without `--textbook`. Every explanation, row total,
  node's mark in a drawing and column of the costs agreed. In each trace, every message and retry arrived as
  often as its line said, none was taken in twice, and no node acted while it was down.
- Surveys of sizes 1 to 20, 33, 64 and 100, both ways of counting. Every listed message total matched the
  model, every summary matched its list, and sampled rings matched plain runs. Shuffles looked even.
- The given cases, and README.md's sample output.
- About 45 odd command lines: repeated, negative, extreme and malformed numbers, bad bytes, `--`, and
  options that clash. Each ran rightly, or was refused with exit code 2.
- All three rates at 99%, rings of up to 20,000 nodes, and the largest survey. Size 1000 with 10,000 samples
  takes 7 minutes and 151 MB, and 51 large sizes in one survey take no more memory than one does.

### For the owner to decide
1. **Should a run that can't fit in memory be refused, or keep less?** README.md warns of this near 99% loss,
   and its figures are right. But a large falling ring gets there at far lower rates, even with `--brief`,
   and the program gives no warning. Every survey above size 8 includes a falling ring.

   | Arguments, with `--brief` | Memory |
   |-|-|
   | `$(seq 1000 -1 1) --crash 50` | 0.9 GB |
   | `$(seq 1000 -1 1) --loss 80` | 1.1 GB |
   | `$(seq 5000 -1 1)`, at the default rates | 3.6 GB |
   | `--survey 1000 --samples 0 --loss 99` | past 7 GB when it was stopped. Scaled from 128 nodes, about 300 GB |

2. **Should a survey warn that high loss is slow?** `--survey 8` takes 8 s with `--loss 90`. With `--loss 99`,
   size 7 takes 93 s, so size 8 should take over ten minutes, with no sign of progress.
3. **Is `mean retries` meant to depend so much on the seed?** Every ring uses the same seed (rule 7), so at
   small sizes luck doesn't average out. Over seeds 1 to 10, `--survey 8` gives Chang-Roberts 6.4 to 14.2,
   though each is a mean of 5,040 elections. A student could take it for the expected cost.
4. **Are 64 bits enough for a node's number?** NOTES.md says "any integers", but 9223372036854775808 is
   refused, with exit code 2. That would only matter for numbers such as UUIDs.

## 2027-01-08, second review, of cb44d87
**No bug found.** This one looked where the first didn't. The four questions above are still open.

### What was tried, on the built program
- 3,000 random traces, 26 million lines in all, replayed a line at a time through nodes written for this
  review: 1 to 40 nodes, each algorithm, each rate up to 99%, and extreme seeds. Every message and decision
  followed from what its node had received, with the right serial, phase and hops left. Every message's
  delay, every retry's time and every downtime was within NOTES.md's ticks.
- The arrows and alignment of those runs' 44,000 drawn rows, with negative numbers and numbers of 19 digits.
  Each arrow matched the trace. The replay caught all four mistakes that were planted in the output to test it.
- The dice. Measured loss and repeats were within 0.1 of the percent asked for, and the three kinds of crash
  were about even. Eleven seeds, including 0, -1 and both extremes, shared none of 11,000 shuffles. Other sizes,
  rates and `--samples` left a size's shuffles alone.
- Chang-Roberts's `--textbook` mean against n(1 + 1/2 + … + 1/n), with 10,000 samples. Sizes 9, 50 and 200
  gave 25.5, 225.0 and 1175.3, against 25.5, 225.0 and 1175.6.
- Time. A shuffled ring of 100,000 takes 24 s and 1.4 GB with `--brief`. A falling ring of 1,000 takes 2 s
  with `--trace`, and one of 128 under a second with `--crash 99`.
- A full disk and a closed output, which each give a message and exit code 101. About 30 more command lines,
  with joined values, shortened options and options given twice, each ran rightly or were refused with 2.

### For the owner to decide
5. **Should the trace say when a message has to wait its turn?** A node holds a message that has overtaken an
   earlier one, but its line is a plain `gets`, and neither README.md nor NOTES.md mentions the wait. In
   `3 7 1 8 2 -a chang-roberts --trace`, node 8 gets its own nomination at t=17 and only acks it. It wins at
   t=19, on getting `nomination(7)`. That's right, but a student could think that the wrong message elected it.
6. **Should numbers of 1,000 or more be written one way?** `$(seq 1000) -a peterson` prints
   `known to 1000 of 1,000 nodes`. Its total is `4,000 messages`, but `4000` in the costs. The values are right.
7. **Should large rings be drawn by default?** Rows pass 80 columns at 13 nodes, and wrap on such a terminal.
   Without `--brief`, `$(seq 1000)` prints 21 MB, and a shuffled ring of 3,000 prints 269 MB.
