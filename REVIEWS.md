# Reviews

## 2027-01-08, of 8d903ed
**No bug found.**

### What was tried, on the built program
- 2,500 random plain runs against a model written for this review: 1 to 33 nodes, each algorithm, loss up
  to 80%, repeats up to 99%, crashes up to 70%, with and without `--textbook`. Every explanation, row total,
  node's mark in a drawing and column of the costs agreed. In each trace, every message and retry arrived as
  often as its line said, none was taken in twice, and no node acted while it was down.
- Surveys of sizes 1 to 20, 33, 64 and 100, both ways of counting. Every listed message total matched the
  model, every summary matched its list, and sampled rings matched plain runs. Shuffles looked even.
- The given cases, and README.md's sample output.
- About 45 odd command lines: repeated, negative, extreme and malformed numbers, bad bytes, `--`, and
  options that clash. Each ran rightly, or was refused with exit code 2.
- All three rates at 99%, rings of up to 20,000 nodes, and the largest survey. Size 1000 with 10,000 samples
  takes 7 minutes and 151 MB, and 51 large sizes in one survey take no more memory than one does.

### For the owner to decide
1. **Should a run that can't fit in memory be refused, or keep less?** README.md warns of this near 99% loss,
   and its figures are right. But a large falling ring gets there at far lower rates, even with `--brief`,
   and the program gives no warning. Every survey above size 8 includes a falling ring.

   | Arguments, with `--brief` | Memory |
   |-|-|
   | `$(seq 1000 -1 1) --crash 50` | 0.9 GB |
   | `$(seq 1000 -1 1) --loss 80` | 1.1 GB |
   | `$(seq 5000 -1 1)`, at the default rates | 3.6 GB |
   | `--survey 1000 --samples 0 --loss 99` | past 7 GB when it was stopped. Scaled from 128 nodes, about 300 GB |

2. **Should a survey warn that high loss is slow?** `--survey 8` takes 8 s with `--loss 90`. With `--loss 99`,
   size 7 takes 93 s, so size 8 should take over ten minutes, with no sign of progress.
3. **Is `mean retries` meant to depend so much on the seed?** Every ring uses the same seed (rule 7), so at
   small sizes luck doesn't average out. Over seeds 1 to 10, `--survey 8` gives Chang-Roberts 6.4 to 14.2,
   though each is a mean of 5,040 elections. A student could take it for the expected cost.
4. **Are 64 bits enough for a node's number?** NOTES.md says "any integers", but 9223372036854775808 is
   refused, with exit code 2. That would only matter for numbers such as UUIDs.
