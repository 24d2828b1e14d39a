# Elections Around a Ring

`elect` runs the Chang-Roberts, Hirschberg-Sinclair and Peterson elections on one ring of numbered
nodes. The simulated links lose and repeat packets, and the nodes crash and resume from what they
saved. It draws each candidate's reach in each phase, explains each elimination, and counts protocol
messages apart from retries. A survey compares their costs over many rings.

## Running it

    stet build -o tmp/elect
    tmp/elect 3 7 1 8 2                      # the nodes' numbers, clockwise
    tmp/elect $(seq 64 -1 1) --brief         # just the costs, in Chang-Roberts's worst case
    tmp/elect 3 7 1 8 2 --loss 40 --repeat 30 --crash 20 --seed 7    # same messages, more retries
    tmp/elect 3 7 1 8 2 -a peterson --trace | grep -c '^message '    # 30, as reported

The numbers are integers from -9223372036854775808 to 9223372036854775807, all different.

`--help` lists the options. Here's one phase of Hirschberg-Sinclair, from the first run. A candidate
starts at `o`, reaches each `+`, and is eliminated at `x`. The two ends of a row are joined.

    Phase 2: 2 candidates, 14 messages, probes of up to 2 hops
           3   7   1   8   2
      7  --+<--o-->+-->x   +<-  6 messages
      8  ->+   +<--+<--o-->+--  8 messages

      7 is out: it's lower than node 8 (2 hops clockwise).
      8 goes on: both replies come back.

The report ends with a table of costs. Each count in it is of lines in `--trace`.

| Column | What it counts | Its lines |
|-|-|-|
| messages | Protocol messages, once for each hop, including the announcement unless you give `--textbook` | start with `message` |
| retries | Messages that were sent again, after a timeout or a restart | start with `retry` |
| acks | Acknowledgments | start with `ack` |
| lost, repeated | Packets of any of those kinds that the network lost or repeated | end with `[lost]`, `[repeated]` |
| ignored | Messages that came to a node that already had them | start with `ignored` |
| crashes | Crashes of any node | start with `crash` |

### When a message has to wait
Packets can overtake each other, even with no faults, but a node acts on each link's messages in the order
that they were sent. `cw#2` is the third that its sender sent clockwise. If it comes before `cw#0` or `cw#1`,
the node saves it, acks it and holds it, and the line names the lowest message that's missing. Once all the
earlier ones have come, it gets a `released` line. Those go lowest first, and the node's decisions follow.
So in `3 7 1 8 2 -a chang-roberts --trace`, it's node 8's own nomination that elects it:

    received t=17   node 8 gets cw#2 nomination(8) from node 1, and holds it, as cw#1 hasn't come
    ...
    received t=19   node 8 gets cw#1 nomination(7) from node 1
    released t=19   node 8 takes up cw#2 nomination(8) from node 1
    decision t=19   node 8 stops the lower candidate 7 going clockwise in phase 1
    decision t=19   node 8 sees 8 come all the way around, and announces that 8 is the leader

A held message outlasts a crash, and a repeat of it is `ignored`. Waiting adds to no column of the costs.

### Memory
Without `--trace`, heavy faults cost time and not memory. Chang-Roberts's worst case on 1,000 nodes takes
under 40 MB, at the default rates or with `--loss 90`. **With `--trace`, a run near 99% loss can take
gigabytes,** since it holds every line until its election ends.

## Surveying many rings
One ring says little about an algorithm. With `--survey`, the numbers are ring sizes, from 1 to 1000.

    tmp/elect --survey 8 64 --brief

    == Size 8: every ring, 5040 in all ==
                         fewest  mean  most   cheapest on  mean retries
    Chang-Roberts            23  29.7    44  5003 of 5040           7.3
    Hirschberg-Sinclair      72  88.1    97     0 of 5040          35.1
    Peterson                 32  48.1    64    42 of 5040          16.9

    == Size 64: 3 fixed rings, 100 shuffled ==
                         fewest    mean  most  cheapest on  mean retries
    Chang-Roberts           191   366.3  2144   100 of 100         114.1
    Hirschberg-Sinclair     632  1272.2  1390     0 of 100         444.1
    Peterson                256   629.8   896     0 of 100         200.2

Size n uses the numbers 1 to n, with n first. Up to size 8, a survey tries every such ring. Above 8, it
tries a rising, a falling and an interleaved ring, and then `--samples` shuffled ones (100 by default).
So **above size 8, a better or worse ring may exist** than any that it found.

| Column | What it shows |
|-|-|
| fewest, most | The lowest and highest message totals, of all the rings tried |
| mean, mean retries | The mean totals of messages and of retries |
| cheapest on | The rings on which no other chosen algorithm takes fewer messages. A tie counts for each |

The means and `cheapest on` leave out the three fixed rings, which would skew them.

Without `--brief`, lines such as `Chang-Roberts most: 8 7 6 5 4 3 2 1` name the first ring that gives
each extreme. Run that ring to see why. `--list` adds every ring tried, with each algorithm's messages
and retries, as in `ring 3 1 2: 8+0 26+0 12+0`. `-a`, the rates and `--seed` work as in a plain run.

A survey needs little more memory than its costliest election, which above size 8 is usually
Chang-Roberts on the falling ring. At size 1000 and the default rates, 100 samples take several seconds.

## Counting as a textbook does
Every election ends with a lap that announces the leader, which takes one message for each node. We count
that lap, and textbooks usually don't. `--textbook` leaves it out of the message totals, in a plain run or
a survey. For Chang-Roberts on eight nodes, that gives the book's 15 messages at best, 21.7 on average and
36 at worst, in place of 23, 29.7 and 44.

    tmp/elect --survey 8 --brief --textbook

    Survey of messages, sizes: 8
    Faults: loss 10%, repeat 10%, crash 2%, seed 1
    Counting: the announcement is left out

    == Size 8: every ring, 5040 in all ==
                         fewest  mean  most   cheapest on  mean retries
    Chang-Roberts            15  21.7    36  5003 of 5040           7.3
    Hirschberg-Sinclair      64  80.1    89     0 of 5040          35.1
    Peterson                 24  40.1    56    42 of 5040          16.9

The announcement is still sent, and a plain run shows it as in `Announcement: 8 messages, not counted`.
Retries, acks and the other columns measure the network, so they still cover the whole run. In `--trace`,
the announcement's messages start with `announce`, so the `message` lines still add up to the total.

## What's proved
These hold for every ring, algorithm, seed and rate of faults. The rules are numbered as in NOTES.md.
They share two gaps, which are only tested:
- **That an election ends.** The proofs are about those that do.
- **Reading the command line, and printing the report.** The proofs cover the election and the figures
  worked out from it. They reach the text only for the totals, rivals and leaders in a phase's heading, a
  drawn row, an elimination's explanation or a trace line, and for which lines start with `message` or
  `retry`. They don't cover the `Announcement:`, `Leader:` and `Total:` lines, any table, or a drawing's marks.

The rules:
- **One leader (1).** Any node that knows a leader knows the same one, which is the node with the
  highest number. That number is never eliminated, and no trace line declares another the leader.
  That every node has learned the leader is checked on every run.
- **Repeats do nothing (2).** A message that a node has already received changes nothing in it, and
  leads to no decision and no new message. A node never forgets having received one, even in a crash.
  An ack never affects the election. Every node starts phase 1, no candidate starts a phase twice, and
  no elimination is repeated, though both of a Hirschberg-Sinclair candidate's probes may be stopped.
- **Totals match the trace (3).** Each message that a node saves has exactly one line for its first
  try, even if a crash holds it up, and no other message has one. The totals of messages and of retries
  equal the trace's `message` and `retry` lines. A phase's total counts just that phase's messages, a drawn
  row's counts just that candidate's in that phase, and the announcement's counts the rest. That holds
  without `--trace` too, of the lines that the run counts and doesn't keep.
- **Nodes save before they send, and lose nothing (4).** A message leaves only if the node has saved
  it, and an ack only if the node has saved that the message came. A node restarts with what it saved,
  and the trace shows it resending every message that has no ack yet. When a run ends, every node is
  up, and every message that a node saved has been heard by its neighbor and acknowledged.
- **A held message is released once, in its turn (11).** The trace shows a message as held just when an
  earlier one on its link has no `received` line yet, and records the lowest of those. Each held message
  is released exactly once, after all of them have come, and no other message is released.
- **Only a higher number eliminates (6).** Chang-Roberts and Hirschberg-Sinclair stop a candidate only at
  the first higher node that it meets. Peterson rejects one only if one of the two candidates beside it in
  that phase is higher. A candidate is eliminated in one phase at most, and starts no later one.
- **Explanations name the right rivals (6).** Each elimination in the trace has an explanation in that
  phase. It blames at least one number, and only higher ones: the nodes that stopped the candidate, or
  candidates that were beside it. What's said of a candidate that isn't eliminated is only tested.
- **A survey's figures come from its elections (7).** Each ring's costs are the totals of messages and of
  retries in its election. `fewest` and `most` are the lowest and highest message totals, and each names
  the first ring that gives it. The means and `cheapest on` are as described above, with means rounded to
  one decimal and exact halves rounded up. A list of sizes is accepted exactly when it has at least one,
  and they're all different and from 1 to 1000. Choosing the rings is only tested.
- **`--textbook` leaves out one message for each node (part of 9).** Count one election both
  ways, and the textbook's message total is lower by exactly the size of the ring. Its retries and other
  counts are the same. That the option changes no leader and no elimination is only tested.

## What's checked on every run
If one of these checks failed, the program would panic.
- Every node has learned the leader before an election is reported.
- Each algorithm gets only its own kinds of message, and Peterson's come in order.
- No ring in a survey has a number twice.
- Where phases are drawn, a candidate starts a phase before it travels or is eliminated in it, and
  every row has an outcome. Surveys and `--brief` draw none.

## What's only tested
- That the election is the one that the command line asks for, and that the report prints each of its
  lines, with the leader and the overall totals in the right places.
- That `--trace` changes nothing else in a report (3), and that without it, memory doesn't grow with
  the retries, acks, repeats or crashes (10).
- That `--textbook` reaches every printed total, and changes nothing in a report beyond what "Counting as
  a textbook does" describes and its `Counting:` line (9).
- That an election ends, at rates of faults up to 99%.
- That faults change no decision and no message total (5).
- That every candidate but the leader does get eliminated (6), and that the other rows rightly say
  "goes on" or "wins".
- That the phases, and each candidate's reach and cost, are the algorithm's, and that an explanation
  leaves out no rival. They're compared with a model (src/model.tests) on every ring of up to five
  nodes, and on generated ones. So are the printed drawings, totals and verdicts, on generated rings.
- That the network does what the trace says: each `message` or `retry` arrives once, twice or never,
  as its line says, and nothing is resent without a line.
- That `released` lines come straight after the line that ends the wait, and before the step's decisions.
- That a node does nothing while it's down.
- The other words of the explanations and the trace, and the table's other columns.
- That a survey tries the right rings: each one once and in order, for every size up to 8, and above
  that the fixed ones and even shuffles.
- That a survey prints what plain runs of its rings report (7), and that the rates change only its retries
  and the line that states them (5).
- That up to size 8, no ring costs less than `fewest` or more than `most`, whatever its numbers (8). This
  rests on a cost depending only on how the numbers compare, and not on which comes first. That's tried on
  every order of up to six numbers, and on generated rings of up to eight.

## Where things are
| In src/ | What it has |
|-|-|
| chang_roberts, hirschberg_sinclair, peterson | Each algorithm's rules for one node |
| protocol, voter | Their messages, and the announcement that they share |
| link, node | Serial numbers, acks, and all that a node saves |
| ring, cluster, agenda, faults | The simulation |
| trace, phases | The record of an election, and what's worked out from it |
| main, report, drawing, explanation, narration | The command and its output |
| selection, survey, survey_report | A survey's rings, its figures and its output |
| election | A completed election, and its claims. Start here to see what's proved |
| seat, lineup | Why each decision is the right one for the ring. Start with seat.stet |
| waits | What the trace has to say of held messages, and why it does |
| history, proofs/ | What only the proofs remember, and their invariants and lemmas |
