# Elections Around a Ring

`elect` shows a class why leader election has more than one answer. It runs the Chang-Roberts,
Hirschberg-Sinclair and Peterson elections on a ring of numbered nodes, draws how far each candidate gets,
explains each elimination and counts the messages. Build it, and give it the nodes' numbers in clockwise order:

    stet build -o tmp/elect
    tmp/elect 3 7 1 8 2 -a chang-roberts

It prints this report:

    Ring, clockwise: 3 7 1 8 2
    Faults: loss 10%, repeat 10%, crash 2%, seed 1

    In the drawings, clockwise is to the right, and the two ends of a row are joined.
      o  the candidate starts here    +  it reaches this node    .  it doesn't
      x  it's eliminated here         @  this node carries it into the next phase

    == Chang-Roberts ==
    Each number goes clockwise until it meets a higher node.

    Phase 1: 5 candidates, 10 messages
           3   7   1   8   2
      3    o-->x   .   .   .    1 message
      7    .   o-->+-->x   .    2 messages
      1    .   .   o-->x   .    1 message
      8  ->+-->+-->+-->o-->+--  5 messages
      2  ->x   .   .   .   o--  1 message

      3 is out: it's lower than node 7 (1 hop clockwise).
      7 is out: it's lower than node 8 (2 hops clockwise).
      1 is out: it's lower than node 8 (1 hop clockwise).
      8 wins: it goes all the way around.
      2 is out: it's lower than node 3 (1 hop clockwise).

    Announcement: 5 messages
    Leader: node 8, known to 5 of 5 nodes
    Total: 15 messages, plus 7 retries

    == Costs ==
                   leader  messages  retries  acks  lost  repeated  ignored  crashes
    Chang-Roberts       8        15        7    21     4         5        7        2

The network is simulated. Its links lose and repeat packets, and its nodes crash and resume from what they
saved. Those faults cost retries, which are counted apart from the algorithm's own messages.

## Running an election
Without `-a`, all three algorithms run on the same ring, and the last table compares them. The numbers must
be different integers, from -9223372036854775808 to 9223372036854775807. `--help` lists every option.

    tmp/elect 3 7 1 8 2                      # all three algorithms
    tmp/elect $(seq 64 -1 1) --brief         # just the costs, in Chang-Roberts's worst case
    tmp/elect 3 7 1 8 2 --loss 40 --repeat 30 --crash 20 --seed 7    # same messages, more retries
    tmp/elect 3 7 1 8 2 -a peterson --trace | grep -c '^message '    # 30, as reported

**Use `--brief` for a large ring.** It leaves out the drawings and explanations. Without it,
`tmp/elect $(seq 1000)` prints 21 MB.

`--trace` adds a line for each packet, decision and crash. Each count in the costs is a count of those lines.

| Column | What it counts | Its lines |
|-|-|-|
| messages | Protocol messages, once for each hop, including the announcement unless you give `--textbook` | start with `message` |
| retries | Messages that were sent again, after a timeout or a restart | start with `retry` |
| acks | Acknowledgments | start with `ack` |
| lost, repeated | Packets of any of those kinds that the network lost or repeated | end with `[lost]`, `[repeated]` |
| ignored | Messages that came to a node that already had them | start with `ignored` |
| crashes | Crashes of any node | start with `crash` |

## Surveying many rings
One ring says little about an algorithm. With `--survey`, the numbers are ring sizes, from 1 to 1000.

    tmp/elect --survey 8 64 --brief

    Survey of messages, sizes: 8 64
    Faults: loss 10%, repeat 10%, crash 2%, seed 1

    == Size 8: every ring, 5040 in all ==
                         fewest  mean  most   cheapest on  mean retries
    Chang-Roberts            23  29.7    44  5003 of 5040           7.3
    Hirschberg-Sinclair      72  88.1    97     0 of 5040          35.1
    Peterson                 32  48.1    64    42 of 5040          16.9

    == Size 64: 3 fixed rings, 100 shuffled ==
                         fewest    mean  most  cheapest on  mean retries
    Chang-Roberts           191   366.3  2144   100 of 100         114.1
    Hirschberg-Sinclair     632  1272.2  1390     0 of 100         444.1
    Peterson                256   629.8   896     0 of 100         200.2

Size n uses the numbers 1 to n, with n first. Up to size 8, a survey tries every such ring once. Above 8, it
tries a rising, a falling and an interleaved ring, and then `--samples` shuffled ones (100 by default).
So **above size 8, a better or worse ring may exist** than any that it found.

| Column | What it shows |
|-|-|
| fewest, most | The lowest and highest message totals, of all the rings tried |
| mean, mean retries | The mean totals of messages and of retries |
| cheapest on | The rings on which no other chosen algorithm takes fewer messages. A tie counts for each |

The means and `cheapest on` leave out the three fixed rings, which would skew them.

**On small rings, `mean retries` is largely one seed's luck,** because every ring runs from that same seed.
At size 8, seeds 1 to 20 give Chang-Roberts from 6.1 to 16.6. Try several values of `--seed` before you
rely on it.

Without `--brief`, lines such as `Chang-Roberts most: 8 7 6 5 4 3 2 1` name the first ring that gives
each extreme. Run that ring to see why. `--list` adds every ring tried, with each algorithm's messages
and retries, as in `ring 3 1 2: 8+0 26+0 12+0`. `-a`, the rates and `--seed` work as in a plain run.

## Counting as a textbook does
Every election ends with a lap that announces the leader, which takes one message for each node. We count
that lap, and textbooks usually don't. `--textbook` leaves it out of the message totals, in a plain run or
a survey. For Chang-Roberts on eight nodes, that gives the book's 15 messages at best, 21.7 on average and
36 at worst, in place of 23, 29.7 and 44.

    tmp/elect --survey 8 --brief --textbook -a chang-roberts

    Survey of messages, sizes: 8
    Faults: loss 10%, repeat 10%, crash 2%, seed 1
    Counting: the announcement is left out

    == Size 8: every ring, 5040 in all ==
                   fewest  mean  most   cheapest on  mean retries
    Chang-Roberts      15  21.7    36  5040 of 5040           7.3

A plain run has the `Counting:` line too. It still sends the announcement, and shows it as in
`Announcement: 8 messages, not counted`. Retries, acks and the other columns measure the network, so they
still cover the whole run. In `--trace`, the announcement's first tries start with `announce`, so the
`message` lines still add up to the total.

## When a message has to wait
Packets can overtake each other, even with no faults, but a node acts on each link's messages in the order
that they were sent. In a trace, `cw#2` is the third that its sender sent clockwise. If it comes before `cw#0`
or `cw#1`, the node saves it, acks it and holds it, and the line names the lowest message that's missing.
When the last of the earlier ones comes, its `received` line is followed at once by the `released` lines,
lowest first, and then by the node's decisions. So in `tmp/elect 3 7 1 8 2 -a chang-roberts --trace`, it's
node 8's own nomination that elects it:

    received t=17   node 8 gets cw#2 nomination(8) from node 1, and holds it, as cw#1 hasn't come
    ...
    received t=19   node 8 gets cw#1 nomination(7) from node 1
    released t=19   node 8 takes up cw#2 nomination(8) from node 1
    decision t=19   node 8 stops the lower candidate 7 going clockwise in phase 1
    decision t=19   node 8 sees 8 come all the way around, and announces that 8 is the leader

A held message outlasts a crash, and a repeat of it is `ignored`. Waiting adds to no column of the costs.

## Time and memory
**Heavy loss is slow,** and the program gives no warning. `--survey 8` takes about ten times as long with
`--loss 90`. At the default rates, a survey of size 1000 takes a few seconds.

Without `--trace`, heavy faults cost time and not memory. Chang-Roberts's worst case on 1,000 nodes takes
under 40 MB, at the default rates or with `--loss 90`, and a survey needs little more than its costliest
election. **With `--trace`, a run near 99% loss can take gigabytes,** since it keeps every line until its
election ends.

## What's proved
These hold for every ring, algorithm, seed and rate of faults, in any election that ends. They're about the
election and the figures worked out from it. Reading the command line and most of the printing are only tested.

- **There is one leader.** Every node that knows a leader knows the same one, the node with the highest
  number. That number is never eliminated.
- **A repeat does nothing.** A message that a node already has changes nothing in it, even after a crash. No
  candidate starts a phase twice, or is eliminated in more than one.
- **The totals match the trace.** Each message that a node saves has one line for its first try. Each total
  of messages or retries equals the number of its lines, including the total of each phase and each drawn row.
- **A crash loses nothing that was saved.** A node saves before it sends, and restarts with what it saved. When
  a run ends, every saved message has been heard and acknowledged.
- **A held message is released once, in its turn.** A message is held just when an earlier one on its link
  hasn't come, and is released after they all have.
- **Only a higher number eliminates a candidate.** Each elimination has an explanation, which blames only
  higher numbers: the nodes that stopped the candidate, or the candidates that were beside it.
- **A survey's figures come from its elections,** as the table above describes them.
- **`--textbook` lowers an election's total by one message for each node,** and changes none of its other counts.

The program also checks that every node has learned the leader before it reports an election, and would
panic if one hadn't. A few of its own assumptions, such as that no ring in a survey has a number twice, are
checked in the same way.

## What's only tested
- Every election ends, at rates of faults up to 99%.
- Faults change no decision and no message total, and so change only the retries in a survey.
- Every candidate but the leader does get eliminated, and no explanation leaves out a rival. Each candidate's
  phases, reach and cost are compared with a separate model of the algorithms.
- The simulated network does what the trace says, and a node does nothing while it's down.
- The command runs the election that it's asked for, and prints the right drawings, sentences and tables, with
  their lines in the right order.
- `--trace` and `--textbook` change nothing in a report beyond what's described above.
- Without `--trace`, memory doesn't grow with the retries, acks, repeats or crashes.
- A survey tries the right rings, and prints what plain runs of them report.
- Up to size 8, no ring costs less than `fewest` or more than `most`, whatever its numbers.

## Working on it
`stet prove` checks the proofs, and `stet test --scripts` runs the tests. SPEC.md is the owner's brief, and
NOTES.md has the rules that must always hold, with the finer points that this page leaves out.

| In src/ | What it has |
|-|-|
| main, command_line, conditions | The command, its options and refusals, and the settings that a report's elections share |
| chang_roberts, hirschberg_sinclair, peterson | Each algorithm's rules for one node |
| protocol, voter | Their messages, and the announcement that they share |
| link, node | Serial numbers, acks, held messages and all that a node saves |
| ring, cluster, agenda, faults | The simulation |
| election | A completed election, and its claims. Start here to see what's proved |
| event, totals, trace | What can happen in an election, how it's counted, and the record of it |
| phases | How each candidate fared in each phase |
| report, drawing, explanation, narration | A plain run's output |
| selection, survey, survey_report | A survey's rings, its figures and its output |
| layout | What both reports print alike |
| proofs/ | The lemmas and shared terms of the proofs. Nothing there runs. Start with seat.stet |
| command_tests/ | Tests of the whole command, with a file for each subject. Their shared helpers are in tool.tests |
| model.tests, inputs.tests | The tests' model of the algorithms, and the rings and rates that they try |

Claims sit with the code that they're about, beside the spec functions that describe that code's own state.
A module's tests are at its end, or in the .tests file of the same name. test/ has sample reports, and
scripts that run the built program on large inputs.
