# Notes

## Open questions about the spec
- **Whom does Peterson's algorithm elect?** Its numbers move from node to node, and textbooks differ
  on whether the last node to carry one leads, or the node that it names. Here a candidate is a
  number and the node that it names leads, so all three algorithms elect the highest node.
- **Is telling everyone the result part of the cost?** Here it is: the announcement takes one
  message for each node. It's in the message total, and is also shown by itself.
- **Do nodes save to real files?** Here their disks are simulated, as their links are. A crash is a
  node's and not the command's, and every crashed node comes back with its disk intact.

## Rules that must always hold
1. Every completed election has exactly one leader, and all the nodes know who it is.
2. A repeated packet never eliminates a candidate or advances a phase twice.
3. Each reported message total equals the messages shown in its trace.
4. A node that crashes carries on from what it saved, and never tells a neighbor anything that it
   could still forget.
5. Lost packets, repeats and crashes cost retries and time. They never change the leader, the
   eliminations or the number of protocol messages.
6. Every candidate but the leader is eliminated once, by a higher number, and the report says which.
