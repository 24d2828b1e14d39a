import ./node { Ack, Letter }

// Node 9 is between 4, which is counterclockwise of it, and 2.
fn at_node_9(action: Action, counting: Counting = :everything) -> Text {
  line(Ring([4, 9, 2]), Event { tick: 12, position: 1, action }, counting)
}

const probe = Letter { direction: :counterclockwise, serial: 3, message: :probe(11, 3, 2) }

expect at_node_9(:sends(probe, :lost))
  == "message  t=12   node 9 sends ccw#3 probe(11, phase 3, 2 hops left) to node 4 [lost]"

expect at_node_9(:retries(probe, :carried))
  == "retry    t=12   node 9 resends ccw#3 probe(11, phase 3, 2 hops left) to node 4"

expect at_node_9(Action.holding(probe, 1)).ends_with(
  "gets ccw#3 probe(11, phase 3, 2 hops left) from node 2, and holds it, as ccw#1 hasn't come"
)

expect at_node_9(:ignores(probe))
  == "ignored  t=12   node 9 already has ccw#3 probe(11, phase 3, 2 hops left) from node 2"

expect at_node_9(:acknowledges(Ack { direction: :clockwise, serial: 3 }, :repeated))
  == "ack      t=12   node 9 sends the ack of ccw#3 to node 2 [repeated]"

expect at_node_9(:decides(:rejects(5, 2, 3, 7)))
  == "decision t=12   node 9 rejects the lower candidate 5 in phase 2, as 7 is next to it"

expect at_node_9(:crashes(:before_saving)) == "crash    t=12   node 9 crashes before saving"

const announcement = Letter { direction: :clockwise, serial: 5, message: :announcement(9) }

expect at_node_9(:sends(announcement, :lost))
  == "message  t=12   node 9 sends cw#5 announcement(9) to node 2 [lost]"

expect at_node_9(:sends(announcement, :lost), :textbook)
  == "announce t=12   node 9 sends cw#5 announcement(9) to node 2 [lost]"

expect at_node_9(:retries(announcement, :carried), :textbook)
  == "retry    t=12   node 9 resends cw#5 announcement(9) to node 2"
