// Prints a plain run: its elections, and a table that compares their costs.
import ./cluster { Election }
import ./conditions { Conditions }
import ./drawing { Drawing }
import ./explanation
import ./layout { print_heading, print_table }
import ./narration
import ./phases
import ./proofs/lines { messages_in }
import ./ring { Ring }
import ./totals { Counting }

pub fn print_setup(ring: Ring, conditions: Conditions) {
  Console.print("Ring, clockwise: {layout.spaced(ring.numbers)}")
  layout.print_conditions(conditions)
}

pub fn print_legend() { Console.print("\n{drawing.legend}") }

pub fn print_phases(election: Election, counting: Counting) {
  // Each phase's heading is given that phase's own campaigns to add up.
  claim before explanation.phase_heading(_, phase, campaigns) {
    campaigns.sum(campaign => campaign.messages) == messages_in(election.trace.events(), phase)
  }

  print_heading(election.algorithm.title)
  Console.print(explanation.idea(election.algorithm))
  picture = Drawing(election.ring)
  for index, campaigns in phases.campaigns_by_phase(election) {
    Console.print("\n{explanation.phase_heading(election.algorithm, index + 1, campaigns)}")
    Console.print("  {picture.header()}")
    for campaign in campaigns { Console.print("  {picture.row(campaign)}") }
    Console.print("")
    for campaign in campaigns {
      Console.print("  {explanation.verdict(election.ring, campaign)}")
    }
  }

  print_result(election, counting)
}

fn print_result(election: Election, counting: Counting) {
  totals = election.trace.totals(counting)
  informed = election.leaders.count(leader => leader == election.leader())
  nodes = election.ring.size().with_noun("node", "nodes")
  retries = totals.retries.with_noun("retry", "retries")
  remark = if counting == :textbook { ", not counted" } else { "" }
  Console.print("\nAnnouncement: {totals.announcements.with_noun("message", "messages")}{remark}")
  Console.print("Leader: node {election.leader()}, known to {informed.with_commas()} of {nodes}")
  Console.print("Total: {totals.messages.with_noun("message", "messages")}, plus {retries}")
}

pub fn print_trace(election: Election, counting: Counting) {
  // No event is left out.
  proved require election.trace.kept == election.trace.events()

  print_heading("{election.algorithm.title}: trace")
  for event in election.trace.kept {
    Console.print(narration.line(election.ring, event, counting))
  }
}

const cost_headings: List<Text> = [
  "", "leader", "messages", "retries", "acks", "lost", "repeated", "ignored", "crashes",
]

pub fn cost_row(election: Election, counting: Counting) -> List<Text> {
  totals = election.trace.totals(counting)
  figures = [
    election.leader(),
    totals.messages,
    totals.retries,
    totals.acks,
    totals.lost,
    totals.repeated,
    totals.ignored,
    totals.crashes,
  ]

  [election.algorithm.title] + figures.map(figure => "{figure}")
}

pub fn print_costs(rows: [List<Text>]) { print_table("Costs", cost_headings, rows) }
