// The trace is the whole election, and each total equals its lines there.
import server/scenarios { run_command }
import ../cluster
import ../faults { Faults }
import ../inputs { Rate }
import ../model
import ../narration
import ../ring { Ring }
import ../voter { Algorithm }
import ./tool {
  Costs, Report, counting_option, cut_at_costs, fault_options, messages_in, no_faults, report_on,
  traced_report, with_tool,
}

test "each reported total equals the lines of its kind in the trace" (
  algorithm: Algorithm,
  first: i8,
  others: [i8; 5],
  rate: Rate,
  seed: u16,
) with scenarios {
  numbers = inputs.ring_numbers(first, others)
  faults = fault_options(Faults { loss: rate, repeat: rate, crash: rate }, seed)
  with_tool(() => {
    output = traced_report(algorithm, numbers, faults)
    lines = output.lines()
    costs = cut_at_costs(output).only_costs()
    expect costs == Costs {
      leader: numbers.max() else panic("a ring has a node"),
      messages: lines.count(line => line.starts_with("message ")),
      retries: lines.count(line => line.starts_with("retry ")),
      acks: lines.count(line => line.starts_with("ack ")),
      lost: lines.count(line => line.ends_with("[lost]")),
      repeated: lines.count(line => line.ends_with("[repeated]")),
      ignored: lines.count(line => line.starts_with("ignored ")),
      crashes: lines.count(line => line.starts_with("crash ")),
    }

    expect costs.messages == model.message_total(algorithm, numbers)

    // The report's other message totals agree with the trace too.
    sent = lines.filter(line => line.starts_with("message "))
    announced = sent.count(line => line.contains("announcement("))
    expect lines.filter(line => line.starts_with("Total: ")).map(messages_in) == [sent.size]
    expect output.contains(", plus {costs.retries.with_noun("retry", "retries")}\n")
    expect lines.filter(line => line.starts_with("Announcement: ")).map(messages_in) == [announced]
    for index, heading in lines.filter(line => line.starts_with("Phase ")) {
      phase = ", phase {index + 1}"
      expect messages_in(heading) == sent.count(line => {
        line.contains("{phase})") or line.contains("{phase},") or line.contains("nomination(")
      })
    }
  })
}

test "the printed trace is all of the election that the options ask for" (
  algorithm: Algorithm,
  first: i8,
  others: [i8; 4],
  loss: Rate,
  repeat: Rate,
  crash: Rate,
  seed: Int,
) with scenarios {
  ring = Ring(inputs.ring_numbers(first, others))
  events = cluster.elect(algorithm, ring, Faults { loss, repeat, crash }, seed, :full).trace.kept
  trace = events.map(event => narration.line(ring, event, :everything)).join("\n")
  faults = fault_options(Faults { loss, repeat, crash }, seed)
  with_tool(() => {
    output = traced_report(algorithm, ring.numbers, faults)
    expect output.contains("Faults: loss {loss}%, repeat {repeat}%, crash {crash}%, seed {seed}\n")
    expect output.contains(": trace ==\n{trace}\n\n== Costs ==")
  })
}

test "--trace adds the trace to a report, and changes nothing else" (
  algorithm: Algorithm,
  first: i8,
  others: [i8; 5],
  loss: Rate,
  repeat: Rate,
  crash: Rate,
  seed: Int,
  is_textbook: Bool,
) with scenarios {
  numbers = inputs.ring_numbers(first, others)
  options = "{fault_options(Faults { loss, repeat, crash }, seed)} {counting_option(is_textbook)}"
  with_tool(() => {
    traced = cut_at_costs(traced_report(algorithm, numbers, options))
    body = traced.body.cut_text("\n\n== {algorithm.title}: trace ==\n").0
    expect cut_at_costs(report_on(algorithm, numbers, options)) == Report { ..traced, body }
  })
}

test "Peterson's trace names one leader, though another node announces it" with scenarios {
  with_tool(() => {
    trace = run_command("3 7 1 8 2 -a peterson {no_faults} --brief --trace").stdout
    lines = trace.lines().filter(line => line.ends_with(" is the leader"))
    expect lines.size == 5 and lines[0].contains(" node 1 ")
    for line in lines { expect line.ends_with(" that 8 is the leader") }
  })
}
