// Says why each candidate went on or was eliminated.
import ./hirschberg_sinclair
import ./phases { Campaign }
import ./proofs/seat { hops_to }
import ./protocol { Phase }
import ./ring { Direction, Number, Ring }
import ./voter { Algorithm }

pub fn idea(algorithm: Algorithm) -> Str {
  match algorithm {
    :chang_roberts => "Each number goes clockwise until it meets a higher node."
    :hirschberg_sinclair => """
      Each candidate sends a probe both ways, twice as far in each phase. A higher node stops a
      probe. The candidate goes on only if both probes go their whole distance and get replies.
      """
    :peterson => """
      Each candidate goes clockwise to the next two active nodes. So each of those sees three
      candidates in a row, counting the one it carried, and keeps the middle one if it's highest.
      """
  }
}

pub fn phase_heading(algorithm: Algorithm, phase: Phase, campaigns: [Campaign]) -> Text {
  spec total = campaigns.sum(campaign => campaign.messages)
  claim result.starts_with(
    "Phase {phase}: {campaigns.size.with_noun("candidate", "candidates")}, "
      + decimal_with_commas(total)
      + " message"
  )

  candidates = campaigns.size.with_noun("candidate", "candidates")
  messages = campaigns.sum(campaign => campaign.messages).with_noun("message", "messages")
  var heading = "Phase {phase}: {candidates}, {messages}"
  if algorithm == :hirschberg_sinclair {
    heading.add(", probes of up to {hops(hirschberg_sinclair.reach(phase))}")
  }

  heading
}

pub fn verdict(ring: Ring, campaign: Campaign) -> Text {
  proved require campaign.is_fair(ring)

  // An elimination is blamed on the candidate's rivals, and on no other number.
  spec loss = "{campaign.candidate} is out: it's lower than "
    + rivals(ring, campaign).map(rival => rival.name()).join(" and ")
  claim if campaign.outcome is some(:stopped(_)) { result == loss + "." }
  claim if campaign.outcome is some(:rejected(judge, _, _)) {
    result == loss + ", so node {ring.numbers[judge]} drops it and only relays."
  }

  candidate = campaign.candidate
  match campaign.ending() {
    :wins => "{candidate} wins: it goes all the way around."
    :goes_on(carrier) if carrier == campaign.origin =>
      "{candidate} goes on: both replies come back."
    :goes_on(carrier) => {
      node = ring.numbers[carrier]
      "{candidate} goes on: no candidate beside it is higher, so node {node} takes it over."
    }
    :stopped(_) => "{candidate} is out: it's lower than {blame(ring, campaign)}."
    :rejected(judge, _, _) => {
      reason = "it's lower than {blame(ring, campaign)}"
      "{candidate} is out: {reason}, so node {ring.numbers[judge]} drops it and only relays."
    }
  }
}

// Where a rival is, as the candidate sees it.
type Place = away(hops: Int, Direction) | behind | ahead | on_both_sides

// A number that eliminates a candidate.
data Rival { number: Number, place: Place }

fn rivals(ring: Ring, campaign: Campaign) -> List<Rival> {
  proved require campaign.is_fair(ring)

  // Every elimination has a rival, and each rival is a higher number on the ring.
  claim result.is_empty() == (campaign.outcome is not some(:stopped(_) | :rejected(_, _, _)))
  claim every rival in result {
    rival.number > campaign.candidate and ring.numbers.has(rival.number)
  }

  // They're the nodes that stopped the candidate, or else the higher of the candidates beside it.
  claim if campaign.outcome is some(:stopped(stops)) {
    result.size == stops.size and every index, stop in stops {
      result[index].number == ring.numbers[stop.position]
        and result[index].place is :away(hops, direction)
        and direction == stop.direction
        and hops == hops_to(ring, campaign.candidate, direction, stop.position)
    }
  }

  claim if campaign.outcome is some(:rejected(_, behind, ahead)) {
    every rival in result {
      match rival.place {
        :behind => rival.number == behind
        :ahead => rival.number == ahead
        :on_both_sides => rival.number == behind == ahead
        :away(_, _) => false
      }
    }
  }

  match campaign.ending() {
    :wins | :goes_on(_) => []
    :stopped(stops) => stops.map(stop => {
      distance = ring.distance(campaign.origin, stop.position, stop.direction)
      Rival { number: ring.numbers[stop.position], place: :away(distance, stop.direction) }
    })
    :rejected(_, behind, ahead) if behind == ahead => [
      Rival { number: ahead, place: :on_both_sides },
    ]
    :rejected(_, behind, ahead) => {
      neighbors = [Rival { number: behind, place: :behind }, Rival { number: ahead, place: :ahead }]
      neighbors.filter(neighbor => neighbor.number > campaign.candidate)
    }
  }
}

fn blame(ring: Ring, campaign: Campaign) -> Text {
  proved require campaign.is_fair(ring)

  rivals(ring, campaign).map(rival => rival.name()).join(" and ")
}

fn Rival.name(self) -> Text {
  claim result.starts_with("{@number} (") or result.starts_with("node {@number} (")

  match @place {
    :away(count, direction) => "node {@number} ({hops(count)} {direction.name})"
    :behind => "{@number} (behind it)"
    :ahead => "{@number} (ahead of it)"
    :on_both_sides => "{@number} (the only other candidate)"
  }
}

fn hops(count: Int) -> Text { count.with_noun("hop", "hops") }
