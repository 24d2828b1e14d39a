// Says why each candidate went on or was eliminated.
import ./hirschberg_sinclair
import ./phases { Campaign, Stop }
import ./protocol { Phase }
import ./ring { Ring }
import ./voter { Algorithm }

pub fn idea(algorithm: Algorithm) -> Str {
  match algorithm {
    :chang_roberts => "Each number goes clockwise until it meets a higher node."
    :hirschberg_sinclair => """
      Each candidate sends a probe both ways, twice as far in each phase. A higher node stops a
      probe. The candidate goes on only if both probes go their whole distance and get replies.
      """
    :peterson => """
      Each candidate goes clockwise to the next two active nodes. So each of those sees three
      candidates in a row, counting the one it carried, and keeps the middle one if it's highest.
      """
  }
}

pub fn phase_heading(algorithm: Algorithm, phase: Phase, campaigns: [Campaign]) -> Text {
  spec total = campaigns.sum(campaign => campaign.messages)
  claim result.starts_with(
    "Phase {phase}: {campaigns.size.with_noun("candidate", "candidates")}, "
      + decimal_with_commas(total)
      + " message"
  )

  candidates = campaigns.size.with_noun("candidate", "candidates")
  messages = campaigns.sum(campaign => campaign.messages).with_noun("message", "messages")
  var heading = "Phase {phase}: {candidates}, {messages}"
  if algorithm == :hirschberg_sinclair {
    heading.add(", probes of up to {hops(hirschberg_sinclair.reach(phase))}")
  }

  heading
}

pub fn verdict(ring: Ring, campaign: Campaign) -> Text {
  candidate = campaign.candidate
  match campaign.ending() {
    :wins => "{candidate} wins: it goes all the way around."
    :goes_on(carrier) if carrier == campaign.origin =>
      "{candidate} goes on: both replies come back."
    :goes_on(carrier) => {
      node = ring.numbers[carrier]
      "{candidate} goes on: no candidate beside it is higher, so node {node} takes it over."
    }
    :stopped(stops) => {
      rivals = stops.map(stop => rival(ring, campaign, stop)).join(" and ")
      "{candidate} is out: it's lower than {rivals}."
    }
    :rejected(judge, behind, ahead) => {
      rivals = higher_neighbors(candidate, behind, ahead)
      node = ring.numbers[judge]
      "{candidate} is out: it's lower than {rivals}, so node {node} drops it and only relays."
    }
  }
}

fn rival(ring: Ring, campaign: Campaign, stop: Stop) -> Text {
  "node {ring.numbers[stop.position]} ({hops(campaign.hops(stop.direction))} {stop.direction.name})"
}

fn higher_neighbors(candidate: Int, behind: Int, ahead: Int) -> Text {
  if behind == ahead { return "{ahead} (the only other candidate)" }
  var rivals = List<Text>()
  if behind > candidate { rivals.push("{behind} (behind it)") }
  if ahead > candidate { rivals.push("{ahead} (ahead of it)") }
  rivals.join(" and ")
}

fn hops(count: Int) -> Text { count.with_noun("hop", "hops") }
