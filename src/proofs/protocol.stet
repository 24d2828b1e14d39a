// Why one node makes each decision, and why an elimination stands. Nothing here runs.
part of protocol

pub proof fn Decision.is_made_at_one_seat(self, seat: Seat, position: Size) {
  require @subject() is not none and @is_justified(seat)
  require position < seat.ring.size() and @is_justified(Seat { ..seat, position })
  claim position == seat.position

  if self is :runs(_, phase) | :rejects(_, phase, _, _) {
    lineup.has_one_carrier(seat, position, phase)
  }
}

pub proof fn Decision.is_upheld(self, seat: Seat, other: Decision, position: Size) {
  require @is_justified(seat)
  require position < seat.ring.size() and other.is_justified(Seat { ..seat, position })
  claim @is_upheld_by(other)

  if self is :rejects(loser, last_phase, _, _) {
    lineup.all_are_on_the_ring(seat.ring, last_phase)
    lineup.has_one_carrier(seat, position, last_phase)
    if other is :runs(_, phase) | :rejects(_, phase, _, _) {
      if phase > last_phase { lineup.stays_out(seat, loser, last_phase, phase) }
      if phase < last_phase and other is :rejects(candidate, _, _, _) {
        lineup.stays_out(Seat { ..seat, position }, candidate, phase, last_phase)
      }
    }
  }
}
