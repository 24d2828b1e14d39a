import ./phases { Stop }

const ring_numbers = [3, 7, 1, 8, 2]

fn row(campaign: Campaign) -> Text { Drawing(Ring(ring_numbers)).row(campaign) }

test "a reach that runs off one end comes back at the other" {
  stopped = Campaign {
    candidate: 7,
    origin: 1,
    clockwise_hops: 2,
    counterclockwise_hops: 2,
    messages: 6,
    outcome: :stopped([Stop { direction: :clockwise, position: 3 }]),
  }

  expect Drawing(Ring(ring_numbers)).header() == "     3   7   1   8   2"
  expect row(stopped) == "7  --+<--o-->+-->x   +<-  6 messages"
}

test "a candidate that changes hands, and one that goes all the way around both ways" {
  moved = Campaign { candidate: 8, origin: 3, clockwise_hops: 2, messages: 2, outcome: :goes_on(4) }
  expect row(moved) == "8  ->+   .   .   o-->@--  2 messages"

  winner = Campaign {
    ..moved,
    clockwise_hops: 5,
    counterclockwise_hops: 5,
    messages: 10,
    outcome: :wins,
  }

  expect row(winner) == "8  ->+<->+<->+<->o<->+<-  10 messages"
}

test "columns are as wide as the longest number" {
  drawing = Drawing(Ring([5, -20, 7]))
  rejected = Campaign {
    candidate: 5,
    origin: 0,
    clockwise_hops: 2,
    messages: 2,
    outcome: :rejected(1, 7, -20),
  }

  expect drawing.header() == "       5     -20   7"
  expect drawing.row(rejected) == "  5    o---->x---->+    2 messages"
}
