// Draws a phase, with the ring cut open and laid flat, and a row for each candidate's reach.
//
//          3   1   2
//     3  ->o-->+-->+--  3 messages
//     1    .   o-->x    1 message
//     2  ->x   .   o--  1 message
import ./phases { Campaign }
import ./ring { Direction, Ring }

pub const legend = """
  In the drawings, clockwise is to the right, and the two ends of a row are joined.
    o  the candidate starts here    +  it reaches this node    .  it doesn't
    x  it's eliminated here         @  this node carries it into the next phase
  """

pub type Drawing { ring: Ring, number_width: Size }

pub fn Drawing.new(ring: Ring) -> Drawing {
  widths = ring.numbers.map(number => "{number}".size)
  Drawing { ring, number_width: widths.max() else panic("a ring has a node") }
}

pub fn Drawing.header(self) -> Text {
  columns = @ring.numbers.map(number => "{number}".pad_end(@link_width() + 1))
  "{" ".repeat(@number_width)}    {columns.join("").trim_end()}"
}

pub fn Drawing.row(self, campaign: Campaign) -> Text {
  claim result.ends_with("  {campaign.messages.with_noun("message", "messages")}")

  last = @ring.size() - 1
  joining_link = @link(campaign, last)
  var row = "{campaign.candidate}".pad_start(@number_width)
  row.add("  {joining_link.last_bytes(2)}")
  for position in 0..last {
    row.add("{@mark(campaign, position)}{@link(campaign, position)}")
  }

  row.add("{@mark(campaign, last)}{joining_link.first_bytes(2)}")
  row.add("  {campaign.messages.with_noun("message", "messages")}")
  row
}

fn Drawing.link_width(self) -> Size { @number_width + 2 }

// Draws the link that's clockwise of `position`.
fn Drawing.link(self, campaign: Campaign, position: Size) -> Text {
  next = @ring.neighbor(position, :clockwise)
  goes_right = @leaves(campaign, position, :clockwise)
  goes_left = @leaves(campaign, next, :counterclockwise)
  if not goes_right and not goes_left { return " ".repeat(@link_width()) }
  left_end = if goes_left { "<" } else { "-" }
  right_end = if goes_right { ">" } else { "-" }
  "{left_end}{"-".repeat(@link_width() - 2)}{right_end}"
}

fn Drawing.mark(self, campaign: Campaign, position: Size) -> Char {
  if position == campaign.origin { return 'o' }
  match campaign.ending() {
    :goes_on(carrier) if carrier == position => '@'
    :stopped(stops) if stops.any(stop => stop.position == position) => 'x'
    :rejected(judge, _, _) if judge == position => 'x'
    else => if Direction.all.any(way => @reaches(campaign, position, way)) { '+' } else { '.' }
  }
}

fn Drawing.reaches(self, campaign: Campaign, position: Size, direction: Direction) -> Bool {
  @ring.distance(campaign.origin, position, direction) <= campaign.hops(direction)
}

fn Drawing.leaves(self, campaign: Campaign, position: Size, direction: Direction) -> Bool {
  @ring.distance(campaign.origin, position, direction) < campaign.hops(direction)
}
