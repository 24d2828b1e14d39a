// What an election costs, and the two ways of counting its messages.
import ./event { Action }

// Which messages go into an election's total. A textbook leaves out the announcement.
pub type Counting = everything | textbook

pub fn Counting.leaves_out(self, action: Action) -> Bool {
  self == :textbook and action.is_announcement()
}

pub data Totals {
  messages: Int = 0,
  announcements: Int = 0,  // These are among the messages, unless they're left out.
  retries: Int = 0,
  acks: Int = 0,
  lost: Int = 0,
  repeated: Int = 0,
  ignored: Int = 0,
  crashes: Int = 0,
}

pub fn Totals.add(edit self, action: Action) {
  @messages += Int(action is :sends(_, _))
  @announcements += Int(action.is_announcement())
  @retries += Int(action is :retries(_, _))
  @acks += Int(action is :acknowledges(_, _))
  @lost += Int(action.fate() == :lost)
  @repeated += Int(action.fate() == :repeated)
  @ignored += Int(action is :ignores(_))
  @crashes += Int(action is :crashes(_))
}
