// What a session stops after a refusal, until RESUME or DISCARD. A client may send several issues
// without waiting for the replies, and an issue can't be undone.
import ./protocol { Line, Request }
import ./refusal { Refusal }

pub type Hold =
  | off
  | commits            // Part of the issue is missing, so the rest mustn't go.
  | commits_and_edits  // The issue may be over, so the next one mustn't be merged into it.

// Refuses a request that's held, and ends the hold at RESUME or DISCARD.
pub fn Hold.admit(edit self, request: Request) {
  match request {
    :resume | :edit_draft(:discard) => self = :off
    :commit if self is not :off => fail held()
    :edit_draft(_) if self is :commits_and_edits => fail held()
    else => {}
  }
}

fn held() -> Refusal {
  Refusal(:held, "an earlier request failed, so send RESUME or DISCARD")
}

// A refusal can start a hold or widen one, but never narrows it.
pub fn Hold.note_refusal(edit self, line: Line) {
  match started_by_refusing(line) {
    :off => {}
    :commits => if self is :off { self = :commits }
    :commits_and_edits => self = :commits_and_edits
  }
}

pub fn started_by_refusing(line: Line) -> Hold {
  match line {
    :blank => :off
    :unknown | :joined => :commits_and_edits  // It may have been meant as a COMMIT.
    :command(verb, _) => match verb {
      :commit => :commits_and_edits
      :stage | :include | :unstage | :select | :update | :deselect | :circulate | :discard =>
        :commits
      :quit | :recipient | :check | :draft | :resume | :return => :off
      :deliveries | :withdrawals | :fetch | :close => :off
      :recipients | :holdings | :sheets | :revisions | :show | :superseded | :issues => :off
    }
  }
}
