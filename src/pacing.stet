// When a run or a shrink pauses for other commands. That's after each step, unless it has just
// caught up with their edits, by reading every branch. On a large tree that takes far longer than a
// step, so it first makes steps for as long again, or until it has written a page for each branch.
import ./outline { Outline }

// `most_spent` is the run's count of written pages at which it pauses, whatever the time.
pub type Pacing =
  | each_step
  | catching_up(since: MonotonicTime, most_spent: Int)
  | stepping(until: MonotonicTime, most_spent: Int)

// Call this once the edits that were noticed at `since` have been caught up with, by reading
// `found`.
pub fn Pacing.note_edits(edit self, since: MonotonicTime, found: Outline, spent: Size) {
  self = :catching_up(since, spent + found.branches.size)
}

pub fn Pacing.has_seen_edits(self) -> Bool { self is not :each_step }

pub fn Pacing.begin_step(edit self) {
  if self is :catching_up(since, most_spent) {
    now = Clock.monotonic()
    self = :stepping(now + (now - since), most_spent)
  }
}

pub fn Pacing.is_pause_due(self, spent: Size) -> Bool {
  :stepping(until, most_spent) = self else return true
  spent >= most_spent or Clock.monotonic() >= until
}
