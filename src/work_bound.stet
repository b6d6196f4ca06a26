// Keeps a run's work in proportion to the tree that it began with, however many rows arrive.
//
// Each leaf that a pass began with stands for a *slot*: the keys from its first up to the next
// leaf's. A slot that has gained many leaves is *flooded*, and is passed over. Rows that arrive
// elsewhere are repacked with the rest, until the pass has placed twice the bytes that the tree
// had. Nor do edits make it do anything twice: it doesn't move aside what it has placed, or read a
// stretch's leaves again each time that it's interrupted.
import ./page { Child, Key, PageNumber }
import ./ranges
import ./step { Progress, Stretch }

// Repacking makes at most seven leaves of one, so only edits can flood a slot.
const most_leaves_in_slot = 8

// It lasts for one pass.
pub type WorkBound {
  first_keys: List<Key>,
  flooded: Set<Size> = Set(),
  bytes_left: Int,
  pub readonly filled: Set<PageNumber> = Set(),  // the pages that leaves have been placed in
  interrupted: Stretch? = none,  // what was left of the last stretch that edits interrupted
  placed_since_pause: Size = 0,
}

pub fn WorkBound.new(leaves: [Child]) -> WorkBound {
  WorkBound { first_keys: leaves.map(leaf => leaf.key), bytes_left: 2 * ranges.bytes_in(leaves) }
}

// Finds the floods among the leaves that the tree has now.
pub fn WorkBound.note_edits(edit self, leaves: [Child]) {
  @flooded.clear()
  var slot = 0, count = 0
  for leaf in leaves {
    while slot < @first_keys.size and @first_keys[slot] <= leaf.key {
      (slot, count) = (slot + 1, 0)
    }

    count += 1
    if count > most_leaves_in_slot { @flooded.add(slot) }
  }
}

// Notes a step that placed its leaves from `first_page` on.
pub fn WorkBound.note_step(edit self, first_page: PageNumber, progress: Progress) {
  for number in first_page..first_page + progress.placed { @filled.add(number) }
  @bytes_left -= progress.bytes
  @placed_since_pause += progress.placed
}

// Notes that edits came with this much of a stretch still to be placed.
pub fn WorkBound.note_interrupted(edit self, rest: Stretch) {
  if not @was_interrupted(rest) { @interrupted = rest }
}

pub fn WorkBound.was_interrupted(self, stretch: Stretch) -> Bool {
  @interrupted is some(whole) and whole.from <= stretch.from <= whole.last
}

pub fn WorkBound.allows_step(self) -> Bool { @bytes_left > 0 }

pub fn WorkBound.is_flooded(self, key: Key) -> Bool {
  not @flooded.is_empty() and @flooded.has(@slot_of(key))
}

// Says whether the step that finished this stretch goes without a pause of its own. Steps that
// floods cut short share one, or there would be one more for each flood.
pub fn WorkBound.shares_pause(self, finished: Stretch, spare: Size) -> Bool {
  @placed_since_pause < spare and @is_before_flood(finished.last)
}

// Call this after each step that doesn't share its pause.
pub fn WorkBound.note_pause(edit self) { @placed_since_pause = 0 }

fn WorkBound.is_before_flood(self, key: Key) -> Bool { @flooded.has(@slot_of(key) + 1) }

// Slot 0 is for keys below the first leaf's.
fn WorkBound.slot_of(self, key: Key) -> Size { @first_keys.partition_point(first => first <= key) }

// The most leaves that a tree can have for a run's trim to move any. Only edits can take it past
// this.
pub fn most_leaves_to_trim(pages_at_start: Size, leaves_added: Int) -> Size {
  2 * (pages_at_start + max(leaves_added, 0))
}
