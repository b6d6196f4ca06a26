// Keeps a pass's work in proportion to the tree that it began with, however many rows arrive.
//
// Each leaf that it began with stands for a *slot*: the keys from its first up to the next leaf's.
// A slot that has gained many leaves is *flooded*, and is passed over. Rows that arrive elsewhere
// are repacked with the rest, until the pass has placed twice the bytes that the tree had.
import ./page { Child, Key }
import ./ranges

// Repacking makes at most seven leaves of one, so only edits can flood a slot.
const most_leaves_in_slot = 8

pub type Arrivals { first_keys: List<Key>, flooded: Set<Size> = Set(), bytes_left: Int }

pub fn Arrivals.new(leaves: [Child]) -> Arrivals {
  Arrivals { first_keys: leaves.map(leaf => leaf.key), bytes_left: 2 * ranges.bytes_in(leaves) }
}

// Finds the floods among the leaves that the tree has now.
pub fn Arrivals.note_edits(edit self, leaves: [Child]) {
  @flooded.clear()
  var slot = 0, count = 0
  for leaf in leaves {
    while slot < @first_keys.size and @first_keys[slot] <= leaf.key {
      (slot, count) = (slot + 1, 0)
    }

    count += 1
    if count > most_leaves_in_slot { @flooded.add(slot) }
  }
}

pub fn Arrivals.note_placed(edit self, bytes: Size) { @bytes_left -= bytes }

pub fn Arrivals.allows_step(self) -> Bool { @bytes_left > 0 }

pub fn Arrivals.is_flooded(self, key: Key) -> Bool {
  not @flooded.is_empty() and @flooded.has(@slot_of(key))
}

pub fn Arrivals.is_before_flood(self, key: Key) -> Bool { @flooded.has(@slot_of(key) + 1) }

// Slot 0 is for keys below the first leaf's.
fn Arrivals.slot_of(self, key: Key) -> Size { @first_keys.partition_point(first => first <= key) }
