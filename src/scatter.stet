// The limit on the jumps that a run may add.

// It covers the range that a run stops in. A step of one leaf adds at most this many jumps, so a
// run can always take its first: three around that leaf and its leftover rows, and two around a
// leaf that was in its way.
const allowance = 5

// What some steps have added to the tree's counts. Either can be negative.
pub data Added { jumps: Int = 0, leaves: Int = 0 }

pub fn Added.plus(self, other: Added) -> Added {
  Added { jumps: @jumps + other.jumps, leaves: @leaves + other.leaves }
}

pub fn Added.is_allowed(self) -> Bool { @jumps <= @leaves.abs() + allowance }

test "each leaf that's saved or added allows a jump" {
  leaves = each(-3, 0, 3)
  expect Added { jumps: leaves.abs() + 5, leaves }.is_allowed()
  expect not Added { jumps: leaves.abs() + 6, leaves }.is_allowed()
}
