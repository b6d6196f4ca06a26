// The jumps that a change to some leaves adds, and the limit on those that a run may add.
import ./page { PageNumber }

// The jumps that a scan makes through leaves in these pages.
pub spec fn jumps_among(pages: [PageNumber]) -> Int {
  last = pages.last() else return 0
  earlier = pages[..pages.size - 1]
  jumps_among(earlier) + jump_between(earlier.last(), last)
}

// Where the leaves on either side of some others are.
pub data Neighbors { previous: PageNumber? = none, next: PageNumber? = none }

// In any tree where they have these neighbors, replacing leaves in the `outgoing` pages by leaves
// in the `incoming` ones adds this many jumps to a full scan.
pub spec fn Neighbors.is_change(
  self,
  outgoing: [PageNumber],
  incoming: [PageNumber],
  jumps: Int,
) -> Bool {
  every earlier: List<PageNumber> {
    every later: List<PageNumber> {
      if earlier.last() == @previous and later.first() == @next {
        jumps_among(earlier + incoming + later) == jumps_among(earlier + outgoing + later) + jumps
      }
    }
  }
}

pub fn Neighbors.jumps_added(self, outgoing: [PageNumber], incoming: [PageNumber]) -> Int {
  claim @is_change(outgoing, incoming, result)
  claim if self == Neighbors {} and outgoing.size == 1 and incoming.size == 1 { result == 0 }

  @jumps_through(incoming) - @jumps_through(outgoing)
}

// The jumps that a scan makes from the previous leaf, through leaves in these pages, to the next.
pub fn Neighbors.jumps_through(self, pages: [PageNumber]) -> Size {
  claim every earlier: List<PageNumber> {
    every later: List<PageNumber> {
      if earlier.last() == @previous and later.first() == @next {
        jumps_among(earlier + pages + later) == jumps_among(earlier) + result + jumps_among(later)
      }
    }
  }

  claim if self == Neighbors {} { result == jumps_among(pages) }

  var count = 0, last = @previous
  for at, number in pages {
    invariant last == if at == 0 { @previous } else { pages[at - 1] }
    invariant count == jumps_among(pages[..at]) + jump_between(@previous, pages[..at].first())

    if last is some(before) and number != before + 1 { count += 1 }
    last = number
  }

  count + Int(last is some(before) and @next is some(next) and next != before + 1)
}

spec fn jump_between(from: PageNumber?, to: PageNumber?) -> Int {
  Int(from is some(first) and to is some(second) and second != first + 1)
}

proof fn jumps_add_up(a: [PageNumber], b: [PageNumber]) {
  about jumps_among(a + b)
  claim jumps_among(a + b) == jumps_among(a) + jump_between(a.last(), b.first()) + jumps_among(b)

  if b.size > 0 { jumps_add_up(a, b[..b.size - 1]) }
}

// It covers the range that a run stops in. A step of one leaf adds at most this many jumps, so a
// run can always take its first: three around that leaf and its leftover rows, and two around a
// leaf that was in its way.
const allowance = 5

// What some steps have added to the tree's counts. Either can be negative.
pub data Added { jumps: Int = 0, leaves: Int = 0 }

pub fn Added.plus(self, other: Added) -> Added {
  Added { jumps: @jumps + other.jumps, leaves: @leaves + other.leaves }
}

pub fn Added.is_allowed(self) -> Bool { @jumps <= @leaves.abs() + allowance }

test "each leaf that's saved or added allows a jump" {
  leaves = each(-3, 0, 3)
  expect Added { jumps: leaves.abs() + 5, leaves }.is_allowed()
  expect not Added { jumps: leaves.abs() + 6, leaves }.is_allowed()
}
