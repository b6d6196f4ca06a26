// The parts of the file that a run may write leaves to: every page but the header and the
// settled leaves. What's in those pages now can be moved out of the way.
import ./page { PageNumber }
import ./survey { Survey }

pub data Hole { start: PageNumber, size: Size }

// They're in the file's order. The last one reaches its end, and is there even if it's empty.
pub type Holes {
  pub readonly all: List<Hole>,
  // for each page, whether the survey found a settled leaf there
  pub readonly is_fixed: List<Bool>,
}
  // However they're filled and extended, no hole takes in a settled leaf.
  claim every hole in @all {
    every number in hole.start..hole.start + hole.size { @is_fixed.get(number) != true }
  }
  claim @all.last() is some(last)
    and every number in last.start..@is_fixed.size { not @is_fixed[number] }

pub fn Holes.is_settled(self, number: PageNumber) -> Bool { @is_fixed.get(number) == true }

// The flags are set for the pages of all the leaves that this survey found settled.
pub spec fn marks_settled(is_fixed: [Bool], surveyed: Survey) -> Bool {
  every at, leaf in surveyed.outline.leaves {
    if surveyed.is_settled[at] { is_fixed.get(leaf.page) == true }
  }
}

// `filled` has pages to leave out as well. What a pass has placed between floods may be too short
// to be settled, and mustn't be moved out of the next stretch's way.
pub fn Holes.new(surveyed: Survey, filled: Set<PageNumber> = Set()) -> Holes {
  // No hole takes in the header. Nor does one take in a settled leaf, by the type's own claim.
  claim every hole in result.all { hole.start > 0 }
  claim marks_settled(result.is_fixed, surveyed)

  var is_fixed = List.filled(surveyed.outline.page_count, false)
  for at, leaf in surveyed.outline.leaves {
    invariant every done, earlier in surveyed.outline.leaves[..at] {
      if surveyed.is_settled[done] { earlier.page < is_fixed.size and is_fixed[earlier.page] }
    }

    if surveyed.is_settled[at] { is_fixed[leaf.page] = true }
  }

  var all = List<Hole>(), start = 1
  for number in 1..is_fixed.size {
    if not is_fixed[number] and not filled.has(number) { continue }
    if start < number { all.push(Hole { start, size: number - start }) }
    start = number + 1
  }

  Holes { all: all + [Hole { start, size: is_fixed.size - start }], is_fixed }
}

pub fn Holes.starting_at(self, start: PageNumber) -> Hole? {
  hole = try @all.get(@all.partition_point(hole => hole.start < start))
  if hole.start == start and hole.size > 0 { hole } else { none }
}

// Lets the last hole reach this far, if it doesn't already.
pub fn Holes.extend_to(edit self, page_count: Size) {
  edit last = @all[@all.size - 1]
  last.size = max(last.size, page_count - last.start)
}

// Notes that leaves have been placed at the start of a hole.
pub fn Holes.fill(edit self, start: PageNumber, count: Size) {
  edit hole = @all[@all.partition_point(hole => hole.start < start)]
  if hole.start != start { panic("leaves are placed at the start of a hole") }
  hole = Hole { start: start + count, size: hole.size - count }
}
