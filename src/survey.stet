// Measures how scattered and how empty the leaves are, and finds those that have to be left alone.
//
// These words all mean leaves that come one after another in key order, here and in other modules:
// - A *span* is any such leaves, named by their positions in one survey.
// - A *stretch* is any such leaves, named by their keys, which still hold after a step or an edit.
// - An *extent* is leaves that are full enough and in consecutive pages. One of at least `--range`
//   leaves is *settled*, so a run leaves it alone.
// - A *gap* is all the leaves between one settled leaf and the next, or an end of the tree.
// - A *range* is one of the spans that a gap is cut into for ranking, with its bytes and jumps. It
//   has enough rows to make a settled extent, unless it's the whole gap.
// - A *piece* is what a trim moves whole: as many leaves as are in consecutive pages, however full
//   they are, or else one branch.
import ./outline { Outline, is_jump }
import ./page { Child }
import ./scatter

// A row can take over a quarter of a leaf, so a much lower target couldn't be met.
pub type Fill = Int where 30 <= it <= 100, "must be from 30 to 100"
pub type Slack = Int where 0 <= it <= 100, "must be from 0 to 100"
pub type RangeSize = Int where 2 <= it <= page.max_page_count, "must be from 2 to 4294967295"

// What good leaves look like.
pub data Goal {
  target: Int,       // the bytes of rows to pack into a leaf
  enough: Int,       // a leaf that can't take its next row without passing this is full enough
  range: RangeSize,  // this many such leaves in consecutive pages are left alone
} where 0 < target <= page.max_page_size and enough <= target

pub fn Goal.new(page_size: page.PageSize, fill: Fill, slack: Slack, range: RangeSize) -> Goal {
  capacity = page.capacity(page_size)
  Goal { target: capacity * fill / 100, enough: capacity * (fill - slack) / 100, range }
}

// `is_settled` says, for each leaf in key order, whether a run has to leave it alone.
pub data Survey {
  outline: Outline,
  goal: Goal,
  is_settled: List<Bool>,
  resume_at: Size?,  // the leaf that comes next in an extent that an earlier run left too short
} where is_settled.size == outline.leaves.size

// The leaves at positions `start..end` in key order.
pub data Span { start: Size, end: Size } where start < end

// The leaves at `start..end` are in consecutive pages, and none has room for the next one's first
// row.
spec fn is_ordered_and_full(leaves: [Child], enough: Int, start: Int, end: Int) -> Bool {
  0 <= start <= end <= leaves.size
    and (every at in start + 1..end { leaves[at].page == leaves[at - 1].page + 1 })
    and every at in start..min(end, leaves.size - 1) {
      leaves[at].used + leaves[at + 1].first_row > enough
    }
}

// Every such span that's a range long, among the first `count` leaves, is marked.
spec fn marks_good_ranges(marks: [Bool], leaves: [Child], goal: Goal, count: Int) -> Bool {
  marks.size == leaves.size and every start in 0..=count - goal.range {
    if is_ordered_and_full(leaves, goal.enough, start, start + goal.range) {
      every at in start..start + goal.range { marks[at] }
    }
  }
}

pub fn Survey.new(take outline: Outline, goal: Goal) -> Survey {
  claim result.outline == old outline and result.goal == goal
  claim marks_good_ranges(
    result.is_settled, result.outline.leaves, goal, result.outline.leaves.size,
  )

  var is_settled = in_long_extent(outline.leaves, goal)
  for gap in gaps(is_settled) {
    if is_tidy_gap(outline.leaves, goal, gap) { is_settled[gap.start..gap.end].fill(true) }
  }

  // A started extent is only settled while it has the bookmark, so it mustn't bound a tidy gap.
  started = started_extent(outline, goal, is_settled)
  if started is some(extent) { is_settled[extent.start..extent.end].fill(true) }

  Survey { outline, goal, is_settled, resume_at: started?.end }
}

// The lowest key of the leaf at `resume_at`, if there's one.
pub fn Survey.resume_key(self) -> page.Key? { @outline.leaves.get(try @resume_at)?.key }

// The number of jumps that a scan of these leaves makes.
pub fn jumps(leaves: [Child]) -> Size {
  claim result == range_list(1, leaves.size).count(at => leaves[at].page != leaves[at - 1].page + 1)
  claim result == scatter.jumps_among(leaves.map(leaf => leaf.page))

  var count = 0
  for at in 0..leaves.size { count += Int(is_jump(leaves, at)) }
  count
}

fn is_full_enough(leaves: [Child], goal: Goal, at: Size) -> Bool {
  at == leaves.size - 1 or leaves[at].used + leaves[at + 1].first_row > goal.enough
}

// Says which leaves are in an extent that's at least a range long.
fn in_long_extent(leaves: [Child], goal: Goal) -> List<Bool> {
  claim marks_good_ranges(result, leaves, goal, leaves.size)

  var is_inside = List.filled(leaves.size, false), start = 0
  for at in 0..leaves.size {
    invariant every earlier in 0..start {
      not is_ordered_and_full(leaves, goal.enough, earlier, at)
    }

    invariant if at - start >= goal.range {
      every inside in start..at { is_inside[inside] }
    }

    if is_jump(leaves, at) { start = at }
    if not is_full_enough(leaves, goal, at) { start = at + 1 }

    length = at + 1 - start
    if length == goal.range { is_inside[start..at].fill(true) }
    if length >= goal.range { is_inside[at] = true }
  }

  is_inside
}

// Finds the short extent that ends at the bookmark. It's kept and continued, since runs that can't
// afford a whole range would otherwise undo each other's work forever. Edits may have left the
// bookmark on any page, which at worst pins a few leaves that needn't have been.
fn started_extent(outline: Outline, goal: Goal, is_settled: [Bool]) -> Span? {
  leaves = outline.leaves
  last = try leaves.find_where(leaf => leaf.page == outline.bookmark)
  if is_settled[last] or not is_full_enough(leaves, goal, last) { return none }

  var start = last
  while start > 0 and not is_jump(leaves, start) and is_full_enough(leaves, goal, start - 1) {
    start -= 1
  }

  Span { start, end: last + 1 }
}

// Returns the longest spans of leaves that aren't settled.
pub fn gaps(is_settled: [Bool]) -> List<Span> {
  var found = List<Span>(), start = 0
  for at in 0..=is_settled.size {
    if at < is_settled.size and not is_settled[at] { continue }
    if start < at { found.push(Span { start, end: at }) }
    start = at + 1
  }

  found
}

// What lies between two long extents can't get any longer, so it's settled too once it's in order
// and packed. Its last leaf holds whatever was left over. A lone leaf that's next to neither of its
// neighbors isn't in order with anything, unless it's the whole tree.
fn is_tidy_gap(leaves: [Child], goal: Goal, gap: Span) -> Bool {
  if gap.end - gap.start == 1 {
    around = leaves[max(gap.start - 1, 0)..min(gap.end + 1, leaves.size)]
    return leaves.size == 1 or jumps(around) < around.size - 1
  }

  every at in gap.start + 1..gap.end {
    not is_jump(leaves, at) and is_full_enough(leaves, goal, at - 1)
  }
}
