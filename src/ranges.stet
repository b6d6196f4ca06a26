// Cuts the leaves that aren't settled into key ranges, and ranks them. survey.stet says how a
// range differs from a span, a gap and an extent.
import ./page { Child }
import ./survey { Goal, Span, Survey }

// `jumps` includes the one to the range's first leaf.
pub data Range { span: Span, bytes: Size, jumps: Size }

pub fn Range.leaf_count(self) -> Size { @span.end - @span.start }

// The jumps per leaf plus the share of its leaves that repacking would save, in thousandths.
fn Range.badness(self, goal: Goal) -> Int {
  room = @leaf_count() * goal.target
  1000 * @jumps / @leaf_count() + 1000 * max(room - @bytes, 0) / room
}

pub fn worst_first(surveyed: Survey) -> List<Range> {
  leaves = surveyed.outline.leaves
  survey.gaps(surveyed.is_settled)
    .flat_map(gap => cut(leaves, surveyed.goal, gap))
    .map(span => measure(leaves, span))
    .sorted_by(range => -range.badness(surveyed.goal))
}

pub fn bytes_in(leaves: [Child]) -> Size { leaves.sum(leaf => leaf.used) }

fn measure(leaves: [Child], span: Span) -> Range {
  Range {
    span,
    bytes: bytes_in(leaves[span.start..span.end]),
    jumps: survey.jumps(leaves[max(span.start - 1, 0)..span.end]),
  }
}

// Each span has enough rows to be repacked into a long extent, unless it's the whole gap. Either
// way, it's settled afterward, and no later run does the work again.
fn cut(leaves: [Child], goal: Goal, gap: Span) -> List<Span> {
  least = goal.range * goal.target
  var spans = List<Span>(), start = gap.start, bytes = 0
  var remaining = bytes_in(leaves[gap.start..gap.end])
  for at in gap.start..gap.end {
    bytes += leaves[at].used
    remaining -= leaves[at].used
    if bytes > least and remaining > least {
      spans.push(Span { start, end: at + 1 })
      (start, bytes) = (at + 1, 0)
    }
  }

  spans + [Span { start, end: gap.end }]
}
