// The order in which a run takes the ranges: worst first, but with neighbors joined if the budget
// covers them all, since each one that goes alone costs a scan one more jump. A range that an
// earlier run had only just begun comes before any other.
import ./budget { Budget }
import ./page { Key }
import ./ranges { Range }
import ./step { Stretch }
import ./survey { Goal, Span, Survey }

// The keys are what a run goes by, since the span's positions change with every step.
data Planned { rank: Size, span: Span, stretch: Stretch, cost: Size }

pub type Plan {
  waiting: Deque<Planned>,  // worst first
  chosen: Deque<Stretch> = Deque(),
  resume_from: Key?,  // the leaf that comes next in an extent that an earlier run left too short
}

// A cautious guess at the pages that are written for each leaf that's placed: two for its page, one
// for what was there and two for that one's parent, and a share of each step's header and branches.
fn cost_per_leaf(spare: Size) -> Size { 5 + 12.ceil_div(spare) }

// A range that's moved alone costs a jump at each end, and about one more among the leaves in its
// way. If it saves fewer jumps and leaves than that, it's only worth moving with its neighbors.
fn pays_alone(range: Range, goal: Goal) -> Bool {
  range.jumps + max(range.leaf_count() - range.bytes.ceil_div(goal.target), 0) >= 3
}

pub fn Plan.new(surveyed: Survey, spare: Size) -> Plan {
  require spare > 0

  leaves = surveyed.outline.leaves
  var separate = List<Planned>(), to_join = List<Planned>()
  in_turn = ranges.worst_first(surveyed).sorted_by(range => range.span.start != surveyed.resume_at)
  for rank, range in in_turn {
    span = range.span
    stretch = Stretch { from: leaves[span.start].key, last: leaves[span.end - 1].key }
    cost = range.bytes.ceil_div(surveyed.goal.target) * cost_per_leaf(spare)
    edit group = if pays_alone(range, surveyed.goal) { separate } else { to_join }
    group.push(Planned { rank, span, stretch, cost })
  }

  var waiting = Deque<Planned>()
  for planned in (separate + join_neighbors(to_join)).sorted_by(one => one.rank) {
    waiting.push_back(planned)
  }

  Plan { waiting, resume_from: surveyed.resume_key() }
}

// Says whether this stretch continues what an earlier run had only just begun.
pub fn Plan.is_resumed(self, stretch: Stretch) -> Bool { stretch.from == @resume_from }

pub fn Plan.next(edit self, budget: Budget) -> Stretch? {
  if @chosen.is_empty() {
    for joined in join_neighbors(@take_affordable(budget)) { @chosen.push_back(joined.stretch) }
  }

  @chosen.pop_front()
}

// Makes an unfinished stretch the next one.
pub fn Plan.put_back(edit self, take stretch: Stretch) { @chosen.push_front(stretch) }

// Takes the worst range, and as many more as the budget is likely to cover.
fn Plan.take_affordable(edit self, budget: Budget) -> List<Planned> {
  var taken = List<Planned>(), cost = 0
  while @waiting.pop_front() is some(planned) {
    cost += planned.cost
    if not taken.is_empty() and not budget.allows(cost) {
      @waiting.push_front(planned)
      break
    }

    taken.push(planned)
  }

  taken
}

fn join_neighbors(apart: [Planned]) -> List<Planned> {
  var joined = List<Planned>()
  for planned in apart.sorted_by(one => one.span.start) {
    if edit joined.last() is some(last) and last.span.end == planned.span.start {
      last.rank = min(last.rank, planned.rank)
      last.cost += planned.cost
      last.span.end = planned.span.end
      last.stretch.last = planned.stretch.last
    } else {
      joined.push(planned)
    }
  }

  joined.sorted_by(one => one.rank)
}
