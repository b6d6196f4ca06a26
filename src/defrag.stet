// A run of the defragmenter. It works in passes: each surveys the tree, and goes through the ranges
// that need work, one committed step at a time.
import io
import ./budget { Budget, OverBudget }
import ./holes { Holes }
import ./pack
import ./page { Child, PageNumber }
import ./placement { Candidate }
import ./plan { Plan }
import ./ranges
import ./step { Progress, Stretch }
import ./survey { Goal, Survey }
import ./tree { Tree }

// The most leaves that one step places, and so the most free pages that it needs.
pub type Spare = Int where 1 <= it <= page.max_page_count, "must be from 1 to 4294967295"

pub type Ending =
  | finished
  | no_room(ranges: Size)      // some ranges found no hole between the settled leaves
  | over_budget(needed: Size)  // even a step of one leaf would write more than is left

pub type Run {
  tree: Tree,
  goal: Goal,
  spare: Spare,
  pub readonly budget: Budget,
  pub readonly steps: Size = 0,
  step_size: Size,  // `spare`, until the budget runs low
}

type Pass { plan: Plan, holes: Holes, ranges_without_room: Size = 0, saw_edits: Bool = false }

pub fn Run.new(take tree: Tree, goal: Goal, spare: Spare, limit: Size?) -> Run {
  Run { tree, goal, spare, budget: Budget(limit), step_size: spare }
}

pub fn Run.survey(self) -> Survey { Survey(@tree.outline(), @goal) }

// Calls `pause` after each step, with the file unlocked.
pub fn Run.finish<E>(edit self, pause: fn() fails E) -> Ending {
  // Every write is charged to the budget, so what's reported as spent is never too low.
  claim io.File.write_at.calls.size <= @budget.spent - old @budget.spent
  claim if old @budget.limit is some(limit) {
    io.File.write_at.calls.size <= limit - old @budget.spent
  }

  loop {
    surveyed = @survey()
    var pass = Pass { plan: Plan(surveyed, @spare), holes: Holes(surveyed) }
    steps_before = @steps
    @make_pass(edit pass, pause) catch OverBudget(e) { return :over_budget(e.needed) }

    // A pass can open up room for another. But edits could supply new work forever.
    if @steps == steps_before or pass.saw_edits {
      return if pass.ranges_without_room > 0 {
        :no_room(pass.ranges_without_room)
      } else {
        :finished
      }
    }
  }
}

fn Run.make_pass<E>(edit self, edit pass: Pass, pause: fn() fails E) {
  while pass.plan.next(@budget) is some(planned) {
    @allow_spares(edit pass.holes)
    leaves = @movable_leaves(edit pass, planned)
    if leaves.is_empty() { continue }

    stretch = Stretch { from: leaves[0].key, last: leaves[leaves.size - 1].key }
    match placement.choose(pass.holes, @candidate(stretch, leaves), @goal.range) {
      :at(first_page) => @move(edit pass, stretch, first_page, pause)
      :no_gain => {}
      :no_room => pass.ranges_without_room += 1
    }
  }
}

// The file may only grow until it has the spare pages.
fn Run.allow_spares(edit self, edit holes: Holes) {
  (page_count, in_use) = @tree.edit_space((edit space) => (space.page_count, space.pages_in_use()))
  holes.extend_to(max(page_count, in_use + @spare))
}

// Edits since the plan was made may have settled some of a stretch. This returns its first leaves
// that can still be moved, and puts back what follows the next settled one.
fn Run.movable_leaves(edit self, edit pass: Pass, stretch: Stretch) -> List<Child> {
  leaves = @tree.leaves_from(stretch.from, leaf => leaf.key <= stretch.last)
  start =
    leaves.find_where(leaf => leaf.key >= stretch.from and pass.holes.has(leaf.page)) else return []

  rest = leaves[start..]
  count = rest.find_where(leaf => not pass.holes.has(leaf.page)) else return rest
  pass.plan.put_back(Stretch { from: rest[count].key, last: stretch.last })
  rest[..count]
}

fn Run.candidate(edit self, stretch: Stretch, leaves: [Child]) -> Candidate {
  bytes = ranges.bytes_in(leaves)
  leaves_packed = if bytes > @goal.range * @goal.target {
    bytes.ceil_div(@goal.target)
  } else {
    rows = leaves.flat_map(leaf => @tree.rows(leaf))
    pack.pack(rows, @goal.target, rows.size).leaves.size
  }

  previous = @tree.leaf_before(stretch.from)
  next = @tree.leaf_after(stretch.last)
  var around = copy leaves
  if previous is some(leaf) { around.insert(0, leaf) }
  if next is some(leaf) { around.push(leaf) }

  Candidate {
    leaves_now: leaves.size,
    leaves_packed,
    jumps_now: survey.jumps(around),
    previous: previous?.page,
    next: next?.page,
  }
}

// Places a stretch from `first_page` on. If the hole ends or someone edits the tree first, what's
// left goes back to be placed afresh.
fn Run.move<E>(
  edit self,
  edit pass: Pass,
  stretch: Stretch,
  first_page: PageNumber,
  pause: fn() fails E,
) {
  var rest: Stretch? = stretch, next_page = first_page
  while rest is some(remaining) and pass.holes.starting_at(next_page) is some(hole) {
    progress = @commit_step(remaining, next_page, hole.size)
    pass.holes.fill(next_page, progress.placed)
    next_page += progress.placed
    rest = progress.rest

    if @tree.give_way(pause) {
      pass.holes = Holes(@survey())
      pass.saw_edits = true
      break
    }

    @allow_spares(edit pass.holes)
  }

  if rest is some(remaining) { pass.plan.put_back(remaining) }
}

// A step's cost is only known once it has been worked out, so one that's too dear is tried again at
// half the size.
fn Run.commit_step(edit self, stretch: Stretch, first_page: PageNumber, room: Size) -> Progress {
  loop {
    progress = step.place(edit @tree, stretch, @goal.target, first_page, min(@step_size, room))
    @tree.commit(edit @budget) catch OverBudget(refusal) {
      @tree.discard()
      if progress.placed == 1 { fail refusal }
      @step_size = progress.placed / 2
      continue
    }

    @steps += 1
    return progress
  }
}
