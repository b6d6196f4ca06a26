// A run of the defragmenter. It works in passes: each surveys the tree, and goes through the ranges
// that need work, one committed step at a time.
import io
import ./budget { OverBudget, pays_for_writes }
import ./eviction
import ./holes { Hole, Holes, marks_settled }
import ./job { Ending, Job, Spare }
import ./pacing { Pacing }
import ./pack
import ./page { Child, PageNumber }
import ./pager { Pager }
import ./placement { Candidate }
import ./plan { Plan }
import ./ranges
import ./scatter { Added }
import ./step { Progress, Stretch }
import ./survey { Goal, Survey }
import ./tree { Tree }
import ./trim { Trim }
import ./work_bound { WorkBound }

pub type Run {
  pub readonly job: Job,
  goal: Goal,
  pages_at_start: Size,
  pub readonly added: Added = Added {},
  pages_added: Int = 0,  // to those in use, by its own steps
}
  // Wherever a run with a budget stops, the jumps that its steps have added are within the limit.
  claim if @job.budget.limit is not none { @added.jumps <= @added.leaves.abs() + 5 }

type Pass {
  plan: Plan,
  holes: Holes,
  bound: WorkBound,
  pacing: Pacing = :each_step,
  is_whole_tree: Bool,  // no leaf was settled when it began
  ranges_without_room: Size = 0,
}

fn Pass.new(surveyed: Survey, spare: Spare) -> Pass {
  Pass {
    plan: Plan(surveyed, spare),
    holes: Holes(surveyed),
    bound: WorkBound(surveyed.outline.leaves),
    is_whole_tree: not surveyed.is_settled.has(true),
  }
}

// A step that has been worked out in the tree's memory, and may yet be refused.
type Draft {
  progress: Progress,
  in_use_before: Size,  // the pages that were in use before this step
  packs_branches: Bool = false,
}

type Refusal = too_many_jumps | over_budget(needed: Size)

pub fn Run.new(take tree: Tree, goal: Goal, spare: Spare, limit: Size?) -> Run {
  Run { pages_at_start: tree.page_count(), job: Job(tree, spare, limit), goal }
}

pub fn Run.survey(self) -> Survey { Survey(@job.tree.outline(), @goal) }

// Calls `pause` between steps, with the file unlocked.
pub fn Run.finish<E>(edit self, pause: fn() fails E) -> Ending {
  // Every write is charged to the budget, so what's reported as spent is never too low.
  claim io.File.write_at.calls.size <= @job.budget.spent - old @job.budget.spent
  claim if old @job.budget.limit is some(limit) {
    io.File.write_at.calls.size <= limit - old @job.budget.spent
  }

  // Each step goes by the latest survey, which was made after any edits that the run has seen.
  claim before Run.commit_step(_, _, holes, _, _) {
    last Run.survey returned surveyed and marks_settled(holes.is_fixed, surveyed)
  }

  claim before Run.commit_step(_, _, _, _, _) {
    after Tree.give_way(_, _) returned true { Run.survey returned _ }
  }

  // A step only counts as part of a sweep if its pass began with nothing settled.
  claim before Run.commit_step(_, _, _, _, is_whole_tree) {
    if is_whole_tree {
      last Plan.new(surveyed, _) returned _ and not surveyed.is_settled.has(true)
    }
  }

  loop {
    invariant pays_for_writes(old @job.budget, @job.budget)

    var pass = Pass(@survey(), @job.spare)
    steps_before = @job.steps
    @make_pass(edit pass, pause) catch Refusal(refusal) {
      return match refusal {
        :over_budget(needed) => :over_budget(needed)
        // Going on to another range would lose the bookmark, which the next run needs.
        :too_many_jumps => ending_without(ranges.worst_first(@survey()).size)
      }
    }

    // A pass can open up room for another. But edits could supply new work forever.
    if @job.steps == steps_before or pass.pacing.has_seen_edits() {
      return ending_without(pass.ranges_without_room)
    }
  }
}

// Trims the file if the repacking has finished, and returns how the whole run ends.
pub fn Run.trim<E>(edit self, repacking: Ending, keep: Size, pause: fn() fails E) -> Ending {
  claim pays_for_writes(old @job.budget, @job.budget)

  // A run that stopped in its repacking gives nothing back.
  claim if repacking is :over_budget(_) {
    io.File.write_at never called and io.File.resize never called
  }

  if repacking is :over_budget(_) { return repacking }

  most_leaves = work_bound.most_leaves_to_trim(@pages_at_start, @added.leaves)
  trimming = Trim { goal: @goal, keep, most_leaves }.finish(edit @job, pause)
  if trimming == :finished { repacking } else { trimming }
}

fn ending_without(ranges_left: Size) -> Ending {
  if ranges_left > 0 { :no_room(ranges_left) } else { :finished }
}

// The holes leave out what the latest survey found settled. With none since, they're as at first.
spec fn follows_surveys(holes: Holes, at_first: Holes) -> Bool {
  if Run.survey called {
    last Run.survey returned surveyed and marks_settled(holes.is_fixed, surveyed)
  } else {
    holes.is_fixed == at_first.is_fixed
  }
}

spec fn has_surveyed_edits() -> Bool {
  after Tree.give_way(_, _) returned true { Run.survey returned _ }
}

fn Run.make_pass<E>(edit self, edit pass: Pass, pause: fn() fails E) {
  claim before Run.commit_step(_, _, _, _, _) { has_surveyed_edits() }
  claim pays_for_writes(old @job.budget, @job.budget)
  claim before Run.commit_step(_, _, holes, _, _) { follows_surveys(holes, old pass.holes) }

  while pass.bound.allows_step() and pass.plan.next(@job.budget) is some(planned) {
    invariant pays_for_writes(old @job.budget, @job.budget)
    invariant follows_surveys(pass.holes, old pass.holes) and has_surveyed_edits()

    @allow_spares(edit pass.holes)
    leaves = @movable_leaves(edit pass, planned)
    if leaves.is_empty() { continue }

    stretch = stretch_of(leaves)
    candidate = @candidate(pass, stretch, leaves)
    match placement.choose(pass.holes, candidate, @goal.range) {
      :at(first_page) => @move(edit pass, stretch, first_page, pause)
      :no_gain => {}
      :no_room => pass.ranges_without_room += 1
    }
  }
}

// The file may only grow until it has the spare pages.
fn Run.allow_spares(edit self, edit holes: Holes) {
  holes.extend_to(max(@job.tree.page_count(), @job.tree.pages_in_use() + @job.spare))
}

// Edits since the plan was made may have settled or flooded parts of a stretch. This returns the
// first of the stretches that lie between those, and puts back the others.
fn Run.movable_leaves(edit self, edit pass: Pass, stretch: Stretch) -> List<Child> {
  leaves = @job.tree.leaves_from(stretch.from, leaf => leaf.key <= stretch.last)
  movable = leaves
    .split_where(leaf => leaf.key < stretch.from or not pass.can_move(leaf))
    .filter(between => not between.is_empty())

  first = movable.first() else return []
  for later in reverse movable[1..] { pass.plan.put_back(stretch_of(later)) }
  first
}

fn Pass.can_move(self, leaf: Child) -> Bool {
  not @holes.is_settled(leaf.page) and not @bound.is_flooded(leaf.key)
}

fn stretch_of(leaves: [Child]) -> Stretch {
  Stretch { from: leaves[0].key, last: leaves[leaves.size - 1].key }
}

fn Run.candidate(edit self, pass: Pass, stretch: Stretch, leaves: [Child]) -> Candidate {
  // An exact count reads every leaf, which is too much work to do again after each edit.
  bytes = ranges.bytes_in(leaves)
  leaves_packed = if bytes > @goal.range * @goal.target or pass.bound.was_interrupted(stretch) {
    bytes.ceil_div(@goal.target)
  } else {
    rows = leaves.flat_map(leaf => @job.tree.rows(leaf))
    pack.pack(rows, @goal.target, rows.size).leaves.size
  }

  around = @job.tree.neighbors(stretch.from, stretch.last)
  in_use = @job.tree.pages_in_use()
  Candidate {
    leaves_now: leaves.size,
    leaves_packed,
    jumps_now: around.jumps_through(leaves.map(leaf => leaf.page)),
    previous: around.previous,
    next: around.next,
    is_resumed: pass.plan.is_resumed(stretch),
    pages_allowed: in_use - leaves.size + leaves_packed + @job.spare,
  }
}

// Places a stretch from `first_page` on. If the hole ends or someone edits the tree first, what's
// left goes back to be placed afresh.
fn Run.move<E>(
  edit self,
  edit pass: Pass,
  stretch: Stretch,
  first_page: PageNumber,
  pause: fn() fails E,
) {
  claim pays_for_writes(old @job.budget, @job.budget)
  claim before Run.commit_step(_, _, holes, _, _) { follows_surveys(holes, old pass.holes) }
  claim before Run.commit_step(_, _, _, _, _) { has_surveyed_edits() }
  claim if succeeds {
    follows_surveys(pass.holes, old pass.holes) and has_surveyed_edits()
  }

  var rest: Stretch? = stretch, next_page = first_page
  while pass.bound.allows_step()
      and rest is some(remaining)
      and pass.holes.starting_at(next_page) is some(hole) {
    invariant pays_for_writes(old @job.budget, @job.budget)

    pass.pacing.begin_step()
    progress = @commit_step(remaining, pass.holes, hole, pass.is_whole_tree)
    pass.holes.fill(next_page, progress.placed)
    pass.bound.note_step(next_page, progress)
    (rest, next_page) = (progress.rest, next_page + progress.placed)

    if @pause_if_due(edit pass, stretch, is_finished: rest is none, pause) {
      @catch_up(edit pass, rest)
      break
    }

    @allow_spares(edit pass.holes)
  }

  if rest is some(remaining) { pass.plan.put_back(remaining) }
}

// Follows a step in this stretch. Returns true if someone else has changed the tree.
fn Run.pause_if_due<E>(
  edit self,
  edit pass: Pass,
  stretch: Stretch,
  is_finished: Bool,
  pause: fn() fails E,
) -> Bool {
  if is_finished and pass.bound.shares_pause(stretch, @job.spare) { return false }

  pass.bound.note_pause()
  pass.pacing.is_pause_due(@job.budget.spent) and @job.tree.give_way(pause)
}

// Brings a pass up to date with edits that came when `rest` was left of its stretch.
fn Run.catch_up(self, edit pass: Pass, rest: Stretch?) {
  noticed = Clock.monotonic()
  surveyed = @survey()
  pass.holes = Holes(surveyed, pass.bound.filled)
  pass.bound.note_edits(surveyed.outline.leaves)
  if rest is some(left) { pass.bound.note_interrupted(left) }
  pass.pacing.note_edits(noticed, surveyed.outline, @job.budget.spent)
}

// A step's writes and jumps are only known once it has been worked out, so one that has too many is
// tried again smaller. This fails with the Refusal of the smallest.
fn Run.commit_step(
  edit self,
  stretch: Stretch,
  holes: Holes,
  hole: Hole,
  is_whole_tree: Bool,
) -> Progress {
  proved require holes.all.has(hole)

  // A settled leaf is never moved out of the way, repacked or written over.
  claim before eviction.move_aside(_, number, _) { not holes.is_settled(number) }
  claim before Tree.move_page(_, node, from, _) { node is :branch(_) or not holes.is_settled(from) }
  claim before Tree.commit(_, _) {
    last step.place returned progress
      and every number in progress.sources { not holes.is_settled(number) }
  }

  claim before Pager.commit(_, _, pages, _, _) {
    every written in pages { not holes.is_settled(written.number) }
  }

  // Nothing is committed before the limit on jumps has been checked.
  claim before Tree.commit(_, _) {
    (is_whole_tree and old @job.budget.limit is none) or last Added.is_allowed(_) returned true
  }

  claim if succeeds and not (is_whole_tree and old @job.budget.limit is none) {
    @added.jumps <= @added.leaves.abs() + 5
  }

  claim if succeeds { @added == (old @added).plus(result.added) }
  claim if succeeds {
    last step.place returned progress
      and @added.jumps == old @added.jumps + progress.added.jumps
      and @added.leaves == old @added.leaves + progress.added.leaves
  }

  claim pays_for_writes(old @job.budget, @job.budget)

  var draft = @draft_step(stretch, hole)
  while @try_commit(draft, holes, is_whole_tree) is some(refusal) {
    invariant last step.place returned progress and draft.progress == progress
    invariant pays_for_writes(old @job.budget, @job.budget) and @added == old @added

    draft = @redraft(draft, refusal, stretch, hole) else fail refusal
  }

  draft.progress
}

// Places leaves in the hole, and packs their branches if that's needed.
fn Run.draft_step(edit self, stretch: Stretch, hole: Hole) -> Draft {
  var draft = @draft_unpacked(stretch, hole)

  // Splits leave branches half full, which mustn't take more pages than repacking has saved.
  if @pages_added_with(draft) > max(@added.leaves + draft.progress.added.leaves, 0) {
    @job.tree.pack_branches(stretch.from)
    draft.packs_branches = true
  }

  draft
}

fn Run.draft_unpacked(edit self, stretch: Stretch, hole: Hole) -> Draft {
  in_use_before = @job.tree.pages_in_use()
  most_leaves = min(@job.step_size, hole.size)
  progress = step.place(edit @job.tree, stretch, @goal.target, hole.start, most_leaves)
  Draft { progress, in_use_before }
}

// The pages that the run's own steps have added to those in use, counting this one.
fn Run.pages_added_with(edit self, draft: Draft) -> Int {
  @pages_added + @job.tree.pages_in_use() - draft.in_use_before
}

// Discards a draft that was refused, and makes a smaller one if there's any. The smallest places
// one leaf and packs no branches, which saves writes but no jumps.
fn Run.redraft(edit self, refused: Draft, why: Refusal, stretch: Stretch, hole: Hole) -> Draft? {
  @job.tree.discard()
  @job.halve_step(refused.progress.placed)
  if refused.progress.placed > 1 { return @draft_step(stretch, hole) }
  if refused.packs_branches and why is :over_budget(_) { return @draft_unpacked(stretch, hole) }
  none
}

// Commits a draft and counts what it added, or else writes nothing and says why.
fn Run.try_commit(edit self, draft: Draft, holes: Holes, is_whole_tree: Bool) -> Refusal? {
  claim pays_for_writes(old @job.budget, @job.budget)
  claim if succeeds {
    @added == if result is none { (old @added).plus(draft.progress.added) } else { old @added }
  }

  if draft.progress.sources.any(number => holes.is_settled(number))
      or @job.tree.would_write(number => holes.is_settled(number)) {
    panic("a step keeps away from settled leaves")
  }

  // A sweep of the whole tree ends with no jumps, so it may add any number on the way.
  is_sweep = is_whole_tree and @job.budget.limit is none
  added = @added.plus(draft.progress.added)
  if not is_sweep and not added.is_allowed() { return :too_many_jumps }
  @job.commit() catch OverBudget(refusal) { return :over_budget(refusal.needed) }

  @added = added
  @pages_added = @pages_added_with(draft)
  none
}
