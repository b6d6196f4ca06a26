// A shrink. It moves pages toward the front of the file, one committed step at a time, and each
// step cuts off the free pages that are then at the end. A run's trim is a shrink that leaves
// settled leaves alone.
import io
import ./budget { OverBudget, pays_for_writes }
import ./compaction { Layout, Move }
import ./job { Ending, Job, Spare }
import ./outline { Outline }
import ./pacing { Pacing }
import ./page { PageNumber }
import ./survey { Goal, Survey }
import ./tree { Tree }
import ./trim_plan

pub type Shrink {
  pub readonly job: Job,
  goal: Goal? = none,         // only a trim has one, which says what's settled
  most_leaves: Size? = none,  // and it leaves its moves to the next run if the tree outgrows this
  keep: Size,
}

// One way through the file: the rest of a slide that's under way, then the pages that can fill
// holes, and then a slide for the leaves that are still past the new end.
type Pass {
  slide_next: PageNumber?,  // during a slide, the page that it fills next
  has_begun_slide: Bool = false,
  pacing: Pacing = :each_step,
}

pub fn Shrink.new(take tree: Tree, keep: Size, spare: Spare, limit: Size?) -> Shrink {
  Shrink { job: Job(tree, spare, limit), keep }
}

pub fn Shrink.for_run(take job: Job, goal: Goal, most_leaves: Size, keep: Size) -> Shrink {
  job.restore_step_size()
  Shrink { job, goal, most_leaves, keep }
}

pub fn Shrink.outline(self) -> Outline { @job.tree.outline() }

// Trims the file if a run's repacking has finished, and returns how the whole run ends.
pub fn Shrink.finish_run<E>(edit self, repacking: Ending, pause: fn() fails E) -> Ending {
  claim pays_for_writes(old @job.budget, @job.budget)

  // A run that stopped in its repacking gives nothing back.
  claim if repacking is :over_budget(_) {
    io.File.write_at never called and io.File.resize never called
  }

  if repacking is :over_budget(_) { return repacking }

  trimming = @finish(pause)
  if trimming == :finished { repacking } else { trimming }
}

fn Shrink.is_trim(self) -> Bool { @goal is not none }

// Calls `pause` between steps, with the file unlocked.
pub fn Shrink.finish<E>(edit self, pause: fn() fails E) -> Ending {
  claim pays_for_writes(old @job.budget, @job.budget)

  // A second pass takes what edits freed behind the first. But they could supply new work forever.
  for _ in 0..2 {
    invariant pays_for_writes(old @job.budget, @job.budget)

    var pass = Pass { slide_next: @slide_to_resume() }
    @make_pass(edit pass, pause) catch OverBudget(refusal) { return :over_budget(refusal.needed) }
    if not pass.pacing.has_seen_edits() { break }
  }

  @job.tree.cut_leftovers()
  :finished
}

// Each step shortens the file or takes a slide further, so a pass ends unless edits lengthen the
// file. They only do that once they've used up its free pages, and then the pass ends too.
// A trim's step may only clear the way for another, which edits could block again each time. So its
// pass also ends if they come before it has cut anything more.
fn Shrink.make_pass<E>(edit self, edit pass: Pass, pause: fn() fails E) {
  claim pays_for_writes(old @job.budget, @job.budget)

  // A trim's moves are planned for it, from the latest survey.
  claim before Shrink.move(_, _, moves, _, _) {
    if old @goal is some(goal) {
      moves.is_empty()
        or (last trim_plan.moves(surveyed, _, _) returned planned
          and moves == planned
          and surveyed.goal == goal
          and last Shrink.outline returned found
          and surveyed.outline == found)
    }
  }

  var outline = @outline()
  loop {
    invariant pays_for_writes(old @job.budget, @job.budget)
    invariant last Shrink.outline returned found and outline == found

    layout = Layout(outline, @keep)
    moves = if @most_leaves is some(most) and outline.leaves.size > most {
      []
    } else if @goal is some(goal) {
      trim_plan.moves(Survey(outline, goal), layout, longest: max(goal.range, @job.spare))
    } else {
      pass.next_moves(layout)
    }

    if moves.is_empty() and not layout.has_free_tail() { return }

    cut_before = @job.pages_cut
    was_edited = @move(edit pass, moves, layout.end, pause) catch OverBudget(refusal) {
      // A trim's next move may be too large for every night's budget, and mustn't hold up the cut.
      if not (@is_trim() and layout.has_free_tail() and @job.pages_cut == cut_before) {
        fail refusal
      }

      @move(edit pass, [], layout.end, pause) catch OverBudget(_) { fail refusal }
    }

    pages_left = layout.pages.size - (@job.pages_cut - cut_before)

    noticed = Clock.monotonic()
    outline = @outline()
    if was_edited { pass.pacing.note_edits(noticed, outline, @job.budget.spent) }

    if outline.page_count > pages_left { return }
    if @is_trim() and was_edited and @job.pages_cut == cut_before { return }
  }
}

// With no budget, a stopped slide is taken up from far enough back to be the only one, so that no
// leaf moves twice.
fn Shrink.slide_to_resume(self) -> PageNumber? {
  next = try @job.tree.slide_next
  if @job.budget.limit is not none { return next }
  min(next, try Layout(@outline(), @keep).slide_start())
}

// A slide that's under way comes first. It has split a range in two, which filling the hole between
// would keep apart, and starting over for each page that's freed behind it might never reach the
// end.
fn Pass.next_moves(edit self, layout: Layout) -> List<Move> {
  if @slide_next is some(next) {
    rest = layout.slide(next)
    if not rest.is_empty() { return rest }
    @slide_next = none
  }

  fills = layout.fill_holes()
  if not fills.is_empty() or @has_begun_slide { return fills }

  start = layout.slide_start() else return []
  @slide_next = start
  @has_begun_slide = true
  layout.slide(start)
}

// Makes steps until the moves are done, or returns true as soon as someone else changes the tree.
// With no moves, its one step only cuts.
fn Shrink.move<E>(
  edit self,
  edit pass: Pass,
  moves: [Move],
  end: Size,
  pause: fn() fails E,
) -> Bool {
  claim pays_for_writes(old @job.budget, @job.budget)

  var rest = moves
  loop {
    invariant pays_for_writes(old @job.budget, @job.budget)

    pass.pacing.begin_step()
    rest = rest[@commit_step(rest, end, is_slide: pass.slide_next is not none)..]
    pass.slide_next = @job.tree.slide_next
    if pass.pacing.is_pause_due(@job.budget.spent) and @job.tree.give_way(pause) { return true }
    if rest.is_empty() { return false }
  }
}

// Makes the first few moves, and returns how many. A step's writes are only known once it has been
// worked out, so one that has too many is tried again at half the size.
fn Shrink.commit_step(edit self, moves: [Move], end: Size, is_slide: Bool) -> Size {
  claim pays_for_writes(old @job.budget, @job.budget)

  loop {
    count = count_within(moves, @job.step_size)
    relocate(edit @job.tree, moves[..count])
    cut = @job.tree.cut_toward(end)
    if not @is_trim() {
      @job.tree.slide_next = if is_slide { moves.get(count)?.to } else { none }
    }

    @job.commit(pages_cut: cut) catch OverBudget(refusal) {
      @job.tree.discard()
      if count <= 1 { fail refusal }
      @job.halve_step(moves[..count].sum(move => move.size))
      continue
    }

    return count
  }
}

// How many of the first moves take no more than this many pages. The very first always counts.
fn count_within(moves: [Move], pages: Size) -> Size {
  var total = 0
  for at, move in moves {
    total += move.size
    if at > 0 and total > pages { return at }
  }

  moves.size
}

// Each page goes to a free one, or to one that an earlier move has left.
fn relocate(edit tree: Tree, moves: [Move]) {
  // A bookmark that edits have left on a free page mustn't come to mark the leaf that's put there.
  if tree.bookmark is some(marked) and tree.is_free(marked) { tree.bookmark = none }

  var vacated = Set<PageNumber>()
  for move in moves.flat_map(whole => whole.page_by_page()) {
    if not vacated.has(move.to) and not tree.claim_page(move.to) {
      panic("a shrink writes over no page that's in use")
    }

    tree.move_page(tree.node(move.from), move.from, move.to)
    _ = vacated.swap_remove(move.to)
    vacated.add(move.from)

    // The bookmark is all that keeps a short extent settled, so it goes with its leaf.
    if tree.bookmark == move.from { tree.bookmark = move.to }
  }

  for number in vacated { tree.release(number) }
}
