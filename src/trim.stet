// A trim, which gives free pages back at the end of a run. It moves only what lies past the last
// settled leaf, and makes no slide, so it leaves a stopped shrink's in the header as it is.
import ./budget { OverBudget, pays_for_writes }
import ./compaction { Layout, Move }
import ./job { Ending, Job }
import ./mover { Moved, Mover }
import ./outline { Outline, marks_following }
import ./survey { Goal, Survey }
import ./tree { Tree }
import ./trim_plan

pub data Trim {
  goal: Goal,         // the run's, which says what's settled
  keep: Size,         // the free pages to leave
  most_leaves: Size,  // if the tree outgrows this, the moves are left to the next run
}

// Calls `pause` between steps, with the file unlocked.
pub fn Trim.finish<E>(self, edit job: Job, pause: fn() fails E) -> Ending {
  claim pays_for_writes(old job.budget, job.budget)

  job.restore_step_size()
  var mover = Mover()
  loop {
    @make_pass(edit job, edit mover, pause) catch OverBudget(refusal) {
      return :over_budget(refusal.needed)
    }

    if not mover.go_back() { break }
  }

  job.tree.cut_leftovers()
  :finished
}

// A step may only clear the way for another, which edits could block again each time. So a pass
// ends if they come before it has cut anything more, or if they lengthen the file.
fn Trim.make_pass<E>(self, edit job: Job, edit mover: Mover, pause: fn() fails E) {
  claim pays_for_writes(old job.budget, job.budget)

  // Its moves are planned for it, from the latest survey.
  claim before Mover.move(_, _, moves, _, _, _) {
    moves.is_empty()
      or (last trim_plan.moves(surveyed, _, _) returned planned
        and moves == planned
        and surveyed.goal == @goal
        and last Tree.outline returned found
        and surveyed.outline == found)
  }

  var outline = job.tree.outline()
  loop {
    invariant pays_for_writes(old job.budget, job.budget)
    invariant last Tree.outline returned found and outline == found

    layout = Layout(outline, @keep)
    moves = @next_moves(outline, layout, job.spare)
    if moves.is_empty() and not layout.has_free_tail() { return }

    cut_before = job.pages_cut
    moved = move_or_cut(edit job, edit mover, moves, layout, pause)
    match moved.others {
      :changed_nothing => {}
      :edited => if job.pages_cut == cut_before { return }
      :lengthened_file => return
    }

    outline = take moved.outline
  }
}

fn Trim.next_moves(self, take found: Outline, layout: Layout, spare: Size) -> List<Move> {
  proved require marks_following(layout.pages, found.leaves)

  if found.leaves.size > @most_leaves { return [] }
  trim_plan.moves(Survey(found, @goal), layout, longest: max(@goal.range, spare))
}

// A move may be too large for every night's budget, and mustn't keep the free pages past it from
// being cut off. If the cut is too much as well, it's still the move's writes that are reported.
fn move_or_cut<E>(
  edit job: Job,
  edit mover: Mover,
  moves: [Move],
  layout: Layout,
  pause: fn() fails E,
) -> Moved {
  claim pays_for_writes(old job.budget, job.budget)

  cut_before = job.pages_cut
  mover.move(edit job, moves, layout.end, keep_slide, pause) catch OverBudget(refusal) {
    if not layout.has_free_tail() or job.pages_cut > cut_before { fail refusal }
    mover.move(edit job, [], layout.end, keep_slide, pause) catch OverBudget(_) { fail refusal }
  }
}

fn keep_slide(edit _tree: Tree, _rest: [Move]) {}
