// A shrink. It moves pages toward the front of the file, settled leaves included, until the file
// has no more free pages than it's to keep.
import ./budget { OverBudget, pays_for_writes }
import ./compaction { Layout, Move }
import ./job { Ending, Job, Spare }
import ./mover { Mover }
import ./outline { Outline }
import ./page { PageNumber }
import ./tree { Tree }

pub type Shrink { pub readonly job: Job, keep: Size }

// How far a pass has come. It takes the rest of a slide that's under way, then the pages that can
// fill holes, and then a slide for the leaves that are still past the new end.
type Pass {
  slide_next: PageNumber?,  // during a slide, the page that it fills next
  has_begun_slide: Bool = false,
}

pub fn Shrink.new(take tree: Tree, keep: Size, spare: Spare, limit: Size?) -> Shrink {
  Shrink { job: Job(tree, spare, limit), keep }
}

pub fn Shrink.outline(self) -> Outline { @job.tree.outline() }

// Calls `pause` between steps, with the file unlocked.
pub fn Shrink.finish<E>(edit self, pause: fn() fails E) -> Ending {
  claim pays_for_writes(old @job.budget, @job.budget)

  var mover = Mover()
  loop {
    invariant pays_for_writes(old @job.budget, @job.budget)

    @make_pass(edit mover, pause) catch OverBudget(refusal) { return :over_budget(refusal.needed) }
    if not mover.go_back() { break }
  }

  @job.tree.cut_leftovers()
  :finished
}

// Each step shortens the file or takes a slide further, so a pass ends unless edits lengthen the
// file. They only do that once they've used up its free pages, and then the pass ends too.
fn Shrink.make_pass<E>(edit self, edit mover: Mover, pause: fn() fails E) {
  claim pays_for_writes(old @job.budget, @job.budget)

  var outline = @outline(), pass = Pass { slide_next: @slide_to_resume(outline) }
  loop {
    invariant pays_for_writes(old @job.budget, @job.budget)

    layout = Layout(outline, @keep)
    moves = pass.next_moves(layout)
    if moves.is_empty() and not layout.has_free_tail() { return }

    is_slide = pass.slide_next is not none
    moved = mover.move(edit @job, moves, layout.end, (edit tree, rest) => {
      pass.slide_next = if is_slide { rest.first()?.to } else { none }
      tree.slide_next = pass.slide_next
    }, pause)

    if moved.others == :lengthened_file { return }
    outline = take moved.outline
  }
}

// With no budget, a stopped slide is taken up from far enough back to be the only one, so that no
// leaf moves twice.
fn Shrink.slide_to_resume(self, found: Outline) -> PageNumber? {
  next = try @job.tree.slide_next
  if @job.budget.limit is not none { return next }
  min(next, try Layout(found, @keep).slide_start())
}

// A slide that's under way comes first. It has split a range in two, which filling the hole between
// would keep apart, and starting over for each page that's freed behind it might never reach the
// end.
fn Pass.next_moves(edit self, layout: Layout) -> List<Move> {
  if @slide_next is some(next) {
    rest = layout.slide(next)
    if not rest.is_empty() { return rest }
    @slide_next = none
  }

  fills = layout.fill_holes()
  if not fills.is_empty() or @has_begun_slide { return fills }

  start = layout.slide_start() else return []
  @slide_next = start
  @has_begun_slide = true
  layout.slide(start)
}
