// Carries out the moves of a shrink or a trim, one committed step at a time. Each step also cuts
// off the free pages that are then at the file's end.
import ./budget { OverBudget, pays_for_writes }
import ./compaction { Move }
import ./job { Job }
import ./outline { Outline }
import ./pacing { Pacing }
import ./page { PageNumber }
import ./tree { Tree }

// It goes through the file once or twice, and each time is a *pass*.
pub type Mover { pacing: Pacing = :each_step, is_second_pass: Bool = false }

// What other commands did while some moves were being made.
pub type Others = changed_nothing | edited | lengthened_file

// The outline is as the file is now, for planning the next moves.
pub data Moved { outline: Outline, others: Others }

pub fn Mover.new() -> Mover { Mover {} }

// Begins a second pass, and returns true, if edits may have freed pages behind the first. There's
// no third, as they could supply new work forever.
pub fn Mover.go_back(edit self) -> Bool {
  if @is_second_pass or not @pacing.has_seen_edits() { return false }

  @is_second_pass = true
  @pacing = :each_step
  true
}

// Makes steps until the moves are done or someone else changes the tree, and cuts the file to no
// fewer than `end` pages. With no moves, its one step only cuts. Before each commit, `note_rest` is
// given the moves that the step leaves, which it can record in the header.
pub fn Mover.move<E>(
  edit self,
  edit job: Job,
  moves: [Move],
  end: Size,
  note_rest: fn(edit Tree, [Move]),
  pause: fn() fails E,
) -> Moved {
  claim pays_for_writes(old job.budget, job.budget)

  var rest = moves
  loop {
    invariant pays_for_writes(old job.budget, job.budget)

    @pacing.begin_step()
    rest = rest[commit_step(edit job, rest, end, note_rest)..]
    pages_left = job.tree.page_count()
    if @pacing.is_pause_due(job.budget.spent) and job.tree.give_way(pause) {
      outline = @catch_up(job)
      others = if outline.page_count > pages_left { Others.lengthened_file } else { :edited }
      return Moved { outline, others }
    }

    if rest.is_empty() {
      return Moved { outline: job.tree.outline(), others: :changed_nothing }
    }
  }
}

fn Mover.catch_up(edit self, job: Job) -> Outline {
  noticed = Clock.monotonic()
  outline = job.tree.outline()
  @pacing.note_edits(noticed, outline, job.budget.spent)
  outline
}

// Makes as many of the first moves as a step can afford, and returns how many.
fn commit_step(edit job: Job, moves: [Move], end: Size, note_rest: fn(edit Tree, [Move])) -> Size {
  claim pays_for_writes(old job.budget, job.budget)

  loop {
    count = count_within(moves, job.step_size)
    relocate(edit job.tree, moves[..count])
    cut = job.tree.cut_toward(end)
    note_rest(edit job.tree, moves[count..])

    job.commit(pages_cut: cut) catch OverBudget(refusal) {
      job.tree.discard()
      if count <= 1 { fail refusal }
      job.halve_step(moves[..count].sum(move => move.size))
      continue
    }

    return count
  }
}

// How many of the first moves take no more than this many pages. The very first always counts.
fn count_within(moves: [Move], pages: Size) -> Size {
  var total = 0
  for at, move in moves {
    total += move.size
    if at > 0 and total > pages { return at }
  }

  moves.size
}

// Each page goes to a free one, or to one that an earlier move has left.
fn relocate(edit tree: Tree, moves: [Move]) {
  // A bookmark that edits have left on a free page mustn't come to mark the leaf that's put there.
  if tree.bookmark is some(marked) and tree.is_free(marked) { tree.bookmark = none }

  var vacated = Set<PageNumber>()
  for move in moves.flat_map(whole => whole.page_by_page()) {
    if not vacated.has(move.to) and not tree.claim_page(move.to) {
      panic("a move writes over no page that's in use")
    }

    tree.move_page(tree.node(move.from), move.from, move.to)
    _ = vacated.swap_remove(move.to)
    vacated.add(move.from)

    // The bookmark is all that keeps a short extent settled, so it goes with its leaf.
    if tree.bookmark == move.from { tree.bookmark = move.to }
  }

  for number in vacated { tree.release(number) }
}
