// What runs, shrinks and trims have in common: a tree that they change one committed step at a
// time, within a budget. A run and its trim are one job.
import ./budget { Budget, pays_for_writes }
import ./page
import ./tree { Tree }

// The most leaves that one step places, and so the most free pages that it needs.
pub type Spare = Int where 1 <= it <= page.max_page_count, "must be from 1 to 4294967295"

pub type Ending =
  | finished
  | no_room(ranges: Size)      // some ranges found no hole, or none within the limit on jumps
  | over_budget(needed: Size)  // even a step of one leaf would write more than is left

pub type Job {
  pub tree: Tree,
  pub readonly spare: Spare,
  pub readonly step_size: Size,  // `spare`, unless a step has just been refused
  pub readonly budget: Budget,
  pub readonly steps: Size = 0,
  pub readonly pages_cut: Size = 0,
}

pub fn Job.new(take tree: Tree, spare: Spare, limit: Size?) -> Job {
  Job { tree, spare, step_size: spare, budget: Budget(limit) }
}

// Commits the tree's changes as one step, or fails with OverBudget having written nothing.
pub fn Job.commit(edit self, pages_cut: Size = 0) {
  claim pays_for_writes(old @budget, @budget)

  @tree.commit(edit @budget)
  @steps += 1
  @pages_cut += pages_cut
  @step_size = min(2 * @step_size, @spare)
}

// A step's writes are only known once it has been worked out, so one that's refused is tried again
// at half its size.
pub fn Job.halve_step(edit self, refused_size: Size) { @step_size = max(refused_size / 2, 1) }

pub fn Job.restore_step_size(edit self) { @step_size = @spare }
