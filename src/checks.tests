// What the tests of runs, shrinks and trims look for in the file. It's worked out here in the plain
// way, and mustn't be merged with the code that it checks.
import ./outline { Outline }
import ./page { Child }
import ./survey { Goal, Survey }
import ./tree

pub fn outline_now() -> Outline { tree.open("tree", :read).outline() }

pub fn follows(leaves: [Child], at: Size) -> Bool { leaves[at].page == leaves[at - 1].page + 1 }

pub fn count_jumps(leaves: [Child]) -> Size {
  List.filled_by(leaves.size, at => at > 0 and not follows(leaves, at)).count(is_jump => is_jump)
}

pub fn free_pages(found: Outline) -> Int {
  found.page_count - 1 - found.branches.size - found.leaves.size
}

pub fn is_in_use(found: Outline, number: Int) -> Bool {
  found.branches.any(branch => branch == number) or found.leaves.any(leaf => leaf.page == number)
}

pub fn expect_order_kept(before: Outline, after: Outline) {
  for at in 1..before.leaves.size {
    if follows(before.leaves, at) { expect follows(after.leaves, at) }
  }

  for range in [2, 4, 32] {
    goal = Goal(256, 90, 10, range)
    is_settled = Survey(after, goal).is_settled
    for at, was_settled in Survey(before, goal).is_settled {
      expect is_settled[at] or not was_settled
    }
  }
}
