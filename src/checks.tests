// What the tests of runs, shrinks and trims look for in the file. It's worked out here in the plain
// way, and mustn't be merged with the code that it checks.
import ./outline { Outline }
import ./page { Child }
import ./tree

pub fn outline_now() -> Outline { tree.open("tree", :read).outline() }

pub fn follows(leaves: [Child], at: Size) -> Bool { leaves[at].page == leaves[at - 1].page + 1 }

pub fn count_jumps(leaves: [Child]) -> Size {
  List.filled_by(leaves.size, at => at > 0 and not follows(leaves, at)).count(is_jump => is_jump)
}
