// Moves whatever is in a step's way to other pages. A leaf that's moved away from its neighbors
// costs a scan up to two jumps, so leaves that were in order are moved in order.
import ./page { Child, PageNumber }
import ./page_set { PageSet }
import ./space { Space }
import ./tree { Neighbors, Tree }

// Takes `count` consecutive pages, and moves out everything in them but the outgoing leaves.
// `vacated` has the other pages that the step empties, and loses those that are used here.
// Returns the number of jumps that this adds.
pub fn make_way(
  edit tree: Tree,
  first_page: PageNumber,
  count: Size,
  outgoing: [Child],
  edit vacated: PageSet,
) -> Int {
  claim before Tree.move_page(_, _, from, _) { first_page <= from < first_page + count }

  // The free ones are taken first, so that nothing is moved into them.
  leaving = Set.of(outgoing.map(leaf => leaf.page))
  var occupied = List<PageNumber>()
  for number in first_page..first_page + count {
    was_free = tree.edit_space((edit space) => space.claim_page(number))
    if not was_free and not leaving.has(number) { occupied.push(number) }
  }

  var jumps = 0
  for number in occupied {
    node = tree.node(number)
    around = match node {
      :leaf(rows) => tree.neighbors(rows[0].key, rows[0].key)
      :branch(_) => Neighbors {}
    }

    home = tree.edit_space((edit space) => take_home(edit space, edit vacated, number, around))
    tree.move_page(node, number, home)
    jumps += around.jumps_through([home]) - around.jumps_through([number])
  }

  jumps
}

// A leaf follows the previous one if it can. Otherwise, if the next leaf is about to follow it, it
// begins the longest block that there is. What's in order with nothing just takes a spare page.
fn take_home(
  edit space: Space,
  edit vacated: PageSet,
  from: PageNumber,
  around: Neighbors,
) -> PageNumber {
  if around.previous is some(previous) and take_page(edit space, edit vacated, previous + 1) {
    return previous + 1
  }

  // A vacated block wins a tie, since the next step is likely to extend it.
  longest = [vacated.longest(), space.free.longest()]
    .filter_map(block => block)
    .min_by(block => -block.size)
  if around.next == from + 1 and longest is some(block) {
    if take_page(edit space, edit vacated, block.first) { return block.first }
  }

  space.take_highest()
}

// The file only grows when no page is free.
fn take_page(edit space: Space, edit vacated: PageSet, number: PageNumber) -> Bool {
  vacated.remove(number)
    or ((number < space.page_count or space.free.size == 0) and space.claim_page(number))
}
