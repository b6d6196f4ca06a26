// Moves whatever is in a step's way to other pages. A leaf that's moved away from its neighbors
// costs a scan up to two jumps, so leaves that were in order are moved in order.
import ./page { Child, PageNumber }
import ./page_set { PageSet }
import ./scatter { Neighbors }
import ./tree { Tree }

// Takes `count` consecutive pages, and moves out everything in them but the outgoing leaves.
// `vacated` has the other pages that the step empties, and loses those that are used here.
// Returns the number of jumps that this adds.
pub fn make_way(
  edit tree: Tree,
  first_page: PageNumber,
  count: Size,
  outgoing: [Child],
  edit vacated: PageSet,
) -> Int {
  claim before Tree.move_page(_, _, from, _) { first_page <= from < first_page + count }
  claim before move_aside(_, number, _) { first_page <= number < first_page + count }
  claim if succeeds { result == move_aside.calls.sum(call => call.result else 0) }
  claim never uses Tree.move_page except [move_aside]

  // The free ones are taken first, so that nothing is moved into them.
  leaving = Set.of(outgoing.map(leaf => leaf.page))
  var occupied = List<PageNumber>()
  for number in first_page..first_page + count {
    was_free = tree.claim_page(number)
    if not was_free and not leaving.has(number) { occupied.push(number) }
  }

  var jumps = 0
  for number in occupied { jumps += move_aside(edit tree, number, edit vacated) }

  jumps
}

// Moves the leaf or the branch in one page, and returns the number of jumps that this adds.
fn move_aside(edit tree: Tree, number: PageNumber, edit vacated: PageSet) -> Int {
  claim Tree.move_page.calls.size <= 1
  claim if succeeds {
    last Tree.move_page(_, node, from, to) returned _ and match node {
      :leaf(rows) => rows.first() is some(row)
        and last Tree.neighbors(first: row.key, last: row.key) returned around
        and around.is_change([from], [to], result)
      :branch(_) => result == 0
    }
  }

  node = tree.node(number)
  around = match node {
    :leaf(rows) => tree.neighbors(rows[0].key, rows[0].key)
    :branch(_) => Neighbors {}
  }

  home = take_home(edit tree, edit vacated, number, around)
  tree.move_page(node, number, home)
  around.jumps_added([number], [home])
}

// A leaf follows the previous one if it can. Otherwise, if the next leaf is about to follow it, it
// begins the longest block that there is. What's in order with nothing just takes a spare page.
fn take_home(
  edit tree: Tree,
  edit vacated: PageSet,
  from: PageNumber,
  around: Neighbors,
) -> PageNumber {
  if around.previous is some(previous) and take_page(edit tree, edit vacated, previous + 1) {
    return previous + 1
  }

  // A vacated block wins a tie, since the next step is likely to extend it.
  longest = [vacated.longest(), tree.longest_free_block()]
    .filter_map(block => block)
    .min_by(block => -block.size)
  if around.next == from + 1 and longest is some(block) {
    if take_page(edit tree, edit vacated, block.first) { return block.first }
  }

  tree.take_spare()
}

fn take_page(edit tree: Tree, edit vacated: PageSet, number: PageNumber) -> Bool {
  vacated.remove(number) or tree.claim_spare(number)
}
