// One step of defragmenting: it repacks a few leaves' worth of rows into consecutive pages, and
// moves whatever was in those pages to spare ones, or to the pages that the rows came from. The
// rest of those are the next step's spares.
import ./eviction
import ./pack
import ./page { Child, Key, PageNumber, Row }
import ./page_set { PageSet }
import ./scatter { Added }
import ./tree { Tree }

// Whole leaves, from the one that starts with `from` through the one that starts with `last`.
pub data Stretch { from: Key, last: Key }

pub data Progress {
  placed: Size,    // the number of leaves that were written to consecutive pages
  rest: Stretch?,  // the leaves that remain to be placed
  added: Added,
}

// Places up to `max_leaves` leaves from the start of the stretch, in the pages from `first_page`
// on. The caller commits.
pub fn place(
  edit tree: Tree,
  stretch: Stretch,
  target: Int,
  first_page: PageNumber,
  max_leaves: Size,
) -> Progress {
  require max_leaves > 0

  (read_leaves, rows) = read_enough(edit tree, stretch, max_leaves * target)
  packed = pack.pack(rows, target, max_leaves)
  placed = packed.leaves.size
  rest = rows[packed.row_count..]

  // The last leaf that gives up rows may be left with some, and any after it is untouched.
  last_packed = rows[packed.row_count - 1].key
  outgoing = read_leaves.filter(leaf => leaf.key <= last_packed)
  leftover = if read_leaves.get(outgoing.size) is some(untouched) {
    rest[..rest.partition_point(row => row.key < untouched.key)]
  } else {
    rest
  }

  var vacated = PageSet()
  for leaf in outgoing[..outgoing.size - Int(not leftover.is_empty())] {
    if not (first_page <= leaf.page < first_page + placed) { vacated.add(leaf.page) }
  }

  eviction_jumps = eviction.make_way(edit tree, first_page, placed, outgoing, edit vacated)
  var incoming = Map<PageNumber, List<Row>>()
  for offset, leaf in packed.leaves { incoming[first_page + offset] = leaf }
  if not leftover.is_empty() {
    home = outgoing[outgoing.size - 1].page
    incoming[if incoming.has(home) { take_spare(edit tree) } else { home }] = leftover
  }

  around = tree.neighbors(outgoing[0].key, outgoing[outgoing.size - 1].key)
  jumps_before = around.jumps_through(outgoing.map(leaf => leaf.page))
  added = Added {
    jumps: eviction_jumps + around.jumps_through(incoming.keys()) - jumps_before,
    leaves: incoming.size - outgoing.size,
  }

  tree.replace_leaves(outgoing, incoming, vacated)
  tree.bookmark = if rest.is_empty() { none } else { first_page + placed - 1 }

  next = rest.first() else return Progress { placed, rest: none, added }
  Progress { placed, rest: Stretch { from: next.key, last: max(next.key, stretch.last) }, added }
}

// Reads leaves until they have more than `bytes` of rows, or the stretch ends.
fn read_enough(edit tree: Tree, stretch: Stretch, bytes: Int) -> (List<Child>, List<Row>) {
  var found = 0
  leaves = tree.leaves_from(stretch.from, leaf => {
    is_wanted = found <= bytes and leaf.key <= stretch.last
    found += leaf.used
    is_wanted
  })

  (leaves, leaves.flat_map(leaf => tree.rows(leaf)))
}

fn take_spare(edit tree: Tree) -> PageNumber {
  tree.edit_space((edit space) => space.take_highest())
}
