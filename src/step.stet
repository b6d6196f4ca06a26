// One step of defragmenting: it repacks a few leaves' worth of rows into consecutive pages, and
// moves whatever was in those pages to spare ones, or to the pages that the rows came from. The
// rest of those are the next step's spares.
import ./eviction
import ./pack { Repacked, joined }
import ./page { Child, Key, PageNumber, Row }
import ./page_set { PageSet }
import ./scatter { Added }
import ./tree { Tree }

// Whole leaves, from the one that starts with `from` through the one that starts with `last`.
pub data Stretch { from: Key, last: Key }

pub data Progress {
  placed: Size,               // the number of leaves that were written to consecutive pages
  bytes: Size,                // the size of the rows in them
  sources: List<PageNumber>,  // the pages of the leaves that they replace
  rest: Stretch?,             // the leaves that remain to be placed
  added: Added,
}

// Places up to `max_leaves` leaves from the start of the stretch, in the pages from `first_page`
// on. The caller commits.
pub fn place(
  edit tree: Tree,
  stretch: Stretch,
  target: Int,
  first_page: PageNumber,
  max_leaves: Size,
) -> Progress {
  require max_leaves > 0

  // The leaves that go into the tree hold just the rows that were read from those that they
  // replace.
  claim before Tree.replace_leaves(_, outgoing, incoming, _) {
    last read_enough returned sources
      and outgoing.is_prefix_of(sources.entries)
      and joined(leaves_in(incoming)) == joined(sources.contents[..outgoing.size])
  }

  // It only repacks leaves of its stretch, and reports their pages.
  claim before Tree.replace_leaves(_, outgoing, _, _) {
    every leaf in outgoing { stretch.from <= leaf.key <= stretch.last }
  }

  claim if succeeds {
    every Tree.replace_leaves(_, outgoing, _, _) returned _ {
      result.sources == outgoing.map(leaf => leaf.page)
    }
  }

  // It only clears pages that it was given, and puts the repacked leaves in them, in order.
  claim before Tree.move_page(_, _, from, _) { first_page <= from < first_page + max_leaves }
  claim before eviction.move_aside(_, number, _) { first_page <= number < first_page + max_leaves }
  claim before Tree.replace_leaves(_, _, incoming, _) {
    last pack.repack returned repacked and every at, leaf in repacked.leaves {
      at < max_leaves and incoming.get(first_page + at) == leaf
    }
  }

  // What it reports as added is what making way added, and then the one replacement.
  claim eviction.make_way.calls.size <= 1 and Tree.replace_leaves.calls.size <= 1
  claim never uses Tree.move_page except [eviction.make_way]
  claim if succeeds {
    after eviction.make_way(_, _, _, _, _) returned _ { Tree.neighbors called }
  }

  claim if succeeds {
    last eviction.make_way returned eviction_jumps
      and last Tree.replace_leaves(_, outgoing, incoming, _) returned _
      and outgoing.size > 0
      and last Tree.neighbors(
        first: outgoing[0].key,
        last: outgoing[outgoing.size - 1].key,
      ) returned around
      and around.is_change(result.sources, incoming.keys(), result.added.jumps - eviction_jumps)
      and result.added.leaves == incoming.size - outgoing.size
  }

  Sources { entries, contents } = read_enough(edit tree, stretch, max_leaves * target)
  Repacked { leaves, leftover, source_count, next_key } = pack.repack(contents, target, max_leaves)
  outgoing = entries[..source_count]
  placed = leaves.size
  bytes = leaves.sum(leaf => leaf.sum(row => row.size()))

  var vacated = PageSet()
  for leaf in outgoing[..outgoing.size - Int(not leftover.is_empty())] {
    if not (first_page <= leaf.page < first_page + placed) { vacated.add(leaf.page) }
  }

  eviction_jumps = eviction.make_way(edit tree, first_page, placed, outgoing, edit vacated)
  var incoming = Map<PageNumber, List<Row>>()
  for offset, leaf in leaves {
    invariant leaves_in(incoming) == leaves[..offset]
    invariant every at in 0..offset { incoming.get(first_page + at) == leaves[at] }
    invariant every number, _ in incoming { first_page <= number < first_page + offset }

    incoming[first_page + offset] = leaf
  }

  if not leftover.is_empty() {
    var home = outgoing[outgoing.size - 1].page
    if incoming.has(home) { home = tree.take_spare() }
    if incoming.has(home) { panic("a page that a step fills isn't spare") }
    incoming[home] = leftover
  }

  around = tree.neighbors(outgoing[0].key, outgoing[outgoing.size - 1].key)
  sources = outgoing.map(leaf => leaf.page)
  added = Added {
    jumps: eviction_jumps + around.jumps_added(sources, incoming.keys()),
    leaves: incoming.size - outgoing.size,
  }

  tree.replace_leaves(outgoing, incoming, vacated)
  tree.bookmark = if next_key is none { none } else { first_page + placed - 1 }

  from = next_key else return Progress { placed, bytes, sources, rest: none, added }
  Progress { placed, bytes, sources, rest: Stretch { from, last: max(from, stretch.last) }, added }
}

spec fn leaves_in(pages: Map<PageNumber, List<Row>>) -> List<List<Row>> {
  pages.entry_list().map(entry => entry.value)
}

// Some leaves, and the rows in each.
data Sources { entries: List<Child>, contents: List<List<Row>> }

// Reads leaves until they have more than `bytes` of rows, or the stretch ends.
fn read_enough(edit tree: Tree, stretch: Stretch, bytes: Int) -> Sources {
  claim if succeeds { were_read(result.entries, result.contents) }
  claim if succeeds {
    every leaf in result.entries { stretch.from <= leaf.key <= stretch.last }
  }

  var found = 0
  leaves = tree.leaves_from(stretch.from, leaf => {
    is_wanted = found <= bytes and stretch.from <= leaf.key <= stretch.last
    found += leaf.used
    is_wanted
  })

  var contents = List<List<Row>>()
  for at, leaf in leaves {
    invariant were_read(leaves[..at], contents)

    contents.push(tree.rows(leaf))
  }

  Sources { entries: leaves, contents }
}

spec fn were_read(entries: [Child], contents: [List<Row>]) -> Bool {
  entries.size == contents.size and every at, entry in entries {
    any Tree.rows(_, leaf) returned rows { leaf == entry and rows == contents[at] }
  }
}
