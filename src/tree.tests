import io
import random
import system { FakeDisk }
import ./page { Damage }
import ./samples { Block, Model, key_of, scan }

with Fs, Disk, FileInfo, FileControl = FakeDisk.new()

data Batch { puts: u8, deletes: u8 }
type Batches = List<Batch> where it.size <= 12

test "a tree agrees with a sorted map" (seed: u32, batches: Batches, has_few_keys: Bool) {
  create("tree", 256)
  var rng = random.new(seed), model = Model {}
  ids = if has_few_keys { 30 } else { 400 }
  for batch in batches {
    model.edit_randomly(edit rng, ids, batch.puts, batch.deletes)
    expect scan() == model.scan()
  }

  var opened = open("tree", :read)
  for id in 0..ids { expect opened.get(key_of(id)) == model.rows.get(key_of(id)) }
}

fn height() -> Size { open("tree", :read).path_to("").size }

test "a tree grows levels, loses them when it's emptied, and reuses its pages" {
  create("tree", 256)
  var rng = random.new(1), model = Model {}
  model.edit_randomly(edit rng, 1000, 2000)
  expect height() >= 3

  model.edit_randomly(edit rng, 1000, 0, deletes: 20_000)
  expect scan().is_empty() and height() == 1

  // Measured only now, since a delete that lengthens a leaf's first key can split a branch.
  size = io.read("tree").size
  model.edit_randomly(edit rng, 1000, 500)
  expect scan() == model.scan() and io.read("tree").size == size
}

test "a batch that uses the tree as a short queue leaves a small file" {
  create("tree", 256)
  var opened = open("tree", :write), budget = Budget(none)
  for id in 0..1000 {
    opened.put(Row { key: key_of(id), value: List.filled(30, u8('v')) })
    if id >= 10 { opened.delete(key_of(id - 10)) }
  }

  opened.commit(edit budget)
  expect io.read("tree").size <= 10 * 256
}

// Puts and deletes rows in turns, so that the tree grows and shrinks. Returns the file's size.
fn size_after_churn(path: Path, seed: u32, commits_each: Bool) -> Size {
  create(path, 256)
  var rng = random.new(seed), opened = open(path, :write), budget = Budget(none)
  ids = 1 + rng.below(80)
  for turn in 0..8 {
    for id in rng.below(1 + ids / 4)..ids - rng.below(1 + ids / 4) {
      row = Row { key: key_of(id), value: List.filled(rng.below(40), u8('v')) }
      if turn % 2 == 0 { opened.put(row) } else { opened.delete(row.key) }
      if commits_each { opened.commit(edit budget) }
    }
  }

  opened.commit(edit budget)
  io.read(path).size
}

// The one page more is the first root, which undoing the batch would need.
test "a batch of new rows needs no more pages than its edits do one at a time" (seed: u32) {
  expect size_after_churn("batch", seed, commits_each: false)
    <= size_after_churn("singly", seed, commits_each: true) + 256
}

test "a row can take a quarter of a page" {
  create("tree", 256)
  var opened = open("tree", :write)
  opened.put(Row { key: List.filled(64, u8('k')), value: [] })
  expect opened.put(Row { key: List.filled(64, u8('k')), value: ['v'] }) fails :row_too_large(64)
}

test "a discarded change leaves nothing for the next commit" {
  create("tree", 256)
  var rng = random.new(1), model = Model {}
  model.edit_randomly(edit rng, 1000, 3)
  before = open("tree", :read).outline()

  var opened = open("tree", :write), budget = Budget(none)
  for id in 0..200 { opened.put(Row { key: key_of(id), value: [] }) }
  opened.bookmark = 2
  opened.slide_next = 2
  opened.discard()
  opened.commit(edit budget)
  expect opened.outline() == before and opened.pager.header.slide_next is none
}

test "an old copy of a leaf is damage" {
  create("tree", 256)
  var rng = random.new(1), model = Model {}
  model.edit_randomly(edit rng, 1000, 1)
  before = io.read("tree")
  model.edit_randomly(edit rng, 1000, 1)

  io.open_to_write("tree").write_at(512, before[512..])
  expect scan() fails Damage.bad_page(2)
}

// The rows keep their sizes, so no edit needs a free page, for which it would read every branch.
test "an entry that names any other page is reported, whatever a batch has read before it" (
  seed: u32,
) {
  var rng = random.new(seed)
  var rows = samples.laid_out([Block { first_page: 1, rows: List.filled(150, 1) }]).scan()
  rng.shuffle(edit rows)

  layout = open("tree", :read).outline()
  parent = layout.branches[rng.below(layout.branches.size)]
  :branch(branch) = open("tree", :read).node(parent) else panic("a parent is a branch")
  index = rng.below(branch.children.size)
  others = (layout.branches + layout.leaves.map(leaf => leaf.page)).filter(
    number => number != branch.children[index].page
  )
  samples.misdirect(parent, index, others[rng.below(others.size)])

  var opened = open("tree", :write)
  for row in rows {
    opened.put(row) catch Damage(_) { return }
  }

  panic("every row was put")
}

test "the root of an empty tree can be moved" {
  create("tree", 256)
  var opened = open("tree", :write), budget = Budget(none)
  to = opened.allocate()
  opened.move_page(opened.node(1), 1, to)
  opened.commit(edit budget)
  expect opened.outline() == Outline { page_count: 3, branches: [2] }
}

// A lost write can leave a branch in a leaf's page, and its first key may well lead to that leaf.
test "an old branch in a leaf's page is reported, and isn't moved" {
  _ = samples.laid_out([Block { first_page: 1, rows: [3, 3] }])
  var opened = open("tree", :write)
  children = opened.outline().leaves[..each(0, 2)]
  stale = page.encode_branch(1, 256, Branch { level: 1, children })
  io.open_to_write("tree").write_at(256, stale)

  to = opened.allocate()
  expect opened.move_page(opened.node(1), 1, to) fails Damage.bad_page(1)
}

// Twelve leaves are under each of the two branches, which have room for sixteen.
test "branches that a split left half full are packed, and the file doesn't grow for them" {
  var model = samples.laid_out([Block { first_page: 1, rows: List.filled(24, 10) }])
  var opened = open("tree", :write), budget = Budget(none)
  for id in 12..17 {
    row = samples.row_of("{(10 * id).zero_pad(5)}x")
    _ = model.rows.put(row.key, row.value)
    opened.put(row)
  }

  expect opened.pages_in_use() == 1 + 29 + 4
  opened.pack_branches("00120")
  opened.commit(edit budget)
  found = opened.outline()
  _ = take opened
  expect found.branches.size == 3 and found.page_count == 1 + 29 + 3
  expect scan() == model.scan()
}
