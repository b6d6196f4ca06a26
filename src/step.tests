import random
import system { FakeDisk }
import ./budget { Budget }
import ./samples { Model }
import ./survey
import ./tree

with Fs, Disk, FileInfo, FileControl = FakeDisk.new()

type Target = Int where 74 <= it <= 249
type Spare = Int where 1 <= it <= 9

test "steps sweep a tree into order, and a scan is the same after each" (
  seed: u32,
  puts: u8,
  deletes: u8,
  target: Target,
  spare: Spare,
) {
  tree.create("tree", 256)
  var rng = random.new(seed), model = Model {}
  model.edit_randomly(edit rng, 300, 1 + Int(puts), deletes)
  if model.rows.is_empty() { return }

  var opened = tree.open("tree", :write), budget = Budget(none), next_page = 1
  leaves = opened.outline().leaves
  var rest: Stretch? = Stretch { from: leaves[0].key, last: leaves[leaves.size - 1].key }
  while rest is some(stretch) {
    before = opened.outline().leaves
    progress = place(edit opened, stretch, target, next_page, spare)
    opened.commit(edit budget)
    after = opened.outline().leaves
    expect progress.added.jumps == survey.jumps(after) - survey.jumps(before)
    expect progress.added.leaves == after.size - before.size
    if progress.placed == 1 { expect progress.added.is_allowed() }
    expect 1 <= progress.placed <= spare
    next_page += progress.placed
    rest = progress.rest

    var rows = List<Row>()
    opened.scan(row => rows.push(row))
    expect rows == model.scan()
  }

  swept = opened.outline().leaves
  expect swept.size == next_page - 1 and survey.jumps(swept) == 0
  for at, leaf in swept {
    expect leaf.used <= target
    if swept.get(at + 1) is some(next) { expect leaf.used + next.first_row > target }
  }
}

// Each leaf has three rows of 68 bytes.
fn tree_in_order(leaves: Size) -> Tree {
  value = List.filled(62, u8('v'))
  _ = samples.tree_of(List.filled_by(3 * leaves, id => Row {
    key: copy id.zero_pad(2).bytes,
    value,
  }))

  var opened = tree.open("tree", :write), budget = Budget(none)
  found = opened.outline().leaves
  whole = Stretch { from: found[0].key, last: found[found.size - 1].key }
  _ = place(edit opened, whole, 204, 1, leaves)
  opened.commit(edit budget)
  opened
}

test "leaves that are moved out of the way stay in order" {
  var opened = tree_in_order(18), budget = Budget(none), next_page = 1
  leaves = opened.outline().leaves
  spare = each(1, 2, 6)
  var rest: Stretch? = Stretch { from: leaves[12].key, last: leaves[17].key }
  while rest is some(stretch) {
    progress = place(edit opened, stretch, 204, next_page, spare)
    opened.commit(edit budget)
    next_page += progress.placed
    rest = progress.rest
  }

  swapped = opened.outline().leaves
  expect swapped[12].page == 1
  expect survey.jumps(swapped[..6]) == 0 and survey.jumps(swapped) == 2
}
