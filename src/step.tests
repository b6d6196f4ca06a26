import random
import system { FakeDisk }
import ./budget { Budget }
import ./samples { Model }
import ./survey
import ./tree

with Fs, Disk, FileInfo, FileControl = FakeDisk.new()

type Target = Int where 74 <= it <= 249
type Spare = Int where 1 <= it <= 9

test "steps sweep a tree into order, and a scan is the same after each" (
  seed: u32,
  puts: u8,
  deletes: u8,
  target: Target,
  spare: Spare,
) {
  tree.create("tree", 256)
  var rng = random.new(seed), model = Model {}
  model.edit_randomly(edit rng, 300, 1 + Int(puts), deletes)
  if model.rows.is_empty() { return }

  var opened = tree.open("tree", :write), budget = Budget(none), next_page = 1
  leaves = opened.outline().leaves
  var rest: Stretch? = Stretch { from: leaves[0].key, last: leaves[leaves.size - 1].key }
  while rest is some(stretch) {
    progress = place(edit opened, stretch, target, next_page, spare)
    opened.commit(edit budget)
    expect 1 <= progress.placed <= spare
    next_page += progress.placed
    rest = progress.rest

    var rows = List<Row>()
    opened.scan(row => rows.push(row))
    expect rows == model.scan()
  }

  swept = opened.outline().leaves
  expect swept.size == next_page - 1 and survey.jumps(swept) == 0
  for at, leaf in swept {
    expect leaf.used <= target
    if swept.get(at + 1) is some(next) { expect leaf.used + next.first_row > target }
  }
}
