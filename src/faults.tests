// Ways for tests to make the disk fail, or to damage the tree.
import io
import random
import system { FakeDisk }
import ./page { Damage }
import ./samples { Model, scan }
import ./tree

with Fs, Disk, FileInfo, FileControl = FakeDisk.new()

pub type Fault = power_cut | failed_change

// The disk goes wrong after this many changes, unless the work ends first, and is then sound again.
// The seed decides which writes a power cut loses.
pub fn Fault.strike(
  self,
  changes: Size,
  seed: Int,
  work: fn() fails Damage | io.Error | tree.Refusal,
) {
  match self {
    :power_cut => Disk.power_loss_after = changes
    :failed_change => Disk.failing_changes = [changes]
  }

  work() catch io.Error(_) {}
  Disk.failing_changes = []
  if self == :power_cut { Disk.restart(seed) }
}

// Makes a few random edits, with a disk that fails after this many changes. They have to happen
// completely or not at all, and the model follows suit.
pub fn edit_on_failing_disk(
  edit model: Model,
  edit rng: random.Rng,
  ids: Int,
  puts: Size,
  changes: Size,
) {
  var edited = copy model
  Fault.failed_change.strike(changes, seed: 0, () => edited.edit_randomly(edit rng, ids, puts, 3))
  if scan() != model.scan() { model = edited }
  expect scan() == model.scan()
}

fn is_reported_damaged() -> Bool {
  _ = scan() catch Damage(_) { return true }
  false
}

// Edits the tree, and puts back one page as it was before, as a lost write would. Whatever the work
// moves or rewrites gets a new checksum and a new entry in its parent, which mustn't hide that.
pub fn expect_old_page_never_passes(
  edit model: Model,
  edit rng: random.Rng,
  ids: Int,
  puts: Size,
  work: fn() fails Damage | io.Error | tree.Refusal,
) {
  earlier = copy Fs.files["tree"]
  model.edit_randomly(edit rng, ids, puts, 200)

  at = 256 * (1 + rng.below(earlier.size / 256 - 1))
  io.open_to_write("tree").write_at(at, earlier[at..at + 256])
  was_reported = is_reported_damaged()
  work() catch Damage(_) { expect was_reported }
  expect is_reported_damaged() == was_reported
}
