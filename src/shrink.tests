import random
import system { FakeDisk }
import ./checks { count_jumps, expect_order_kept, free_pages, is_in_use, outline_now }
import ./defrag { Run }
import ./faults { Fault }
import ./page { Child }
import ./samples { Block, Model, SmallSpare, defragment, purged_tree, scan }
import ./survey { Goal, Survey }
import ./tree

with Fs, Disk, FileInfo, FileControl = FakeDisk.new()

type SmallKeep = Int where 0 <= it <= 12

pub data Settings { keep: SmallKeep = 0, spare: SmallSpare = 3 }

pub fn Settings.start(self, limit: Size?) -> Shrink {
  Shrink(tree.open("tree", :write), @keep, @spare, limit)
}

// Makes a shrink with no edits, and checks the rules after each step and at its end.
pub fn checked_shrink(settings: Settings, limit: Size?, model: Model) -> Ending {
  (before, rows, writes_before) = (outline_now(), model.scan(), Disk.write_at.calls.size)
  end = min(before.page_count - free_pages(before) + settings.keep, before.page_count)
  var last = before, moved = Set<Size>(), shrink = settings.start(limit)

  ending = shrink.finish(() => {
    now = outline_now()
    expect scan() == rows and count_jumps(now.leaves) <= count_jumps(before.leaves) + 5
    expect end <= now.page_count <= last.page_count
      and Fs.files["tree"].size == now.page_count * 256
    expect now.page_count == end or is_in_use(now, now.page_count - 1)

    expect now.leaves.size == before.leaves.size
    var in_step = 0
    for at, leaf in now.leaves {
      expect leaf == Child { ..before.leaves[at], page: leaf.page }
      if leaf.page == last.leaves[at].page { continue }
      expect limit is not none or not moved.has(at)
      moved.add(at)
      in_step += 1
    }

    expect in_step <= settings.spare
    last = now
  })

  writes = Disk.write_at.calls.size - writes_before
  expect writes == shrink.job.budget.spent and writes <= (limit else writes)
  expect shrink.job.pages_cut == before.page_count - last.page_count
  if free_pages(before) <= settings.keep { expect writes == 0 }
  if before.leaves.all(leaf => leaf.page < end) { expect moved.is_empty() }

  if ending is :over_budget(needed) {
    expect limit is some(pages) and writes + needed > pages
  } else {
    expect ending == :finished and last.page_count == end
    expect_order_kept(before, last)
  }

  ending
}

// A shrink that can't afford any step is followed by one with the budget that it asked for.
fn repeat_until_finished(settings: Settings, limit: Size, model: Model) {
  var budget = limit
  for _ in 0..6 * outline_now().page_count {
    bytes = copy Fs.files["tree"]
    :over_budget(needed) = checked_shrink(settings, budget, model) else return
    budget = if Fs.files["tree"] == bytes { needed } else { limit }
  }

  panic("the shrinks never finish")
}

test "a shrink leaves the pages to keep, and the next writes nothing" (
  seed: u32,
  settings: Settings,
) {
  var rng = random.new(seed), model = purged_tree(edit rng)
  for _ in 0..2 { expect checked_shrink(settings, none, model) == :finished }
}

pub type SmallBudget = Int where 0 <= it <= 40

test "shrinks with budgets end as one would, and put together what they split" (
  seed: u32,
  settings: Settings,
  budget: SmallBudget,
) {
  var rng = random.new(seed), model = purged_tree(edit rng)
  before = outline_now()
  if rng.below(2) == 0 {
    repeat_until_finished(settings, budget, model)
  } else {
    for _ in 0..rng.below(6) { _ = checked_shrink(settings, budget, model) }
    _ = checked_shrink(settings, none, model)
  }

  expect_order_kept(before, outline_now())
  expect checked_shrink(settings, 0, model) == :finished
}

// A stop can leave the first or the last leaf of a pair by itself, looking as if it could go
// anywhere.
test "a pair of leaves that a stop has split is put together again" {
  model = samples.laid_out([7, 4, 10].map(first_page => Block { first_page, rows: [10, 10] }))
  before = outline_now()
  repeat_until_finished(Settings { keep: each(0, 1, 2, 3), spare: 1 }, 6, model)
  expect_order_kept(before, outline_now())
}

test "the bookmark of a run goes with its leaf, and never passes to another" {
  model = samples.laid_out([3, 6].map(first_page => Block { first_page, rows: [10, 10] }))
  marked = each(2, 4)
  samples.change_tree((edit opened) => opened.bookmark = marked)

  _ = checked_shrink(Settings { spare: each(1, 6) }, none, model)
  after = outline_now()
  expect after.bookmark == if marked == 4 { after.leaves[1].page } else { none }
}

// Deletes the rows of one leaf, which frees its page.
fn empty_leaf(edit model: Model, at: Size) {
  rows = tree.open("tree", :read).rows(outline_now().leaves[at])
  model.commit(deletes: rows.map(row => row.key))
}

// A slide through the file takes about eight nights. The pages that are freed may be side by side,
// and so make a larger hole than the slide's own.
test "nightly shrinks carry on, though each day frees a page near the front" {
  var model = samples.laid_out([Block { first_page: 20, rows: List.filled(100, 2) }])
  _ = checked_shrink(Settings {}, none, model)
  is_one_hole = each(true, false)

  var sizes = List<Size>()
  for night in 0..20 {
    empty_leaf(edit model, if is_one_hole { 1 } else { 1 + night })
    _ = checked_shrink(Settings { spare: 6 }, 50, model)
    sizes.push(outline_now().page_count)
  }

  expect sizes[19] < sizes[9] < sizes[0]
}

test "after a stop and some edits, a shrink with no budget moves no leaf twice" (
  seed: u32,
  settings: Settings,
  budget: SmallBudget,
) {
  var rng = random.new(seed), model = purged_tree(edit rng)
  defragment(none)
  model.purge(edit rng, 20)
  for _ in 0..1 + rng.below(4) { _ = checked_shrink(Settings {}, budget, model) }

  model.purge(edit rng, rng.below(40))
  model.edit_randomly(edit rng, 300, rng.below(4))
  expect checked_shrink(settings, none, model) == :finished
}

test "a shrink with no budget goes back for a page that was freed behind a stopped one" {
  var model = samples.laid_out([Block { first_page: 9, rows: List.filled(30, 2) }])
  expect checked_shrink(Settings {}, 60, model) is :over_budget(_)
  expect tree.open("tree", :read).slide_next is not none

  empty_leaf(edit model, 1)
  expect checked_shrink(Settings {}, none, model) == :finished
}

// Counts what a shrink or a trim writes and cuts off, when something else happens in each pause.
pub type Meddling { other_writes: Size, page_count: Size, pages_cut: Int = 0 }

pub fn Meddling.new(job: Job) -> Meddling {
  Meddling { other_writes: Disk.write_at.calls.size, page_count: job.tree.outline().page_count }
}

// What `meddle` writes or adds isn't the job's.
pub fn Meddling.pause(edit self, edit model: Model, meddle: fn(edit Model)) {
  expect scan() == model.scan() and outline_now().page_count <= @page_count
  @pages_cut += @page_count - outline_now().page_count

  writes_before = Disk.write_at.calls.size
  meddle(edit model)
  @other_writes += Disk.write_at.calls.size - writes_before
  @page_count = outline_now().page_count
}

pub fn Meddling.expect_counts_of(self, job: Job) {
  expect Disk.write_at.calls.size - @other_writes == job.budget.spent
  expect job.pages_cut == @pages_cut + @page_count - job.tree.outline().page_count
}

// Makes a shrink with something else in each pause.
fn shrink_among(settings: Settings, limit: Size?, edit model: Model, meddle: fn(edit Model)) {
  var shrink = settings.start(limit), meddling = Meddling(shrink.job)
  _ = shrink.finish(() => meddling.pause(edit model, meddle))
  meddling.expect_counts_of(shrink.job)
  _ = take shrink
  expect scan() == model.scan()
}

test "edits, runs and other shrinks between the steps lose nothing" (
  seed: u32,
  settings: Settings,
  budget: u8?,
) {
  var rng = random.new(seed), model = purged_tree(edit rng)
  shrink_among(settings, budget.map(pages => Size(pages)), edit model, (edit rows) => {
    match rng.below(6) {
      0 => rows.edit_randomly(edit rng, 300, rng.below(30), rng.below(30))
      1 => rows.purge(edit rng, rng.below(30))
      2 => defragment(rng.below(60))
      3 => _ = Settings { keep: rng.below(5) }.start(rng.below(30)).finish(() => {})
      else => {}
    }
  })

  expect checked_shrink(settings, none, model) == :finished
}

test "an edit that fails between a shrink's steps happens completely or not at all" (
  seed: u32,
  settings: Settings,
) {
  var rng = random.new(seed), model = purged_tree(edit rng)
  shrink_among(settings, none, edit model, (edit rows) => {
    faults.edit_on_failing_disk(edit rows, edit rng, ids: 300, puts: 2, changes: rng.below(30))
  })
}

test "a shrink that's disturbed only once still leaves just the pages to keep" (
  seed: u32,
  settings: Settings,
) {
  var rng = random.new(seed), model = purged_tree(edit rng), pauses_left = 1 + rng.below(4)
  shrink_among(settings, none, edit model, (edit rows) => {
    pauses_left -= 1
    if pauses_left != 0 { return }
    rows.edit_randomly(edit rng, 300, rng.below(200), rng.below(300))
    defragment(rng.below(2) * 1000)
  })

  expect free_pages(outline_now()) <= settings.keep
}

test "shrinks between a run's steps lose nothing, and the run ends" (
  seed: u32,
  settings: Settings,
) {
  var rng = random.new(seed), model = purged_tree(edit rng), steps = 0
  _ = Run(tree.open("tree", :write), Goal(256, 90, 10, 4), 3, none).finish(() => {
    steps += 1
    expect steps <= 200
    _ = checked_shrink(settings, if rng.below(2) == 0 { none } else { rng.below(30) }, model)
  })

  expect scan() == model.scan()
}

// Each pause frees the first leaf's page. With new rows too, the file grows, as a queue's would.
test "a shrink ends, even if edits keep making new work for it" {
  var model = samples.laid_out([Block { first_page: 20, rows: List.filled(100, 10) }])
  var next_id = 1000
  new_rows = each(0, 10, 300)
  shrink_among(Settings { spare: 6 }, none, edit model, (edit rows) => {
    expect next_id < 1000 + 45 * 300
    arriving = List.filled_by(new_rows, at => samples.row_of((next_id + at).zero_pad(5)))
    leaving = (rows.scan() + arriving).sorted_by(row => row.key)[..max(new_rows, 10)]
    rows.commit(arriving, leaving.map(row => row.key))
    next_id += 300
  })
}

// Each shrink may have to undo the last one's commit, out of its own budget.
test "shrinks that are cut short keep the rows, and later ones finish the job" (
  seed: u32,
  settings: Settings,
  fault: Fault,
) {
  var rng = random.new(seed), model = purged_tree(edit rng)
  first = outline_now()
  for _ in 0..8 {
    (before, limit, writes_before) = (outline_now(), rng.below(60), Disk.write_at.calls.size)
    fault.strike(changes: rng.below(40), seed: rng.below(1000), () => {
      _ = settings.start(limit).finish(() => {})
    })

    expect Disk.write_at.calls.size - writes_before <= limit
    expect scan() == model.scan()
      and count_jumps(outline_now().leaves) <= count_jumps(before.leaves) + 5
  }

  expect checked_shrink(settings, none, model) == :finished
  expect_order_kept(first, outline_now())
  expect Fs.files["tree"].size == outline_now().page_count * 256
}

test "a shrink never makes an old copy of a page pass for a good one" (
  seed: u32,
  settings: Settings,
) {
  var rng = random.new(seed), model = purged_tree(edit rng)
  faults.expect_old_page_never_passes(edit model, edit rng, ids: 300, puts: 30, () => {
    _ = settings.start(none).finish(() => {})
  })
}
