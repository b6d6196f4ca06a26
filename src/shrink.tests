import io
import random
import system { FakeDisk }
import ./checks { count_jumps, follows, outline_now }
import ./defrag { Run }
import ./faults { Fault }
import ./journal
import ./page { Child }
import ./samples { Block, Model, SmallRange, SmallSpare, scan }
import ./survey { Goal, Survey }
import ./tree

with Fs, Disk, FileInfo, FileControl = FakeDisk.new()

type SmallKeep = Int where 0 <= it <= 12

data Settings { keep: SmallKeep = 0, spare: SmallSpare = 3 }

fn Settings.start(self, limit: Size?) -> Shrink {
  Shrink(tree.open("tree", :write), @keep, @spare, limit)
}

fn free_pages(found: Outline) -> Int {
  found.page_count - 1 - found.branches.size - found.leaves.size
}

fn is_in_use(found: Outline, number: Int) -> Bool {
  found.branches.any(branch => branch == number) or found.leaves.any(leaf => leaf.page == number)
}

fn defragment(limit: Size?) {
  _ = Run(tree.open("tree", :write), Goal(256, 90, 10, 4), 3, limit).finish(() => {})
}

// Deletes about this many rows in a row, from a random key on.
fn purge(edit model: Model, edit rng: random.Rng, ids: Size) {
  first = rng.below(300)
  model.commit(deletes: List.filled_by(ids, at => samples.key_of(first + at)))
}

// Makes a tree that's scattered, partly in order or all in order, and then has lost rows.
fn purged_tree(edit rng: random.Rng) -> Model {
  tree.create("tree", 256)
  var model = Model {}
  model.edit_randomly(edit rng, 300, 200)
  defragment(if rng.below(2) == 0 { none } else { rng.below(200) })
  model.edit_randomly(edit rng, 300, rng.below(20))
  for _ in 0..rng.below(5) { purge(edit model, edit rng, rng.below(80)) }
  model
}

fn expect_order_kept(before: Outline, after: Outline) {
  for at in 1..before.leaves.size {
    if follows(before.leaves, at) { expect follows(after.leaves, at) }
  }

  for range in [2, 4, 32] {
    goal = Goal(256, 90, 10, range)
    is_settled = Survey(after, goal).is_settled
    for at, was_settled in Survey(before, goal).is_settled {
      expect is_settled[at] or not was_settled
    }
  }
}

// Makes a shrink with no edits, and checks the rules after each step and at its end.
fn checked_shrink(settings: Settings, limit: Size?, model: Model) -> Ending {
  (before, rows, writes_before) = (outline_now(), model.scan(), Disk.write_at.calls.size)
  end = min(before.page_count - free_pages(before) + settings.keep, before.page_count)
  var last = before, moved = Set<Size>(), shrink = settings.start(limit)

  ending = shrink.finish(() => {
    now = outline_now()
    expect scan() == rows and count_jumps(now.leaves) <= count_jumps(before.leaves) + 5
    expect end <= now.page_count <= last.page_count
      and Fs.files["tree"].size == now.page_count * 256
    expect now.page_count == end or is_in_use(now, now.page_count - 1)

    expect now.leaves.size == before.leaves.size
    var in_step = 0
    for at, leaf in now.leaves {
      expect leaf == Child { ..before.leaves[at], page: leaf.page }
      if leaf.page == last.leaves[at].page { continue }
      expect limit is not none or not moved.has(at)
      moved.add(at)
      in_step += 1
    }

    expect in_step <= settings.spare
    last = now
  })

  writes = Disk.write_at.calls.size - writes_before
  expect writes == shrink.job.budget.spent and writes <= (limit else writes)
  expect shrink.job.pages_cut == before.page_count - last.page_count
  if free_pages(before) <= settings.keep { expect writes == 0 }
  if before.leaves.all(leaf => leaf.page < end) { expect moved.is_empty() }

  if ending is :over_budget(needed) {
    expect limit is some(pages) and writes + needed > pages
  } else {
    expect ending == :finished and last.page_count == end
    expect_order_kept(before, last)
  }

  ending
}

// A shrink that can't afford any step is followed by one with the budget that it asked for.
fn repeat_until_finished(settings: Settings, limit: Size, model: Model) {
  var budget = limit
  for _ in 0..6 * outline_now().page_count {
    bytes = copy Fs.files["tree"]
    :over_budget(needed) = checked_shrink(settings, budget, model) else return
    budget = if Fs.files["tree"] == bytes { needed } else { limit }
  }

  panic("the shrinks never finish")
}

test "a shrink leaves the pages to keep, and the next writes nothing" (
  seed: u32,
  settings: Settings,
) {
  var rng = random.new(seed), model = purged_tree(edit rng)
  for _ in 0..2 { expect checked_shrink(settings, none, model) == :finished }
}

type SmallBudget = Int where 0 <= it <= 40

test "shrinks with budgets end as one would, and put together what they split" (
  seed: u32,
  settings: Settings,
  budget: SmallBudget,
) {
  var rng = random.new(seed), model = purged_tree(edit rng)
  before = outline_now()
  if rng.below(2) == 0 {
    repeat_until_finished(settings, budget, model)
  } else {
    for _ in 0..rng.below(6) { _ = checked_shrink(settings, budget, model) }
    _ = checked_shrink(settings, none, model)
  }

  expect_order_kept(before, outline_now())
  expect checked_shrink(settings, 0, model) == :finished
}

// A stop can leave the first or the last leaf of a pair by itself, looking as if it could go
// anywhere.
test "a pair of leaves that a stop has split is put together again" {
  model = samples.laid_out([7, 4, 10].map(first_page => Block { first_page, rows: [10, 10] }))
  before = outline_now()
  repeat_until_finished(Settings { keep: each(0, 1, 2, 3), spare: 1 }, 6, model)
  expect_order_kept(before, outline_now())
}

test "the bookmark of a run goes with its leaf, and never passes to another" {
  model = samples.laid_out([3, 6].map(first_page => Block { first_page, rows: [10, 10] }))
  marked = each(2, 4)
  samples.change_tree((edit opened) => opened.bookmark = marked)

  _ = checked_shrink(Settings { spare: each(1, 6) }, none, model)
  after = outline_now()
  expect after.bookmark == if marked == 4 { after.leaves[1].page } else { none }
}

// Deletes the rows of one leaf, which frees its page.
fn empty_leaf(edit model: Model, at: Size) {
  rows = tree.open("tree", :read).rows(outline_now().leaves[at])
  model.commit(deletes: rows.map(row => row.key))
}

// A slide through the file takes about eight nights. The pages that are freed may be side by side,
// and so make a larger hole than the slide's own.
test "nightly shrinks carry on, though each day frees a page near the front" {
  var model = samples.laid_out([Block { first_page: 20, rows: List.filled(100, 2) }])
  _ = checked_shrink(Settings {}, none, model)
  is_one_hole = each(true, false)

  var sizes = List<Size>()
  for night in 0..20 {
    empty_leaf(edit model, if is_one_hole { 1 } else { 1 + night })
    _ = checked_shrink(Settings { spare: 6 }, 50, model)
    sizes.push(outline_now().page_count)
  }

  expect sizes[19] < sizes[9] < sizes[0]
}

test "after a stop and some edits, a shrink with no budget moves no leaf twice" (
  seed: u32,
  settings: Settings,
  budget: SmallBudget,
) {
  var rng = random.new(seed), model = purged_tree(edit rng)
  defragment(none)
  purge(edit model, edit rng, 20)
  for _ in 0..1 + rng.below(4) { _ = checked_shrink(Settings {}, budget, model) }

  purge(edit model, edit rng, rng.below(40))
  model.edit_randomly(edit rng, 300, rng.below(4))
  expect checked_shrink(settings, none, model) == :finished
}

test "a shrink with no budget goes back for a page that was freed behind a stopped one" {
  var model = samples.laid_out([Block { first_page: 9, rows: List.filled(30, 2) }])
  expect checked_shrink(Settings {}, 60, model) is :over_budget(_)
  expect tree.open("tree", :read).slide_next is not none

  empty_leaf(edit model, 1)
  expect checked_shrink(Settings {}, none, model) == :finished
}

// Makes a shrink with something else in each pause. What that writes or adds isn't the shrink's.
fn shrink_among(
  settings: Settings,
  limit: Size?,
  edit model: Model,
  meddle: fn(edit Model),
) -> Size {
  finish_among(settings.start(limit), edit model, meddle)
}

fn finish_among(take shrink: Shrink, edit model: Model, meddle: fn(edit Model)) -> Size {
  var other_writes = Disk.write_at.calls.size, page_count = shrink.outline().page_count
  var pages_cut = 0
  _ = shrink.finish(() => {
    expect scan() == model.scan() and outline_now().page_count <= page_count
    pages_cut += page_count - outline_now().page_count

    writes_before = Disk.write_at.calls.size
    meddle(edit model)
    other_writes += Disk.write_at.calls.size - writes_before
    page_count = outline_now().page_count
  })

  expect Disk.write_at.calls.size - other_writes == shrink.job.budget.spent
  expect shrink.job.pages_cut == pages_cut + page_count - shrink.outline().page_count
  steps = shrink.job.steps
  _ = take shrink
  expect scan() == model.scan()
  steps
}

test "edits, runs and other shrinks between the steps lose nothing" (
  seed: u32,
  settings: Settings,
  budget: u8?,
) {
  var rng = random.new(seed), model = purged_tree(edit rng)
  _ = shrink_among(settings, budget.map(pages => Size(pages)), edit model, (edit rows) => {
    match rng.below(6) {
      0 => rows.edit_randomly(edit rng, 300, rng.below(30), rng.below(30))
      1 => purge(edit rows, edit rng, rng.below(30))
      2 => defragment(rng.below(60))
      3 => _ = Settings { keep: rng.below(5) }.start(rng.below(30)).finish(() => {})
      else => {}
    }
  })

  expect checked_shrink(settings, none, model) == :finished
}

test "an edit that fails between a shrink's steps happens completely or not at all" (
  seed: u32,
  settings: Settings,
) {
  var rng = random.new(seed), model = purged_tree(edit rng)
  _ = shrink_among(settings, none, edit model, (edit rows) => {
    faults.edit_on_failing_disk(edit rows, edit rng, ids: 300, puts: 2, changes: rng.below(30))
  })
}

test "a shrink that's disturbed only once still leaves just the pages to keep" (
  seed: u32,
  settings: Settings,
) {
  var rng = random.new(seed), model = purged_tree(edit rng), pauses_left = 1 + rng.below(4)
  _ = shrink_among(settings, none, edit model, (edit rows) => {
    pauses_left -= 1
    if pauses_left != 0 { return }
    rows.edit_randomly(edit rng, 300, rng.below(200), rng.below(300))
    defragment(rng.below(2) * 1000)
  })

  expect free_pages(outline_now()) <= settings.keep
}

test "shrinks between a run's steps lose nothing, and the run ends" (
  seed: u32,
  settings: Settings,
) {
  var rng = random.new(seed), model = purged_tree(edit rng), steps = 0
  _ = Run(tree.open("tree", :write), Goal(256, 90, 10, 4), 3, none).finish(() => {
    steps += 1
    expect steps <= 200
    _ = checked_shrink(settings, if rng.below(2) == 0 { none } else { rng.below(30) }, model)
  })

  expect scan() == model.scan()
}

// Each pause frees the first leaf's page. With new rows too, the file grows, as a queue's would.
test "a shrink ends, even if edits keep making new work for it" {
  var model = samples.laid_out([Block { first_page: 20, rows: List.filled(100, 10) }])
  var next_id = 1000
  new_rows = each(0, 10, 300)
  _ = shrink_among(Settings { spare: 6 }, none, edit model, (edit rows) => {
    expect next_id < 1000 + 45 * 300
    arriving = List.filled_by(new_rows, at => samples.row_of((next_id + at).zero_pad(5)))
    leaving = (rows.scan() + arriving).sorted_by(row => row.key)[..max(new_rows, 10)]
    rows.commit(arriving, leaving.map(row => row.key))
    next_id += 300
  })
}

// Each shrink may have to undo the last one's commit, out of its own budget.
test "shrinks that are cut short keep the rows, and later ones finish the job" (
  seed: u32,
  settings: Settings,
  fault: Fault,
) {
  var rng = random.new(seed), model = purged_tree(edit rng)
  first = outline_now()
  for _ in 0..8 {
    (before, limit, writes_before) = (outline_now(), rng.below(60), Disk.write_at.calls.size)
    fault.strike(changes: rng.below(40), seed: rng.below(1000), () => {
      _ = settings.start(limit).finish(() => {})
    })

    expect Disk.write_at.calls.size - writes_before <= limit
    expect scan() == model.scan()
      and count_jumps(outline_now().leaves) <= count_jumps(before.leaves) + 5
  }

  expect checked_shrink(settings, none, model) == :finished
  expect_order_kept(first, outline_now())
  expect Fs.files["tree"].size == outline_now().page_count * 256
}

test "a shrink never makes an old copy of a page pass for a good one" (
  seed: u32,
  settings: Settings,
) {
  var rng = random.new(seed), model = purged_tree(edit rng)
  faults.expect_old_page_never_passes(edit model, edit rng, ids: 300, puts: 30, () => {
    _ = settings.start(none).finish(() => {})
  })
}

data Trimming { settings: Settings = Settings {}, range: SmallRange = 4 }

fn Trimming.goal(self) -> Goal { Goal(256, 90, 10, @range) }

fn Trimming.start_run(self, limit: Size?) -> Run {
  Run(tree.open("tree", :write), @goal(), @settings.spare, limit)
}

// A trim with no repacking before it meets every kind of leaf.
fn Trimming.start(self, limit: Size?) -> Shrink { @start_run(limit).into_trim(@settings.keep) }

fn settled_pages(found: Outline, goal: Goal) -> Set<Int> {
  var pages = Set<Int>()
  for at, is_settled in Survey(found, goal).is_settled {
    if is_settled { pages.add(found.leaves[at].page) }
  }

  pages
}

// Makes a trim with no edits, and checks the rules after each step and at its end.
fn checked_trim(trimming: Trimming, limit: Size?, model: Model) -> Ending {
  (before, rows, writes_before) = (outline_now(), model.scan(), Disk.write_at.calls.size)
  (keep, settled) = (trimming.settings.keep, settled_pages(before, trimming.goal()))
  var last = before, shrink = trimming.start(limit)

  ending = shrink.finish(() => {
    now = outline_now()
    expect scan() == rows and now.leaves.size == before.leaves.size
    expect now.page_count <= last.page_count and Fs.files["tree"].size == now.page_count * 256
    expect free_pages(now) >= keep
    expect_order_kept(before, now)

    var in_step = 0
    for at, leaf in now.leaves {
      expect leaf == Child { ..before.leaves[at], page: leaf.page }
      if settled.has(before.leaves[at].page) { expect leaf == before.leaves[at] }
      in_step += Int(leaf.page != last.leaves[at].page)
    }

    expect in_step <= max(trimming.settings.spare, trimming.range)
    last = now
  })

  writes = Disk.write_at.calls[writes_before..]
  expect not writes.any(call => settled.has(call.args.at / 256))
  expect writes.size == shrink.job.budget.spent and writes.size <= (limit else writes.size)
  expect shrink.job.pages_cut == before.page_count - last.page_count

  if ending is :over_budget(needed) {
    expect limit is some(pages) and writes.size + needed > pages

    // Free pages are only left at the end if they're to be kept, or a cut's 3 writes are too many.
    expect is_in_use(last, last.page_count - 1)
      or free_pages(last) <= keep
      or writes.size + 3 > (limit else 0)
  } else {
    expect ending == :finished
    expect free_pages(last) <= keep or is_held_up(last, trimming)
    if free_pages(before) <= keep or is_held_up(before, trimming) { expect writes.is_empty() }
  }

  ending
}

// No page is free past the last leaves that have to stay, and nothing there fits in a hole. It
// shares no code with a trim's plan.
fn is_held_up(found: Outline, trimming: Trimming) -> Bool {
  var pieces = found.branches.map(number => List.filled(1, Int(number)))
  for at, leaf in found.leaves {
    if at == 0 or not follows(found.leaves, at) { pieces.push([]) }
    pieces[pieces.size - 1].push(leaf.page)
  }

  settled = settled_pages(found, trimming.goal())
  staying = pieces.filter(
    piece => piece.size > max(trimming.range, trimming.settings.spare)
      or piece.any(it => settled.has(it))
  )

  last_staying = staying.join([]).max() else 0
  marks = List
    .filled_by(found.page_count, it => it == 0 or is_in_use(found, it))
    .map(is_used => if is_used { u8('x') } else { u8('.') })
  not marks[last_staying..].has('.')
    and pieces.all(piece => piece[0] <= last_staying or not marks.contains(".".repeat(piece.size)))
}

// Short stretches of leaves, mostly full, lie anywhere in the file among holes of every size.
fn patchy_tree(edit rng: random.Rng) -> Model {
  var blocks = List.filled_by(1 + rng.below(16), _ => Block {
    first_page: 0,
    rows: List.filled_by(1 + rng.below(1 + rng.below(9)), _ => min(1 + rng.below(40), 10)),
  })

  var in_file = List.filled_by(blocks.size, at => at), next_page = 1
  rng.shuffle(edit in_file)
  widest = 1 + rng.below(8)
  for at in in_file {
    blocks[at].first_page = next_page + rng.below(2) * rng.below(1 + widest)
    next_page = blocks[at].first_page + blocks[at].rows.size
  }

  samples.laid_out(blocks)
}

fn any_tree(edit rng: random.Rng) -> Model {
  if rng.below(3) == 0 { purged_tree(edit rng) } else { patchy_tree(edit rng) }
}

test "a trim gives back all that it can, and the next writes nothing" (
  seed: u32,
  trimming: Trimming,
) {
  var rng = random.new(seed), model = any_tree(edit rng)
  expect checked_trim(trimming, none, model) == :finished
  expect checked_trim(trimming, 0, model) == :finished
}

test "trims with budgets get the job done" (seed: u32, trimming: Trimming, budget: SmallBudget) {
  var rng = random.new(seed), model = any_tree(edit rng), limit: Size = budget
  for _ in 0..6 * outline_now().page_count {
    bytes = copy Fs.files["tree"]
    :over_budget(needed) = checked_trim(trimming, limit, model) else return
    limit = if Fs.files["tree"] == bytes { needed } else { budget }
  }

  panic("the trims never finish")
}

// Adds free pages at the file's end, as a purge of the rows there would.
fn add_free_tail(pages: Size) {
  samples.change_tree((edit opened) => {
    for at in 0..pages { _ = opened.claim_page(opened.page_count() + at) }
  })
}

test "whatever its budget, a trim leaves no free pages at the end that it could have cut off" (
  seed: u32,
  trimming: Trimming,
) {
  var rng = random.new(seed), model = any_tree(edit rng)
  for _ in 0..3 {
    add_free_tail(rng.below(20))
    _ = checked_trim(trimming, rng.below(16), model)
  }
}

// Makes a run and its trim. Returns how it ended, and its steps.
fn trimming_run(
  trimming: Trimming,
  limit: Size?,
  pause: fn() fails page.Damage | io.Error,
) -> (Ending, Size) {
  var run = trimming.start_run(limit)
  repacking = run.finish(pause)
  var shrink = run.into_trim(trimming.settings.keep)
  ending = shrink.finish_run(repacking, pause)
  (ending, shrink.job.steps)
}

test "a run with a trim leaves no more jumps, and no longer a file, than one without" (
  seed: u32,
  trimming: Trimming,
  budget: u8?,
) {
  var rng = random.new(seed), model = any_tree(edit rng)
  (bytes, limit) = (copy Fs.files["tree"], budget.map(pages => Size(pages)))
  plain_ending = trimming.start_run(limit).finish(() => {})
  (plain, plain_bytes) = (outline_now(), copy Fs.files["tree"])

  io.save("tree", bytes)
  writes_before = Disk.write_at.calls.size
  (ending, _) = trimming_run(trimming, limit, () => { expect scan() == model.scan() })
  if limit is some(pages) { expect Disk.write_at.calls.size - writes_before <= pages }
  expect count_jumps(outline_now().leaves) <= count_jumps(plain.leaves)
  expect Fs.files["tree"].size <= plain_bytes.size

  if plain_ending is :over_budget(_) {
    expect ending == plain_ending and Fs.files["tree"] == plain_bytes
  } else if ending is not :over_budget(_) {
    expect ending == plain_ending
    expect checked_trim(trimming, 0, model) == :finished
  }
}

test "repacking and trimming don't keep undoing each other's work" (
  seed: u32,
  trimming: Trimming,
  budget: SmallBudget?,
) {
  var rng = random.new(seed), _model = any_tree(edit rng), limit = budget.map(pages => Size(pages))
  for _ in 0..6 * outline_now().page_count {
    (ending, steps) = trimming_run(trimming, limit, () => {})
    limit = budget.map(pages => Size(pages))
    if steps > 0 { continue }
    :over_budget(needed) = ending else return
    limit = needed
  }

  panic("the runs never end")
}

test "a trim leaves a stopped shrink's slide for the next shrink" {
  model = samples.laid_out([Block { first_page: 9, rows: List.filled(30, 10) }])
  expect checked_shrink(Settings {}, 60, model) is :over_budget(_)
  slide_next = tree.open("tree", :read).slide_next else panic("a slide is under way")
  add_free_tail(1)

  page_count = outline_now().page_count
  expect checked_trim(Trimming {}, none, model) == :finished
  expect outline_now().page_count == page_count - 1
    and tree.open("tree", :read).slide_next == slide_next
  expect checked_shrink(Settings {}, none, model) == :finished
  expect count_jumps(outline_now().leaves) == 0
}

// The edits may settle leaves that the trim had planned to move.
test "a trim among edits, runs and shrinks loses nothing, and moves no settled leaf" (
  seed: u32,
  trimming: Trimming,
  budget: u8?,
) {
  var rng = random.new(seed), model = any_tree(edit rng), last = outline_now()
  _ = finish_among(trimming.start(budget.map(pages => Size(pages))), edit model, (edit rows) => {
    (now, settled) = (outline_now(), settled_pages(last, trimming.goal()))
    if now.page_count < last.page_count { expect free_pages(now) >= trimming.settings.keep }
    for at, leaf in last.leaves {
      if settled.has(leaf.page) { expect now.leaves[at] == leaf }
    }

    match rng.below(6) {
      0 => rows.edit_randomly(edit rng, 300, rng.below(30), rng.below(30))
      1 => purge(edit rows, edit rng, rng.below(30))
      2 => _ = trimming_run(trimming, rng.below(60), () => {})
      3 => _ = Settings { keep: rng.below(5) }.start(rng.below(30)).finish(() => {})
      else => rows.edit_randomly(edit rng, 300, 1)
    }

    last = outline_now()
  })

  expect checked_trim(trimming, none, model) == :finished
}

// Three leaves at the file's end fit in no hole, so the trim moves the lone leaf that's before
// them. Each pause puts that leaf back, as an edit that fills its page and frees another would.
test "a trim ends, even if edits keep blocking its way" {
  var model = samples.laid_out([
    Block { first_page: 3, rows: [10, 10, 10, 10] },
    Block { first_page: 8, rows: [2, 2, 2] },
    Block { first_page: 7, rows: [2] },
  ])

  var pauses = 0
  _ = finish_among(
    Trimming { settings: Settings { spare: 1 } }.start(none),
    edit model,
    (edit _rows) => {
      pauses += 1
      expect pauses <= 5
      from = outline_now().leaves[7].page
      samples.change_tree((edit opened) => {
        if from != 7 { relocate(edit opened, [Move { from, to: 7 }]) }
      })
    },
  )

  expect pauses > 1 and outline_now().page_count == 11
  expect checked_trim(Trimming {}, none, model) == :finished and outline_now().page_count == 10
}

// Each run may have to undo the last one's commit, out of its own budget.
test "runs that are cut short as they trim keep the rows, and a later trim finishes the job" (
  seed: u32,
  trimming: Trimming,
  fault: Fault,
) {
  var rng = random.new(seed), model = any_tree(edit rng)
  if rng.below(2) == 0 {
    _ = trimming.start_run(none).finish(() => {})
  }

  for _ in 0..8 {
    (before, limit, writes_before) = (outline_now(), rng.below(60), Disk.write_at.calls.size)
    fault.strike(changes: rng.below(30), seed: rng.below(1000), () => {
      _ = trimming.start(limit).finish(() => {})
    })

    expect Disk.write_at.calls.size - writes_before <= limit and scan() == model.scan()
    expect count_jumps(outline_now().leaves) <= count_jumps(before.leaves)
  }

  expect checked_trim(trimming, none, model) == :finished
  expect Fs.files["tree"].size == outline_now().page_count * 256
}

test "a trim never makes an old copy of a page pass for a good one" (
  seed: u32,
  trimming: Trimming,
) {
  var rng = random.new(seed), model = purged_tree(edit rng)
  faults.expect_old_page_never_passes(edit model, edit rng, ids: 300, puts: 30, () => {
    _ = trimming.start(none).finish(() => {})
  })
}

// The edit fails at each of its changes to the disk in turn.
test "with nothing to give back, a trim leaves a whole journal, and cuts off anything less" {
  model = samples.laid_out([Block { first_page: 1, rows: [10, 10, 10, 8] }])
  good = copy Fs.files["tree"]
  var journals = 0
  for change in 0..12 {
    io.save("tree", good)
    Fault.failed_change.strike(change, seed: 0, () => {
      samples.change_tree((edit opened) => opened.delete(model.scan()[37].key))
    })

    (bytes, rows, writes_before) = (copy Fs.files["tree"], scan(), Disk.write_at.calls.size)
    has_journal = not journal.read(io.open("tree")).is_empty()
    journals += Int(has_journal)
    expect trimming_run(Trimming {}, none, () => {}) == (:finished, 0)
    expect Disk.write_at.calls.size == writes_before and scan() == rows
    expect Fs.files["tree"] == if has_journal { bytes[..] } else { bytes[..good.size] }
  }

  expect journals > 0
}
