import io
import random
import system { FakeDisk }
import ./checks { count_jumps, expect_order_kept, follows, free_pages, is_in_use, outline_now }
import ./defrag { Run }
import ./faults { Fault }
import ./journal
import ./page { Child }
import ./samples { Block, Model, SmallRange, purged_tree, scan }
import ./shrink { Meddling, Settings, SmallBudget, checked_shrink }
import ./tree

with Fs, Disk, FileInfo, FileControl = FakeDisk.new()

data Trimming { settings: Settings = Settings {}, range: SmallRange = 4 }

fn Trimming.goal(self) -> Goal { Goal(256, 90, 10, @range) }

fn Trimming.start_run(self, limit: Size?) -> Run {
  Run(tree.open("tree", :write), @goal(), @settings.spare, limit)
}

// A trim with no repacking before it meets every kind of leaf.
fn Trimming.trim_alone<E>(self, edit run: Run, pause: fn() fails E) -> Ending {
  run.trim(:finished, @settings.keep, pause)
}

fn settled_pages(found: Outline, goal: Goal) -> Set<Int> {
  var pages = Set<Int>()
  for at, is_settled in Survey(found, goal).is_settled {
    if is_settled { pages.add(found.leaves[at].page) }
  }

  pages
}

// Makes a trim with no edits, and checks the rules after each step and at its end.
fn checked_trim(trimming: Trimming, limit: Size?, model: Model) -> Ending {
  (before, rows, writes_before) = (outline_now(), model.scan(), Disk.write_at.calls.size)
  (keep, settled) = (trimming.settings.keep, settled_pages(before, trimming.goal()))
  var last = before, run = trimming.start_run(limit)

  ending = trimming.trim_alone(edit run, () => {
    now = outline_now()
    expect scan() == rows and now.leaves.size == before.leaves.size
    expect now.page_count <= last.page_count and Fs.files["tree"].size == now.page_count * 256
    expect free_pages(now) >= keep
    expect_order_kept(before, now)

    var in_step = 0
    for at, leaf in now.leaves {
      expect leaf == Child { ..before.leaves[at], page: leaf.page }
      if settled.has(before.leaves[at].page) { expect leaf == before.leaves[at] }
      in_step += Int(leaf.page != last.leaves[at].page)
    }

    expect in_step <= max(trimming.settings.spare, trimming.range)
    last = now
  })

  writes = Disk.write_at.calls[writes_before..]
  expect not writes.any(call => settled.has(call.args.at / 256))
  expect writes.size == run.job.budget.spent and writes.size <= (limit else writes.size)
  expect run.job.pages_cut == before.page_count - last.page_count

  if ending is :over_budget(needed) {
    expect limit is some(pages) and writes.size + needed > pages

    // Free pages are only left at the end if they're to be kept, or a cut's 3 writes are too many.
    expect is_in_use(last, last.page_count - 1)
      or free_pages(last) <= keep
      or writes.size + 3 > (limit else 0)
  } else {
    expect ending == :finished
    expect free_pages(last) <= keep or is_held_up(last, trimming)
    if free_pages(before) <= keep or is_held_up(before, trimming) { expect writes.is_empty() }
  }

  ending
}

// No page is free past the last leaves that have to stay, and nothing there fits in a hole. It
// shares no code with a trim's plan.
fn is_held_up(found: Outline, trimming: Trimming) -> Bool {
  var pieces = found.branches.map(number => List.filled(1, Int(number)))
  for at, leaf in found.leaves {
    if at == 0 or not follows(found.leaves, at) { pieces.push([]) }
    pieces[pieces.size - 1].push(leaf.page)
  }

  settled = settled_pages(found, trimming.goal())
  staying = pieces.filter(
    piece => piece.size > max(trimming.range, trimming.settings.spare)
      or piece.any(it => settled.has(it))
  )

  last_staying = staying.join([]).max() else 0
  marks = List
    .filled_by(found.page_count, it => it == 0 or is_in_use(found, it))
    .map(is_used => if is_used { u8('x') } else { u8('.') })
  not marks[last_staying..].has('.')
    and pieces.all(piece => piece[0] <= last_staying or not marks.contains(".".repeat(piece.size)))
}

// Short stretches of leaves, mostly full, lie anywhere in the file among holes of every size.
fn patchy_tree(edit rng: random.Rng) -> Model {
  var blocks = List.filled_by(1 + rng.below(16), _ => Block {
    first_page: 0,
    rows: List.filled_by(1 + rng.below(1 + rng.below(9)), _ => min(1 + rng.below(40), 10)),
  })

  var in_file = List.filled_by(blocks.size, at => at), next_page = 1
  rng.shuffle(edit in_file)
  widest = 1 + rng.below(8)
  for at in in_file {
    blocks[at].first_page = next_page + rng.below(2) * rng.below(1 + widest)
    next_page = blocks[at].first_page + blocks[at].rows.size
  }

  samples.laid_out(blocks)
}

fn any_tree(edit rng: random.Rng) -> Model {
  if rng.below(3) == 0 { purged_tree(edit rng) } else { patchy_tree(edit rng) }
}

test "a trim gives back all that it can, and the next writes nothing" (
  seed: u32,
  trimming: Trimming,
) {
  var rng = random.new(seed), model = any_tree(edit rng)
  expect checked_trim(trimming, none, model) == :finished
  expect checked_trim(trimming, 0, model) == :finished
}

test "trims with budgets get the job done" (seed: u32, trimming: Trimming, budget: SmallBudget) {
  var rng = random.new(seed), model = any_tree(edit rng), limit: Size = budget
  for _ in 0..6 * outline_now().page_count {
    bytes = copy Fs.files["tree"]
    :over_budget(needed) = checked_trim(trimming, limit, model) else return
    limit = if Fs.files["tree"] == bytes { needed } else { budget }
  }

  panic("the trims never finish")
}

// Adds free pages at the file's end, as a purge of the rows there would.
fn add_free_tail(pages: Size) {
  samples.change_tree((edit opened) => {
    for at in 0..pages { _ = opened.claim_page(opened.page_count() + at) }
  })
}

test "whatever its budget, a trim leaves no free pages at the end that it could have cut off" (
  seed: u32,
  trimming: Trimming,
) {
  var rng = random.new(seed), model = any_tree(edit rng)
  for _ in 0..3 {
    add_free_tail(rng.below(20))
    _ = checked_trim(trimming, rng.below(16), model)
  }
}

// Makes a run and its trim. Returns how it ended, and its steps.
fn trimming_run(
  trimming: Trimming,
  limit: Size?,
  pause: fn() fails page.Damage | io.Error,
) -> (Ending, Size) {
  var run = trimming.start_run(limit)
  repacking = run.finish(pause)
  ending = run.trim(repacking, trimming.settings.keep, pause)
  (ending, run.job.steps)
}

test "a run with a trim leaves no more jumps, and no longer a file, than one without" (
  seed: u32,
  trimming: Trimming,
  budget: u8?,
) {
  var rng = random.new(seed), model = any_tree(edit rng)
  (bytes, limit) = (copy Fs.files["tree"], budget.map(pages => Size(pages)))
  plain_ending = trimming.start_run(limit).finish(() => {})
  (plain, plain_bytes) = (outline_now(), copy Fs.files["tree"])

  io.save("tree", bytes)
  writes_before = Disk.write_at.calls.size
  (ending, _) = trimming_run(trimming, limit, () => { expect scan() == model.scan() })
  if limit is some(pages) { expect Disk.write_at.calls.size - writes_before <= pages }
  expect count_jumps(outline_now().leaves) <= count_jumps(plain.leaves)
  expect Fs.files["tree"].size <= plain_bytes.size

  if plain_ending is :over_budget(_) {
    expect ending == plain_ending and Fs.files["tree"] == plain_bytes
  } else if ending is not :over_budget(_) {
    expect ending == plain_ending
    expect checked_trim(trimming, 0, model) == :finished
  }
}

test "repacking and trimming don't keep undoing each other's work" (
  seed: u32,
  trimming: Trimming,
  budget: SmallBudget?,
) {
  var rng = random.new(seed), _model = any_tree(edit rng), limit = budget.map(pages => Size(pages))
  for _ in 0..6 * outline_now().page_count {
    (ending, steps) = trimming_run(trimming, limit, () => {})
    limit = budget.map(pages => Size(pages))
    if steps > 0 { continue }
    :over_budget(needed) = ending else return
    limit = needed
  }

  panic("the runs never end")
}

test "a trim leaves a stopped shrink's slide for the next shrink" {
  model = samples.laid_out([Block { first_page: 9, rows: List.filled(30, 10) }])
  expect checked_shrink(Settings {}, 60, model) is :over_budget(_)
  slide_next = tree.open("tree", :read).slide_next else panic("a slide is under way")
  add_free_tail(1)

  page_count = outline_now().page_count
  expect checked_trim(Trimming {}, none, model) == :finished
  expect outline_now().page_count == page_count - 1
    and tree.open("tree", :read).slide_next == slide_next
  expect checked_shrink(Settings {}, none, model) == :finished
  expect count_jumps(outline_now().leaves) == 0
}

// Makes a trim with something else in each pause.
fn trim_among(trimming: Trimming, limit: Size?, edit model: Model, meddle: fn(edit Model)) {
  var run = trimming.start_run(limit), meddling = Meddling(run.job)
  _ = trimming.trim_alone(edit run, () => meddling.pause(edit model, meddle))
  meddling.expect_counts_of(run.job)
  _ = take run
  expect scan() == model.scan()
}

// The edits may settle leaves that the trim had planned to move.
test "a trim among edits, runs and shrinks loses nothing, and moves no settled leaf" (
  seed: u32,
  trimming: Trimming,
  budget: u8?,
) {
  var rng = random.new(seed), model = any_tree(edit rng), last = outline_now()
  trim_among(trimming, budget.map(pages => Size(pages)), edit model, (edit rows) => {
    (now, settled) = (outline_now(), settled_pages(last, trimming.goal()))
    if now.page_count < last.page_count { expect free_pages(now) >= trimming.settings.keep }
    for at, leaf in last.leaves {
      if settled.has(leaf.page) { expect now.leaves[at] == leaf }
    }

    match rng.below(6) {
      0 => rows.edit_randomly(edit rng, 300, rng.below(30), rng.below(30))
      1 => rows.purge(edit rng, rng.below(30))
      2 => _ = trimming_run(trimming, rng.below(60), () => {})
      3 => _ = Settings { keep: rng.below(5) }.start(rng.below(30)).finish(() => {})
      else => rows.edit_randomly(edit rng, 300, 1)
    }

    last = outline_now()
  })

  expect checked_trim(trimming, none, model) == :finished
}

// Three leaves at the file's end fit in no hole, so the trim moves the lone leaf that's before
// them. Each pause puts that leaf back, as an edit that fills its page and frees another would.
test "a trim ends, even if edits keep blocking its way" {
  var model = samples.laid_out([
    Block { first_page: 3, rows: [10, 10, 10, 10] },
    Block { first_page: 8, rows: [2, 2, 2] },
    Block { first_page: 7, rows: [2] },
  ])

  var pauses = 0
  trim_among(Trimming { settings: Settings { spare: 1 } }, none, edit model, (edit _rows) => {
    pauses += 1
    expect pauses <= 5
    from = outline_now().leaves[7].page
    samples.change_tree((edit opened) => {
      if from == 7 { return }
      expect opened.claim_page(7)
      opened.move_page(opened.node(from), from, 7)
      opened.release(from)
    })
  })

  expect pauses > 1 and outline_now().page_count == 11
  expect checked_trim(Trimming {}, none, model) == :finished and outline_now().page_count == 10
}

// Each run may have to undo the last one's commit, out of its own budget.
test "runs that are cut short as they trim keep the rows, and a later trim finishes the job" (
  seed: u32,
  trimming: Trimming,
  fault: Fault,
) {
  var rng = random.new(seed), model = any_tree(edit rng)
  if rng.below(2) == 0 {
    _ = trimming.start_run(none).finish(() => {})
  }

  for _ in 0..8 {
    (before, limit, writes_before) = (outline_now(), rng.below(60), Disk.write_at.calls.size)
    fault.strike(changes: rng.below(30), seed: rng.below(1000), () => {
      var run = trimming.start_run(limit)
      _ = trimming.trim_alone(edit run, () => {})
    })

    expect Disk.write_at.calls.size - writes_before <= limit and scan() == model.scan()
    expect count_jumps(outline_now().leaves) <= count_jumps(before.leaves)
  }

  expect checked_trim(trimming, none, model) == :finished
  expect Fs.files["tree"].size == outline_now().page_count * 256
}

test "a trim never makes an old copy of a page pass for a good one" (
  seed: u32,
  trimming: Trimming,
) {
  var rng = random.new(seed), model = purged_tree(edit rng)
  faults.expect_old_page_never_passes(edit model, edit rng, ids: 300, puts: 30, () => {
    var run = trimming.start_run(none)
    _ = trimming.trim_alone(edit run, () => {})
  })
}

// The edit fails at each of its changes to the disk in turn.
test "with nothing to give back, a trim leaves a whole journal, and cuts off anything less" {
  model = samples.laid_out([Block { first_page: 1, rows: [10, 10, 10, 8] }])
  good = copy Fs.files["tree"]
  var journals = 0
  for change in 0..12 {
    io.save("tree", good)
    Fault.failed_change.strike(change, seed: 0, () => {
      samples.change_tree((edit opened) => opened.delete(model.scan()[37].key))
    })

    (bytes, rows, writes_before) = (copy Fs.files["tree"], scan(), Disk.write_at.calls.size)
    has_journal = not journal.read(io.open("tree")).is_empty()
    journals += Int(has_journal)
    expect trimming_run(Trimming {}, none, () => {}) == (:finished, 0)
    expect Disk.write_at.calls.size == writes_before and scan() == rows
    expect Fs.files["tree"] == if has_journal { bytes[..] } else { bytes[..good.size] }
  }

  expect journals > 0
}
