import clock
import random
import system { FakeDisk }
import ./checks { count_jumps, outline_now }
import ./faults { Fault }
import ./pager
import ./samples { Block, Model, SmallRange, SmallSpare, row_of, scan }

with Fs, Disk, FileInfo, FileControl = FakeDisk.new()

type SmallSlack = Int where 0 <= it <= 20

data Settings {
  fill: survey.Fill = 90,
  slack: SmallSlack = 10,
  range: SmallRange = 4,
  spare: SmallSpare = 3,
}

fn Settings.start(self, limit: Size?) -> Run {
  Run(tree.open("tree", :write), Goal(256, @fill, @slack, @range), @spare, limit)
}

fn layout() -> List<Child> { outline_now().leaves }

fn random_tree(edit rng: random.Rng, puts: Size) -> Model {
  tree.create("tree", 256)
  var model = Model {}
  model.edit_randomly(edit rng, 1000, puts)
  model
}

// The pages of every `range` leaves that are in order and full enough, with their contents. It's
// worked out from the rows, in the slow way.
fn good_pages(settings: Settings) -> Map<Int, List<u8>> {
  var opened = tree.open("tree", :read)
  leaves = opened.outline().leaves
  sizes = leaves.map(leaf => opened.rows(leaf).map(row => 4 + row.key.size + row.value.size))
  var good = Map<Int, List<u8>>()
  for start in 0..=leaves.size - settings.range {
    is_good = every at in start..start + settings.range {
      leaves[at].page == leaves[start].page + at - start
        and (at == leaves.size - 1
          or 100 * (sizes[at].sum() + sizes[at + 1][0]) > 249 * (settings.fill - settings.slack))
    }

    if not is_good { continue }
    for leaf in leaves[start..start + settings.range] { good[leaf.page] = page_bytes(leaf.page) }
  }

  good
}

// While a killed commit's journal is there, which makes the file's size odd, it has the true pages.
fn page_bytes(number: Int) -> List<u8> {
  if Fs.files["tree"].size % 2 == 1 { return pager.open("tree", :read).read(number) }
  Fs.files["tree"][number * 256..(number + 1) * 256]
}

fn expect_left_alone(good: Map<Int, List<u8>>) {
  in_use = Set.of(layout().map(leaf => Int(leaf.page)))
  for number, contents in good { expect in_use.has(number) and page_bytes(number) == contents }
}

fn pages_in_use() -> Size {
  outline = outline_now()
  1 + outline.branches.size + outline.leaves.size
}

fn branch_pages() -> Set<Size> { Set.of(outline_now().branches) }

// What limits the file's growth in the next step.
data Growth { file_pages: Size, branches: Set<Size>, most_in_use: Size }

fn Growth.new(most_so_far: Size = 0) -> Growth {
  Growth {
    file_pages: Fs.files["tree"].size / 256,
    branches: branch_pages(),
    most_in_use: max(most_so_far, pages_in_use()),
  }
}

// A run may use its spare pages on top of the most that the tree has needed since it began, and a
// step may need one more for each branch that it puts in a new page.
fn Growth.check_step(edit self, spare: Size) {
  now = Growth(@most_in_use)
  needed = @most_in_use + spare + now.branches.difference(@branches).size
  expect now.file_pages <= max(@file_pages, needed)
  self = now
}

fn expect_within_budget(run: Run, limit: Size?, ending: Ending, writes: Size) {
  expect writes == run.job.budget.spent
  if limit is some(pages) { expect writes <= pages }
  if ending is :over_budget(needed) { expect limit is some(pages) and writes + needed > pages }
}

// The limit on jumps, with the allowance that README.md gives. It shares no code with a run.
fn expect_no_more_scattered(before: [Child], after: [Child]) {
  expect count_jumps(after) <= count_jumps(before) + (after.size - before.size).abs() + 5
}

// Makes a run, and checks the rules after each of its steps. Returns the number of steps.
fn checked_run(settings: Settings, limit: Size?, model: Model) -> Size {
  good = good_pages(settings)
  rows = model.scan()
  before = layout()
  writes_before = Disk.write_at.calls.size
  var growth = Growth(), run = settings.start(limit)

  ending = run.finish(() => {
    expect scan() == rows
    expect_left_alone(good)
    if limit is not none { expect_no_more_scattered(before, layout()) }
    growth.check_step(settings.spare)
  })

  after = run.survey().outline.leaves
  expect_no_more_scattered(before, after)
  expect run.added.jumps == count_jumps(after) - count_jumps(before)
  expect run.added.leaves == after.size - before.size

  // A good page isn't even written with the bytes that it already has.
  writes = Disk.write_at.calls[writes_before..]
  expect not writes.any(call => good.has(call.args.at / 256))
  expect_within_budget(run, limit, ending, writes.size)
  run.job.steps
}

data Round { puts: u8, deletes: u8, budget: u8? }
type Rounds = List<Round> where it.size <= 4

test "the rules hold through rounds of edits and runs" (
  seed: u32,
  settings: Settings,
  rounds: Rounds,
) {
  var rng = random.new(seed), model = random_tree(edit rng, 150)
  for round in rounds {
    _ = checked_run(settings, round.budget.map(pages => Size(pages)), model)
    model.edit_randomly(edit rng, 1000, round.puts / 4, round.deletes)
  }

  _ = checked_run(settings, none, model)
  expect checked_run(settings, none, model) == 0
}

// A tree that was once in order has few jumps for a run to save, and many that it could add.
test "the rules hold on a tree in service, whatever fill it had before" (
  seed: u32,
  settings: Settings,
) {
  var rng = random.new(seed), model = random_tree(edit rng, 400)
  fill = if rng.below(2) == 0 { settings.fill } else { 30 + rng.below(71) }
  _ = Settings { fill, spare: 6 }.start(none).finish(() => {})
  model.edit_randomly(edit rng, 1000, rng.below(10), rng.below(300))
  for _ in 0..2 { _ = checked_run(settings, rng.below(300), model) }
}

test "with no budget, a scattered tree ends with no jumps, at the chosen fullness" {
  var rng = random.new(1), model = random_tree(edit rng, 400)
  expect survey.jumps(layout()) > 50

  settings = Settings { fill: each(30, 70, 100), range: 8, spare: each(1, 6) }
  _ = checked_run(settings, none, model)
  leaves = layout()
  expect survey.jumps(leaves) == 0
  for at in 1..leaves.size {
    expect 100 * leaves[at - 1].used <= 249 * settings.fill
    expect 100 * (leaves[at - 1].used + leaves[at].first_row) > 249 * settings.fill
  }
}

test "a small budget goes to the worst range" {
  var rng = random.new(1), model = random_tree(edit rng, 600)
  ids = List.filled_by(200, at => 500 + at).filter(id => id % 4 != 0)
  model.commit(deletes: ids.map(id => samples.key_of(id)))

  before = layout()
  expect checked_run(Settings {}, 40, model) > 0
  keys_after = Set.of(layout().map(leaf => (leaf.key, leaf.used)))
  repacked = before.filter(leaf => not keys_after.has((leaf.key, leaf.used)))
  expect repacked.size > 4
  expect repacked.all(leaf => samples.key_of(480) <= leaf.key <= samples.key_of(720))
}

// Makes a run with random edits after most of its steps, and checks the rules after each. The pages
// that the edits write or add to the file aren't the run's.
fn checked_run_with_edits(
  settings: Settings,
  limit: Size?,
  edit model: Model,
  edit rng: random.Rng,
) {
  var other_writes = Disk.write_at.calls.size
  var good = good_pages(settings), growth = Growth(), run = settings.start(limit)
  ending = run.finish(() => {
    expect scan() == model.scan()
    expect_left_alone(good)
    growth.check_step(settings.spare)
    if rng.below(4) == 0 { return }

    writes_before = Disk.write_at.calls.size
    puts = if rng.below(8) == 0 { 20 } else { rng.below(3) }
    model.edit_randomly(edit rng, 1000, puts, rng.below(40))
    other_writes += Disk.write_at.calls.size - writes_before
    (good, growth) = (good_pages(settings), Growth(growth.most_in_use))
  })

  expect_within_budget(run, limit, ending, Disk.write_at.calls.size - other_writes)
  _ = take run
  expect scan() == model.scan()
}

test "edits between the steps are kept, and good ranges are left alone" (
  seed: u32,
  settings: Settings,
) {
  var rng = random.new(seed), model = random_tree(edit rng, 150)
  checked_run_with_edits(settings, none, edit model, edit rng)
}

test "runs with budgets keep the rules among edits, and end once those stop" (
  seed: u32,
  settings: Settings,
) {
  var rng = random.new(seed), model = random_tree(edit rng, 150)
  for _ in 0..3 {
    checked_run_with_edits(settings, rng.below(200), edit model, edit rng)
  }

  _ = expect_runs_to_end(settings, 60, model)
}

// The run has the file open already, and has to find the journal when it takes the lock again.
test "an edit that fails between two steps happens completely or not at all" (
  seed: u32,
  settings: Settings,
) {
  var rng = random.new(seed), model = random_tree(edit rng, 150), run = settings.start(none)
  _ = run.finish(() => {
    expect scan() == model.scan()
    faults.edit_on_failing_disk(edit model, edit rng, ids: 1000, puts: 3, changes: rng.below(40))
  })

  _ = take run
  expect scan() == model.scan()
}

test "a run ends, even if edits keep making new work for it" {
  var rng = random.new(1), model = random_tree(edit rng, 400), steps = 0
  leaves = layout().size
  _ = Settings {}.start(none).finish(() => {
    steps += 1
    expect steps <= 2 * leaves
    model.edit_randomly(edit rng, 1000, 20, 20)
  })
}

type SmallBudget = Int where 24 <= it <= 60

test "runs that can't afford a whole range still get the job done" (
  seed: u32,
  settings: Settings,
  budget: SmallBudget,
) {
  var rng = random.new(seed), model = random_tree(edit rng, 150), runs = 0
  while checked_run(settings, budget, model) > 0 {
    runs += 1
    expect runs <= 300
  }

  expect checked_run(settings, none, model) == 0
}

test "the smallest runs cut the jumps to about one for each range" {
  var rng = random.new(1), model = random_tree(edit rng, 400)
  settings = Settings { range: 8 }
  for _ in 0..150 { _ = checked_run(settings, 20, model) }
  expect survey.jumps(layout()) <= layout().size / 6
}

// Makes a tree with no jumps, whose leaves have ten rows each and are as full as they can be, and
// then deletes rows to leave each leaf with the given number.
fn thinned_tree(rows_left: [Int]) -> Model {
  ids = List.filled_by(10 * rows_left.size, id => id)
  var model = samples.tree_of(ids.map(id => row_of(id.zero_pad(5))))
  _ = Settings { fill: 100, spare: 6 }.start(none).finish(() => {})

  thinned = ids.filter(id => id % 10 >= rows_left[id / 10])
  model.commit(deletes: thinned.map(id => copy id.zero_pad(5).bytes))
  model
}

// Each shrinking range adds a jump and saves a leaf, and each growing one adds jumps and a leaf. So
// each is within the limit, but together they add jumps and leave the number of leaves as it was.
test "ranges that shrink and ranges that grow take several runs, and are all done" {
  settled = [10, 10, 10, 10]
  shrinking = [4, 4]
  growing = [8, 10, 10, 10, 8]
  model =
    thinned_tree(List.filled(8, settled[..] + shrinking + settled + growing).join([]) + settled)
  settings = Settings { slack: 0, spare: each(1, 6) }
  limit: Size? = each(none, 1000)
  expect survey.jumps(layout()) == 0

  var runs = 0
  while checked_run(settings, limit, model) > 0 {
    runs += 1
    expect runs <= 10
  }

  expect runs > 1
  expect settings.start(none).finish(() => {}) == :finished
  expect layout().all(leaf => leaf.used != 4 * 24)  // Every pair of half-empty leaves was merged.
}

test "only a sweep of the whole tree goes on when it's past the limit on jumps" {
  is_whole_tree = each(true, false)
  _ = thinned_tree([if is_whole_tree { 4 } else { 10 }, 10, 10, 10, 4, 4, 4, 4])
  var run = Settings {}.start(none)
  run.added.jumps = 100
  expect run.finish(() => {}) == if is_whole_tree { :finished } else { :no_room(1) }
  expect (run.job.steps > 0) == is_whole_tree
}

// The range is longer than the tree, so nothing is settled, though most leaves are in order.
test "with no budget, a tree with nothing settled ends with no jumps, however few it had" (
  seed: u32,
  spare: SmallSpare,
) {
  var rng = random.new(seed), model = random_tree(edit rng, 300)
  _ = Settings { fill: 60, spare }.start(none).finish(() => {})
  model.edit_randomly(edit rng, 1000, 30, rng.below(300))

  _ = Run(tree.open("tree", :write), Goal(256, 55, 10, 1000), spare, none).finish(() => {})
  expect survey.jumps(layout()) == 0 and scan() == model.scan()
}

test "small runs don't cut up a tree that's in order and only needs repacking" {
  var rng = random.new(1)
  model = thinned_tree(List.filled_by(100, at => if at % 3 == 0 { 4 + rng.below(3) } else { 9 }))
  var runs = 0
  while checked_run(Settings {}, 60, model) > 0 {
    runs += 1
    expect runs <= 30
  }

  expect layout().size <= 90 and survey.jumps(layout()) <= 2
}

// Makes runs until one takes no step, and returns how that one ended.
fn last_ending(goal: Goal, spare: Spare, limit: Size) -> Ending {
  for _ in 0..300 {
    var run = Run(tree.open("tree", :write), goal, spare, limit)
    ending = run.finish(() => {})
    if run.job.steps == 0 { return ending }
  }

  panic("the runs never end")
}

test "small runs find room for a last range that grows when it's repacked" {
  var rng = random.new(each(1..8)), model = random_tree(edit rng, 150)
  expect last_ending(Goal(256, 30, 10, each(20, 40, 50)), 3, 100) == :finished
  expect scan() == model.scan()
}

type LongRange = Int where 2 <= it <= 60

test "runs never give up on leaves that the end of the file has room for" (
  seed: u32,
  fill: survey.Fill,
  range: LongRange,
  spare: SmallSpare,
) {
  var rng = random.new(seed), model = random_tree(edit rng, 150)
  goal = Goal(256, fill, 10, range)
  ending = last_ending(goal, spare, 100)
  expect scan() == model.scan()

  surveyed = Survey(outline_now(), goal)
  var last_settled_page = 0
  for at, leaf in surveyed.outline.leaves {
    if surveyed.is_settled[at] { last_settled_page = max(last_settled_page, leaf.page) }
  }

  room = pages_in_use() + spare - (last_settled_page + 1)
  lacks_room = survey.gaps(surveyed.is_settled).any(gap => gap.end - gap.start > room)
  expect ending == :finished or (ending is :no_room(_) and lacks_room)
}

fn full(first_page: Size, leaves: Size) -> Block {
  Block { first_page, rows: List.filled(leaves, 10) }
}

// Makes runs until one has nothing to do. A run that can't afford any step is followed by one with
// the budget that it asked for. Together, they may take three steps for each leaf.
fn expect_runs_to_end(settings: Settings, limit: Size?, model: Model) -> Ending {
  var steps = 0, most_leaves = layout().size, budget = limit
  loop {
    before = layout()
    var run = settings.start(budget)
    ending = run.finish(() => {
      steps += 1
      most_leaves = max(most_leaves, layout().size)
      expect steps <= 3 * most_leaves
    })

    expect_no_more_scattered(before, run.survey().outline.leaves)
    if run.job.steps > 0 {
      budget = limit
    } else if ending is :over_budget(needed) {
      expect budget is some(pages) and pages < needed
      budget = needed
    } else {
      _ = take run
      expect scan() == model.scan()
      return ending
    }
  }
}

const tight = Settings { fill: 100, slack: 0, range: 8, spare: 1 }

// Two short ranges are each in two pieces, with the first piece where the whole range will go.
test "small runs finish a range whose last leaves are already in order" {
  first = [full(39, 4), full(47, 3)]
  second = [full(25, 4), full(51, 2)]
  model =
    samples.laid_out([full(1, 8)][..] + first + [full(9, 8)] + second + [full(17, 8), full(31, 8)])

  expect expect_runs_to_end(tight, each(0, 10, 20), model) == :finished
  expect survey.jumps(layout()) == 5
}

// Two long ranges are in order, and each has a leaf near its end that's a row short.
test "small runs finish a range whose last leaves would gain nothing by themselves" {
  thin = [10, 10, 10, 10, 10, 10, 10, 9, 10, 10]
  model = samples.laid_out([
    full(1, 8),
    Block { first_page: 17, rows: thin },
    full(9, 8),
    Block { first_page: 35, rows: thin },
    full(27, 8),
  ])

  expect expect_runs_to_end(tight, each(0, 10, 20), model) == :finished
  expect layout().count(leaf => leaf.used < 240) == 2
}

// Between settled blocks are up to three short ones, which make gaps of every kind. Some blocks
// have free pages after them, so the holes are of every size too.
test "runs come to an end, wherever the leaves are and however little each run can do" (seed: u32) {
  var rng = random.new(seed), blocks = List<Block>()
  range = 2 + rng.below(7)
  for _ in 0..1 + rng.below(12) {
    for _ in 0..rng.below(4) {
      rows = List.filled_by(1 + rng.below(1 + range / 2), _ => min(1 + rng.below(100), 10))
      blocks.push(Block { first_page: 0, rows })
    }

    blocks.push(full(0, range))
  }

  var in_file = List.filled_by(blocks.size, at => at), next_page = 1
  rng.shuffle(edit in_file)
  for at in in_file {
    blocks[at].first_page = next_page
    next_page += blocks[at].rows.size + rng.below(2) * rng.below(range)
  }

  fill = if rng.below(4) == 0 { 90 } else { 100 }
  settings = Settings { fill, slack: 0, range, spare: 1 + rng.below(6) }
  limit: Size? = if rng.below(8) == 0 { none } else { rng.below(25) }
  _ = expect_runs_to_end(settings, limit, samples.laid_out(blocks))
}

// Each run may have to undo the last one's commit, out of its own budget.
test "runs that are cut short keep to their budgets, and later ones finish the job" (
  seed: u32,
  settings: Settings,
  budget: SmallBudget,
  fault: Fault,
) {
  var rng = random.new(seed), model = random_tree(edit rng, 150)
  for _ in 0..8 {
    good = good_pages(settings)
    (before, writes_before) = (layout(), Disk.write_at.calls.size)
    fault.strike(changes: rng.below(budget), seed: rng.below(1000), () => {
      _ = settings.start(budget).finish(() => {})
    })

    expect Disk.write_at.calls.size - writes_before <= budget
    expect scan() == model.scan()
    expect_left_alone(good)
    expect_no_more_scattered(before, layout())
  }

  _ = expect_runs_to_end(settings, budget, model)
}

test "a run never makes an old copy of a page pass for a good one" (seed: u32, settings: Settings) {
  var rng = random.new(seed), model = random_tree(edit rng, 100)
  faults.expect_old_page_never_passes(edit model, edit rng, ids: 1000, puts: 50, () => {
    _ = settings.start(none).finish(() => {})
  })
}

fn disk_accesses() -> Int { Disk.read_at.calls.size + Disk.write_at.calls.size }

// Each read or write takes a millisecond, and nothing else takes any time.
type DiskClock {}

DiskClock is Clock {
  forward now, monotonic_micros

  fn monotonic(self) -> MonotonicTime { clock.any_tick(disk_accesses()) }
}

// Sweeps a tree of this many scattered leaves, and returns the reads and writes that the run made
// between each pause and the next.
fn work_in_turns(
  leaves: Size,
  spare: SmallSpare,
  has_edits: Bool,
  range: survey.RangeSize = 4,
) -> List<Int> {
  var pages = List.filled_by(leaves, at => at + 1), rng = random.new(1)
  rng.shuffle(edit pages)
  var model = samples.laid_out(pages.map(first_page => Block { first_page, rows: [6] }))
  rows = model.scan()

  var turns = List<Int>(), started = disk_accesses()
  with Clock = DiskClock {} {
    _ = Run(tree.open("tree", :write), Goal(256, 90, 10, range), spare, none).finish(() => {
      turns.push(disk_accesses() - started)
      if has_edits { model.commit([rows[rng.below(rows.size)]]) }
      started = disk_accesses()
    })
  }

  turns.push(disk_accesses() - started)
  expect survey.jumps(layout()) == 0 and scan() == rows
  turns
}

test "edits in every pause don't make a run on a large tree many times as long" {
  expect work_in_turns(1200, 4, has_edits: true).sum()
    <= 3 * work_in_turns(1200, 4, has_edits: false).sum()
}

test "nor do they with a range that's longer than the tree" {
  expect work_in_turns(600, 4, has_edits: true, range: 100_000).sum()
    <= 3 * work_in_turns(600, 4, has_edits: false, range: 100_000).sum()
}

type LeafCount = Int where 100 <= it <= 300
type AnyRange = Int where 2 <= it <= 400  // The longest are longer than any of these trees.

// A run alone has to read the whole tree in its first turn, so that's the measure of a long one.
test "among edits, a run's work and each wait for it stay in proportion" (
  leaves: LeafCount,
  spare: SmallSpare,
  range: AnyRange,
) {
  alone = work_in_turns(leaves, spare, has_edits: false, range: range)
  among_edits = work_in_turns(leaves, spare, has_edits: true, range: range)
  expect among_edits.sum() <= 3 * alone.sum()
  expect among_edits.all(work => work <= 3 * (alone.max() else 0))
}

fn load(edit model: Model, puts: [Text], deletes: [Text] = []) {
  model.commit(puts.map(key => row_of(key)), deletes.map(key => copy key.bytes))
}

// Makes a tree of scattered rows, which are shared among these prefixes.
fn tenants_tree(prefixes: [Text], rows: Size) -> Model {
  var keys = List.filled_by(rows, id => "{prefixes[id % prefixes.size]}{id.zero_pad(4)}")
  var rng = random.new(1)
  rng.shuffle(edit keys)
  samples.tree_of(keys.map(key => row_of(key)))
}

// Each pause appends more rows than a step places. Returns the run's pauses and writes.
fn run_beside_loader(prefixes: [Text], loaded: [Text], rows_each: Size) -> (Size, Size) {
  io.remove("tree")
  var model = tenants_tree(prefixes, 1000), pauses = 0
  var run = Settings { range: 8, spare: 6 }.start(none)
  ending = run.finish(() => {
    pauses += 1
    expect pauses <= 60
    ids = List.filled_by(rows_each, at => (pauses * rows_each + at).zero_pad(5))
    load(edit model, loaded.flat_map(prefix => ids.map(id => "{prefix}x{id}")))
  })

  writes = run.job.budget.spent
  _ = take run
  expect ending == :finished and scan() == model.scan()
  (pauses, writes)
}

test "a run ends about as soon beside a loader, wherever its keys sort" {
  tables: List<Text> = ["log/", "user/"]
  (pauses_at_end, writes_at_end) = run_beside_loader(tables, ["zlog/"], 100)
  (pauses, writes) = run_beside_loader(tables, [each("a/", "log/")], 100)
  expect pauses <= pauses_at_end + 2 and writes <= writes_at_end * 5 / 4

  // It's the new rows that are left for the next run, and not those that come after them.
  users = layout().filter(leaf => leaf.key.starts_with("user/"))
  expect users.size > 50 and survey.jumps(users) <= 2
}

test "a run ends about as soon beside many loaders, and repacks what's between them" {
  tenants = List.filled_by(20, id => "{id.zero_pad(2)}/")
  (pauses_at_end, writes_at_end) = run_beside_loader(tenants, ["z/"], 50)
  (pauses, writes) = run_beside_loader(tenants, tenants, 50)
  expect pauses <= pauses_at_end + 2 and writes <= 2 * writes_at_end

  // A tenant's first and last rows shared their leaves with a loader's, and are left with those.
  for tenant in tenants {
    middle = layout().filter(leaf => "{tenant}0200".bytes <= leaf.key[..] <= "{tenant}0800".bytes)
    expect middle.size >= 3 and survey.jumps(middle) == 0
  }
}

// Where each pause's new rows go. A queue also deletes those of the pause before.
type Loader = rising | falling | queue | anywhere | just_ahead

// Returns the keys that arrive in one pause. `spots` are the old keys that they follow.
fn Loader.keys(self, spots: [Text], pause: Size, count: Size, edit rng: random.Rng) -> List<Text> {
  found = outline_now()
  ahead =
    found.leaves.get((found.leaves.find_where(leaf => leaf.page == found.bookmark) else 0) + 1)
  List.filled_by(count, at => {
    (spot, id) = (spots[at % spots.size], pause * count + at)
    match self {
      :rising | :queue => "{spot}x{id.zero_pad(6)}"
      :falling => "{spot}x{999_999 - id}"
      :anywhere => "{rng.below(200).zero_pad(4)}x{id.zero_pad(6)}"
      :just_ahead => "{(ahead?.key else []).first_items(4).utf8_lossy()}x{id.zero_pad(6)}"
    }
  })
}

// Makes a run and its trim, and returns the pages that they wrote.
fn writes_with_trim<E>(take run: Run, pause: fn() fails E) -> Size {
  repacking = run.finish(pause)
  _ = run.trim(repacking, 0, pause)
  run.job.budget.spent
}

test "a run's work stays in proportion to the tree that it began with, however rows arrive" (
  seed: u32,
  settings: Settings,
  loader: Loader,
) {
  var rng = random.new(seed), model = tenants_tree([""], 200)
  range = if rng.below(3) == 0 { 100_000 } else { settings.range }
  goal = Goal(256, settings.fill, settings.slack, range)
  bytes = copy Fs.files["tree"]
  alone = writes_with_trim(Run(tree.open("tree", :write), goal, settings.spare, none), () => {})
  io.save("tree", bytes)

  spots = List.filled_by(1 + rng.below(1 + rng.below(8)), _ => rng.below(200).zero_pad(4))
  count = 1 + rng.below(20 * settings.spare)
  var pauses = 0, last_keys = List<Text>()

  // The budget only ends a run that would go on for good.
  run = Run(tree.open("tree", :write), goal, settings.spare, 10 * alone)
  writes = writes_with_trim(run, () => {
    keys = loader.keys(spots, pauses, count, edit rng)
    load(edit model, keys, if loader == :queue { last_keys[..] } else { [] })
    (pauses, last_keys) = (pauses + 1, keys)
  })

  expect writes <= 5 * alone and scan() == model.scan()
}

// The last step of the repacking has been made by the time the rows arrive.
test "a trim's work stays in proportion too, after a load and a purge" {
  var model = tenants_tree([""], 100), rng = random.new(1)
  var keys = List.filled_by(3000, id => "x{id.zero_pad(4)}"), pauses = 0
  purged = copy keys[..1500]
  rng.shuffle(edit keys)

  pages = pages_in_use()
  writes = writes_with_trim(Run(tree.open("tree", :write), Goal(256, 90, 10, 4), 100, none), () => {
    pauses += 1
    if pauses > 1 { return }
    load(edit model, keys)
    load(edit model, [], purged)
  })

  expect writes <= 5 * pages and scan() == model.scan()
}

type KeyOrder = rising | falling | shuffled
type KeySize = Int where 5 <= it <= 64

// Makes a tree of keys that have `longest` bytes, or any number up to that.
fn long_keys_tree(
  edit rng: random.Rng,
  order: KeyOrder,
  longest: KeySize,
  is_mixed: Bool,
) -> Model {
  value = List.filled(rng.below(65 - longest), u8('v'))
  var rows = List.filled_by(900, id => page.Row {
    key: copy id.zero_pad(5).pad_end(if is_mixed { 1 + rng.below(longest) } else { longest }).bytes,
    value,
  })

  if order == :falling { rows.reverse() }
  if order == :shuffled { rng.shuffle(edit rows) }
  samples.tree_of(rows)
}

// The branches that these leaves need, if each is filled before the next is begun.
fn branches_needed(leaves: [Child]) -> Size {
  var keys = leaves.map(leaf => leaf.key.size), count = 0
  loop {
    var first_keys = List<Size>(), room = 0
    for size in keys {
      if 10 + size > room {
        first_keys.push(size)
        room = 249
      }

      room -= 10 + size
    }

    count += first_keys.size
    if first_keys.size == 1 { return count }
    keys = first_keys
  }
}

// The second run meets the branches as the first has left them, which may be full.
test "a run adds no more branches than its leaves need, however long the keys" (
  seed: u32,
  order: KeyOrder,
  longest: KeySize,
  is_mixed: Bool,
) {
  var rng = random.new(seed), model = long_keys_tree(edit rng, order, longest, is_mixed)
  for _ in 0..2 {
    (leaves_before, branches_before) = (layout().size, branch_pages().size)
    goal = Goal(256, 30 + rng.below(71), 0, 100_000)
    _ = Run(tree.open("tree", :write), goal, 1 + rng.below(20), none).finish(() => {})

    leaves_saved = max(leaves_before - layout().size, 0)
    expect branch_pages().size <= max(branches_before + leaves_saved, branches_needed(layout())) + 8
    expect scan() == model.scan()
  }
}
