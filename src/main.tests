// These tests run the real main on a simulated machine.
import random
import server/scenarios {
  CommandResult, check_all_or_nothing, check_concurrent, main_host, read_file_bytes, run_command,
  start_command, wait, write_file,
}
import ./samples { Block }

fn output_of(arguments: Str, input: [u8] = []) -> Text {
  result = run_command(arguments, input)
  expect result.exit_code == 0 and result.stderr == ""
  result.stdout
}

fn refusal(exit_code: Int, message: Str) -> CommandResult {
  CommandResult { exit_code, stderr: "leaforder: {message}\n" }
}

// Puts the keys from 0 up to `rows`, in a scrambled order.
fn scrambled_puts(rows: Size, value: Str = "x".repeat(40)) -> Text {
  var lines = List.filled_by(rows, i => "put\t{i.zero_pad(5)}\t{value}\n"), rng = random.new(1)
  rng.shuffle(edit lines)
  lines.join("")
}

// Runs a scene in which the file `t` is a tree of small pages.
fn with_tree(rows: Size, page_size: Size = 256, scene: fn()) {
  scenarios.run(main, autostart: false, () => {
    expect output_of("create t --page-size {page_size}") == ""
    expect output_of("apply t", scrambled_puts(rows)) == ""
    scene()
  })
}

test "rows can be put, read and deleted" with scenarios {
  with_tree(0, () => {
    for command in [
      "put t b 1", "put t a 2", "put t b 3", "put t c 4", "delete t c", "delete t c",
    ] {
      expect output_of(command) == ""
    }

    expect output_of("get t b") == "3\n"
    expect run_command("get t c") == refusal(1, "no such row")
    expect output_of("apply t", "put\td\t\ndelete\ta\n") == ""
    expect output_of("scan t") == "b\t3\nd\t\n"
    expect output_of("check t") == "ok: 2 rows\n"
  })
}

test "a mistake changes nothing" with scenarios {
  with_tree(3, () => {
    before = read_file_bytes("t")
    expect run_command("apply t", "delete\t00001\nput a b\n")
      == refusal(2, "line 2 isn't put<TAB>KEY<TAB>VALUE or delete<TAB>KEY")
    expect run_command("apply t", "delete\t00001\nput\ta\t{"x".repeat(64)}\n")
      == refusal(2, "a key and its value can have at most 64 bytes together")
    expect run_command("put t 'a\tb' c") == refusal(2, "a key can't hold a tab or a newline")
    expect run_command("put t a 'b\nc'") == refusal(2, "a value can't hold a newline")
    expect run_command("create t").exit_code == 3
    expect read_file_bytes("t") == before

    expect run_command("create u --page-size 1000").exit_code == 2
    expect run_command("put u a b") == refusal(3, "\"u\": no such file or folder")
    expect read_file_bytes("u") is none
  })
}

test "damage is reported" with scenarios {
  with_tree(3, () => {
    var bytes = read_file_bytes("t") else panic("the tree was created")
    number = each(0..3)
    bytes[number * 256 + 20] ^= 1
    write_file("t", bytes)
    for command in ["scan t", "check t", "get t 00001", "put t a b"] {
      expect run_command(command) == refusal(3, "page {number} is damaged")
    }

    write_file("t", "some notes")
    expect run_command("put t a b") == refusal(3, "this isn't a tree file")
  })
}

// A lost write leaves an old copy of a leaf, whose checksum is good. This puts one in page 1.
fn expect_old_leaf_reported(blocks: [Block], ids: [Int], command: Str) {
  scenarios.run(main, autostart: false, () => {
    _ = samples.laid_out(blocks)
    rows =
      ids.map(id => page.Row { key: copy id.zero_pad(5).bytes, value: List.filled(15, u8('o')) })
    good = read_file_bytes("tree") else panic("the tree was written")
    bytes = good[..256] + page.encode_leaf(1, 256, rows) + good[512..]
    write_file("tree", bytes)

    result = run_command(command)
    expect result.exit_code == 3 and result.stderr == "leaforder: page 1 is damaged\n"
    expect not result.stdout.contains("ooo") and read_file_bytes("tree") == bytes
  })
}

// It has the size and the first key that its parent expects, but its last key is the next leaf's.
test "an old leaf that overlaps the next is reported by every command" with scenarios {
  expect_old_leaf_reported(
    [3, 1, 4, 2].map(first_page => Block { first_page, rows: [3] }),
    [10, 11, each(20, 25)],
    each("scan tree", "get tree 00011", "put tree 00012 new", "delete tree 00010", "defrag tree"),
  )
}

test "an old leaf in a step's way is reported, and isn't moved as if it were good" with scenarios {
  expect_old_leaf_reported(
    [2, 4, 1, 3].map(first_page => Block { first_page, rows: [10] }),
    if each(true, false) { [20, 21] } else { List.filled_by(9, at => 20 + at) + [30] },
    "defrag tree --fill 100 --spare 1",
  )
}

// The root is in page 166, and its first child in 164.
test "an old branch that leads back to the root is reported" with scenarios {
  scenarios.run(main, autostart: false, () => {
    _ = samples.laid_out([Block { first_page: 1, rows: List.filled(150, 2) }])
    samples.misdirect(parent: 164, index: 1, wrong_page: 166)
    bytes = read_file_bytes("tree")
    command = each("get tree 00120", "put tree 00120 new", "delete tree 00120")
    expect run_command(command) == refusal(3, "page 166 is damaged")
    expect read_file_bytes("tree") == bytes
  })
}

// The first leaf is in page 1, and the last one's parent in 16.
test "an old branch that leads to a leaf which a batch has changed is reported" with scenarios {
  scenarios.run(main, autostart: false, () => {
    _ = samples.laid_out([Block { first_page: 1, rows: List.filled(14, 2) }])
    samples.misdirect(parent: 16, index: 1, wrong_page: 1)
    bytes = read_file_bytes("tree")
    expect run_command("apply tree", "put\t00002\ta\n{each("put\t00132\tb", "delete\t00130")}")
      == refusal(3, "page 1 is damaged")
    expect read_file_bytes("tree") == bytes
  })
}

fn puts_in_order(first: Int, last: Int) -> Text {
  List
    .filled_by(last + 1 - first, at => "put\t{(first + at).zero_pad(5)}\t{"v".repeat(80)}\n")
    .join("")
}

test "an edit reports an old header, and leaves the rows that lie past its end" with scenarios {
  with_tree(0, page_size: 4096, () => {
    expect output_of("apply t", puts_in_order(1, 1000)) == ""
    earlier = read_file_bytes("t") else panic("the tree was created")
    expect output_of("apply t", puts_in_order(1001, 5000)) == ""
    good = read_file_bytes("t") else panic("the tree was created")
    bytes = earlier[..4096] + good[4096..]
    write_file("t", bytes)

    for command in ["check t", "put t 00001 x", "delete t 00001", "apply t"] {
      expect run_command(command, "put\t00001\tx\n") == refusal(3, "page 1 is damaged")
      expect read_file_bytes("t") == bytes
    }
  })
}

// Makes some edits, and perhaps a run, which moves pages and leaves old copies of them behind.
fn use_tree(edit model: samples.Model, edit rng: random.Rng) {
  model.edit_randomly(edit rng, 300, rng.below(120), rng.below(2) * rng.below(200))
  if rng.below(2) == 0 {
    _ = output_of("defrag tree --range 4 --spare {1 + rng.below(9)} --budget {rng.below(300)}")
  }
}

test "no command changes a file that has outgrown an old header, if `check` finds damage" (
  seed: u32,
) with scenarios {
  scenarios.run(main, autostart: false, () => {
    var rng = random.new(seed), model = samples.Model {}
    tree.create("tree", 256)
    use_tree(edit model, edit rng)
    earlier = read_file_bytes("tree") else panic("the tree was created")
    use_tree(edit model, edit rng)
    good = read_file_bytes("tree") else panic("the tree was created")
    grown = tree.open("tree", :read).outline()
    last_page = (grown.branches + grown.leaves.map(leaf => leaf.page)).max() else 0

    // A kill may have left part of a journal too.
    bytes = earlier[..256] + good[256..] + List.filled(rng.below(2) * rng.below(600), u8(1))
    write_file("tree", bytes)
    checked = run_command("check tree")
    if last_page < earlier.size / 256 or checked.exit_code == 0 { return }

    key = samples.key_of(rng.below(300)).utf8_lossy()
    for command in [
      "put tree {key} x",
      "delete tree {key}",
      "apply tree",
      "defrag tree --trim",
      "shrink tree",
    ] {
      result = run_command(command)
      expect result.exit_code == 3 and result.stderr == checked.stderr
      expect read_file_bytes("tree") == bytes
    }
  })
}

test "whatever fails, a batch of edits happens completely or not at all" with scenarios {
  with_tree(12, () => check_all_or_nothing("apply t", scrambled_puts(30, "new"), reads: ["scan t"]))
}

// A failed sync loses whole blocks of the disk, which small pages share and these don't.
test "whatever fails in a run on large pages, a later edit survives a power cut" with scenarios {
  with_tree(0, page_size: 4096, () => {
    expect output_of("apply t", scrambled_puts(16, "x".repeat(900))) == ""
    rows = output_of("scan t")
    simulate(() => { _ = run_command("defrag t --spare 3 --fill 50") })

    added = List.filled_by(5, i => "new{i}\t{"y".repeat(900)}\n")
    expect output_of("apply t", added.map(line => "put\t{line}").join("")) == ""
    main_host().power_loss()
    expect output_of("scan t") == rows + added.join("")
  })
}

table Concurrent | arguments: Str {
  put            | "put t 00001 new"
  put_again      | "put t 00001 newer"
  delete         | "delete t 00002"
  scan           | "scan t"
}

test "two commands at once act as if one ran after the other" (
  first: Concurrent,
  second: Concurrent,
) with scenarios {
  with_tree(12, () => check_concurrent(first.arguments, second.arguments, reads: ["scan t"]))
}

test "an empty tree has a map too" with scenarios {
  with_tree(0, () => {
    expect output_of("map t")
      == "0 jumps in a full scan of 0 leaves, 0% full; 0 of 2 pages free\n       0  ++\n"
        + report.legend
        + "every range is in order and full enough\n"
    expect run_command("map t --fill 101").exit_code == 2
  })
}

test "a run prints both maps, and a second one writes nothing" with scenarios {
  with_tree(60, () => {
    rows = output_of("scan t")
    expect output_of("defrag t") == """
      before: 15 jumps in a full scan of 17 leaves, 69% full; 0 of 21 pages free
             0  ++awqphtdeymgkbvnjs++
      after: 0 jumps in a full scan of 15 leaves, 78% full; 5 of 22 pages free
             0  +ABDFGIKMNPRTUWY.....+
      {report.legend}wrote 34 pages in 1 step; finished

      """
    expect output_of("scan t") == rows

    bytes = read_file_bytes("t")
    expect output_of("defrag t").ends_with("wrote 0 pages in 0 steps; finished\n")
    expect read_file_bytes("t") == bytes
  })
}

test "a run leaves ordered leaves, and the halves of a split one, where they are" with scenarios {
  with_tree(0, () => {
    value = "v".repeat(48)
    ids = List.filled_by(14, i => 10 * (i + 1)) + [11, 12, 31, 32, 51, 52, 71, 72, 91, 92]
    expect output_of("apply t", ids.map(id => "put\t{id.zero_pad(3)}\t{value}\n").join("")) == ""
    idle = "{report.legend}wrote 0 pages of 500 allowed in 0 steps; finished\n"

    ordered =
      "0 jumps in a full scan of 6 leaves, 88% full; 0 of 8 pages free\n       0  ++AEINRV\n"
    expect output_of("defrag t --range 2 --budget 500") == "before: {ordered}after: {ordered}{idle}"

    expect output_of("put t 053 {value}") == ""
    split = "2 jumps in a full scan of 7 leaves, 78% full; 0 of 9 pages free\n       0  ++ADhOSWl\n"
    expect output_of("defrag t --range 2 --budget 500") == "before: {split}after: {split}{idle}"
    expect output_of("scan t")
      == (ids + [53]).sorted().map(id => "{id.zero_pad(3)}\t{value}\n").join("")
  })
}

// Each leaf is 77% full, and would be 87% full with its next row.
test "the slack decides whether ordered leaves are full enough" with scenarios {
  scenarios.run(main, autostart: false, () => {
    _ = samples.laid_out([Block { first_page: 1, rows: List.filled(10, 8) }])
    expect output_of("defrag tree --fill 100 --slack 14").ends_with(" in 0 steps; finished\n")
    expect output_of("defrag tree --fill 100 --slack 13")
      .contains("after: 0 jumps in a full scan of 8 leaves")
  })
}

test "a budget that's too small for any step changes nothing" with scenarios {
  with_tree(60, () => {
    bytes = read_file_bytes("t")
    expect output_of("defrag t --budget 5")
      .ends_with("wrote 0 pages of 5 allowed in 0 steps; stopped, as the next step would write 8\n")
    expect read_file_bytes("t") == bytes
  })
}

// Six scattered leaves are in three holes of two pages, and the file ends with four branches.
test "a run says when it found no room, and another spare page makes room" with scenarios {
  scenarios.run(main, autostart: false, () => {
    settled = [1, 7, 15, 23, 31].map(first_page => Block { first_page, rows: List.filled(6, 10) })
    scattered = [13, 21, 29, 14, 22, 30].map(first_page => Block { first_page, rows: [10] })
    _ = samples.laid_out(settled[..1] + scattered + settled[1..])
    (bytes, rows) = (read_file_bytes("tree"), output_of("scan tree"))

    stuck = "10 jumps in a full scan of 36 leaves, 96% full; 0 of 41 pages free\n"
      + "       0  +AABCCDIJKKLMegNNOPPQfhRSSTUUfhVWXXYZ++++\n"
    expect output_of("defrag tree --fill 100 --range 6 --spare 1")
      == "before: {stuck}after: {stuck}{report.legend}"
        + "wrote 0 pages in 0 steps; finished, but found no room for 1 range\n"
    expect read_file_bytes("tree") == bytes

    placed = output_of("defrag tree --fill 100 --range 6 --spare 2")
    expect placed.contains("after: 5 jumps") and placed.ends_with("; finished\n")
    expect output_of("scan tree") == rows
  })
}

test "whatever fails in a run, the rows are the same, and the next run finishes" with scenarios {
  with_tree(30, () => {
    rows = output_of("scan t")
    simulate(() => { _ = run_command("defrag t --spare 3") })
    expect output_of("scan t") == rows

    expect output_of("defrag t --spare 3").contains("after: 0 jumps")
    main_host().power_loss()
    expect output_of("scan t") == rows
  })
}

// The run stops at its budget, and the next has to pay for undoing any step that's half done.
test "whatever fails in a run with a budget, later ones with budgets finish" with scenarios {
  with_tree(30, () => {
    rows = output_of("scan t")
    simulate(() => { _ = run_command("defrag t --spare 3 --budget 30") })
    expect output_of("scan t") == rows

    var runs = 1
    while not output_of("defrag t --spare 3 --budget 30").ends_with("; finished\n") {
      runs += 1
      expect runs <= 4
    }

    main_host().power_loss()
    expect output_of("scan t") == rows
    expect output_of("map t").starts_with("0 jumps")
  })
}

test "a run's recovery can fail too" with scenarios {
  // A run that's interrupted may leave the same rows in other pages, so the bytes aren't compared.
  with_tree(12, () => check_all_or_nothing("defrag t --spare 2", reads: ["scan t"], ignored_files: [
    "t",
  ]))
}

test "edits and scans get their turn while two runs are under way" with scenarios {
  with_tree(120, () => {
    rows = output_of("scan t")
    simulate(only: [], () => {
      runs = [
        start_command("defrag t --spare 2 --pause 1s"),
        start_command("defrag t --spare 1 --pause 1s"),
      ]
      var added = ""
      for i in 0..4 {
        wait(1s)
        expect output_of("put t new{i} row") == ""
        added += "new{i}\trow\n"
        expect output_of("scan t") == rows + added
      }

      expect not output_of("map t").starts_with("0 jumps")
      for process in runs { expect process.wait_for_exit(1h) == 0 }
      expect output_of("scan t") == rows + added
    })
  })
}

// Holds the lock as a run does through one step, and expects an edit to get its turn in the default
// pause after it.
fn expect_turn_after(step: Duration) {
  with_tree(3, () => {
    var opened = tree.open("t", :write)
    put = start_command("put t new row")
    wait(step)
    expect opened.give_way(() => wait(2ms))

    _ = take opened
    expect put.wait_for_exit(1s) == 0 and output_of("get t new") == "row\n"
  })
}

test "an edit gets its turn after a step that takes ten seconds" with scenarios {
  expect_turn_after(each(100ms, 10s))
}

type StepMilliseconds = Int where 1 <= it <= 20_000

test "an edit gets its turn however long it has waited" (step: StepMilliseconds) with scenarios {
  expect_turn_after(Duration.from_ms(step))
}

test "a command that has waited for ten seconds says why, once" with scenarios {
  with_tree(3, () => {
    opened = tree.open("t", :write)
    put = start_command("put t new row")
    wait(9s)
    expect put.stderr() == ""

    wait(1m)
    _ = take opened
    expect put.wait_for_exit(1s) == 0 and put.stderr() == "waiting for the lock on t\n"
  })
}

test "a tree of one leaf is in order, and is left alone" with scenarios {
  with_tree(5, () => {
    expect output_of("map t")
      == "0 jumps in a full scan of 1 leaf, 98% full; 0 of 3 pages free\n       0  ++A\n"
        + report.legend
        + "every range is in order and full enough\n"
    expect output_of("defrag t --fill 30 --range 2").ends_with(" in 0 steps; finished\n")
  })
}

fn deletes(ids: [Int], width: Size = 5) -> Text {
  ids.map(id => "delete\t{id.zero_pad(width)}\n").join("")
}

test "a shrink says what it gave back" with scenarios {
  with_tree(0, () => {
    ids = List.filled_by(40, at => at + 1)
    rows = ids.map(id => "{id.zero_pad(3)}\t{id.zero_pad(48)}\n")
    expect output_of("apply t", rows.map(row => "put\t{row}").join("") + deletes(ids[..24], 3))
      == ""

    scan_of_7 = "0 jumps in a full scan of 7 leaves, 50% full"
    expect output_of("shrink t --keep 1") == """
      before: {scan_of_7}; 12 of 21 pages free
      after: {scan_of_7}; 1 of 10 pages free
      gave back 11 pages (2,816 bytes)

      """
    expect output_of("shrink t --spare 1 --pause 0s") == """
      before: {scan_of_7}; 1 of 10 pages free
      after: {scan_of_7}; 0 of 9 pages free
      gave back 1 page (256 bytes)

      """
    expect output_of("shrink t --budget 0") == """
      before: {scan_of_7}; 0 of 9 pages free
      after: {scan_of_7}; 0 of 9 pages free
      gave back 0 pages (0 bytes)
      wrote 0 pages of 0 allowed in 0 steps; finished

      """
    expect output_of("scan t") == rows[24..].join("")

    expect output_of("apply t", deletes(ids[24..], 3)) == ""
    expect output_of("shrink t") == """
      before: 0 jumps in a full scan of 0 leaves, 0% full; 7 of 9 pages free
      after: 0 jumps in a full scan of 0 leaves, 0% full; 0 of 2 pages free
      gave back 7 pages (1,792 bytes)

      """
    expect read_file_bytes("t")?.size == 2 * 256
  })
}

// Runs a scene in which `tree` has ordered leaves in pages 4 to 9, a lone one in 11, and its root
// in 12.
fn with_free_pages(scene: fn()) {
  scenarios.run(main, autostart: false, () => {
    _ = samples.laid_out([
      Block { first_page: 4, rows: List.filled(6, 3) },
      Block { first_page: 11, rows: [3] },
    ])

    scene()
  })
}

test "a shrink that can't afford a step, or is asked wrongly, changes nothing" with scenarios {
  with_free_pages(() => {
    bytes = read_file_bytes("tree")
    expect output_of("shrink tree --budget 3").ends_with("""
      gave back 0 pages (0 bytes)
      wrote 0 pages of 3 allowed in 0 steps; stopped, as the next step would write 4

      """)
    for option in ["--keep -1", "--spare 0", "--fill 90"] {
      expect run_command("shrink tree {option}").exit_code == 2
    }

    expect run_command("shrink u") == refusal(3, "\"u\": no such file or folder")
    expect read_file_bytes("tree") == bytes
  })
}

test "a shrink reports a damaged page that it has to move, and leaves it damaged" with scenarios {
  with_free_pages(() => {
    var bytes = read_file_bytes("tree") else panic("the tree was written")
    number = each(4, 9, 11, 12)
    bytes[number * 256 + 20] ^= 1
    write_file("tree", bytes)
    for command in ["shrink tree --spare {each(1, 16)}", "check tree"] {
      result = run_command(command)
      expect result.exit_code == 3 and result.stderr == "leaforder: page {number} is damaged\n"
    }
  })
}

test "whatever fails in a shrink, the rows are the same, and the next one finishes" with scenarios {
  with_free_pages(() => {
    rows = output_of("scan tree")
    budget = each("", "--budget 20")
    simulate(() => { _ = run_command("shrink tree --spare 3 {budget}") })
    expect output_of("scan tree") == rows

    expect output_of("shrink tree")
      .contains("after: 1 jump in a full scan of 7 leaves, 28% full; 0 of 9")
    expect read_file_bytes("tree")?.size == 9 * 256
    expect output_of("put tree new row") == ""
    main_host().power_loss()
    expect output_of("scan tree") == rows + "new\trow\n"
  })
}

test "a shrink's recovery can fail too" with scenarios {
  with_free_pages(() => check_all_or_nothing("shrink tree", reads: ["scan tree"], ignored_files: [
    "tree",
  ]))
}

test "edits and scans get their turn while two shrinks and a run are under way" with scenarios {
  with_tree(120, () => {
    expect output_of("apply t", deletes(List.filled_by(70, id => id))) == ""
    rows = output_of("scan t")
    simulate(only: [], () => {
      others = [
        start_command("shrink t --spare 1 --pause 1s"),
        start_command("defrag t --spare 2 --pause 1s"),
        start_command("shrink t --spare 2 --pause 1s --keep 2 --budget 90"),
      ]
      var added = ""
      for i in 0..3 {
        wait(1s)
        expect output_of("put t new{i} row") == ""
        added += "new{i}\trow\n"
        expect output_of("scan t") == rows + added
      }

      for process in others { expect process.wait_for_exit(1h) == 0 }
      expect output_of("scan t") == rows + added
    })
  })
}

test "a run with --trim has one report, which says what it gave back" with scenarios {
  with_tree(0, () => {
    rows = List.filled_by(40, at => "{((at + 1) * 17 % 41).zero_pad(3)}\t{(at + 1).zero_pad(30)}\n")
    expect output_of("apply t", rows.map(row => "put\t{row}").join("")) == ""
    for options in ["--keep 1", "--keep 0", "--trim --keep -1"] {
      result = run_command("defrag t {options}")
      expect result.exit_code == 2 and result.stdout == "" and result.stderr.contains("--keep")
    }

    scattered =
      "7 jumps in a full scan of 8 leaves, 74% full; 0 of 10 pages free\n       0  ++antgwjqd\n"
    ordered = "0 jumps in a full scan of 7 leaves, 84% full"
    one_free = "{ordered}; 1 of 10 pages free\n       0  +ADHLOSW+.\n"
    none_free = "{ordered}; 0 of 9 pages free\n       0  +ADHLOSW+\n"
    expect output_of("defrag t --trim --budget 0")
      == "before: {scattered}after: {scattered}{report.legend}gave back 0 pages (0 bytes)\n"
        + "wrote 0 pages of 0 allowed in 0 steps; stopped, as the next step would write 8\n"
    expect output_of("defrag t --trim --keep 1")
      == "before: {scattered}after: {one_free}{report.legend}gave back 1 page (256 bytes)\n"
        + "wrote 22 pages in 2 steps; finished\n"
    expect output_of("defrag t --trim")
      == "before: {one_free}after: {none_free}{report.legend}gave back 1 page (256 bytes)\n"
        + "wrote 3 pages in 1 step; finished\n"
    expect output_of("defrag t --trim")
      == "before: {none_free}after: {none_free}{report.legend}gave back 0 pages (0 bytes)\n"
        + "wrote 0 pages in 0 steps; finished\n"
    expect output_of("scan t") == rows.sorted().join("")
    expect read_file_bytes("t")?.size == 9 * 256
  })
}

test "a trim moves the root, but not leaves that are in order and full enough" with scenarios {
  scenarios.run(main, autostart: false, () => {
    _ = samples.laid_out([Block { first_page: 6, rows: List.filled(4, 10) }])
    expect output_of("defrag tree --trim --fill 100") == """
      before: 0 jumps in a full scan of 4 leaves, 96% full; 5 of 11 pages free
             0  +.....AGNT+
      after: 0 jumps in a full scan of 4 leaves, 96% full; 4 of 10 pages free
             0  ++....AGNT
      {report.legend}gave back 1 page (256 bytes)
      wrote 4 pages in 1 step; finished

      """
    expect output_of("defrag tree --trim --fill 100").ends_with(" in 0 steps; finished\n")
  })
}

// As before, six scattered leaves are in three holes of two pages. The file's first page is free.
test "a run that found no room still trims, and still says so" with scenarios {
  scenarios.run(main, autostart: false, () => {
    settled = [2, 8, 16, 24, 32].map(first_page => Block { first_page, rows: List.filled(6, 10) })
    scattered = [14, 22, 30, 15, 23, 31].map(first_page => Block { first_page, rows: [10] })
    _ = samples.laid_out(settled[..1] + scattered + settled[1..])
    expect output_of("defrag tree --fill 100 --range 6 --spare 1 --trim").ends_with("""
      gave back 1 page (256 bytes)
      wrote 4 pages in 1 step; finished, but found no room for 1 range

      """)
  })
}

test "a trim has only what the repacking has left of the budget" with scenarios {
  with_tree(60, () => {
    expect output_of("defrag t --trim --budget 37").ends_with("""
      gave back 0 pages (0 bytes)
      wrote 34 pages of 37 allowed in 1 step; stopped, as the next step would write 4

      """)
    expect output_of("defrag t --trim --budget 4").ends_with("""
      gave back 5 pages (1,280 bytes)
      wrote 4 pages of 4 allowed in 1 step; finished

      """)
  })
}

test "a trim that can't afford its move still cuts off the free pages past it" with scenarios {
  with_tree(0, () => {
    ids = List.filled_by(36, at => at + 1)
    rows = ids.map(id => "{id.zero_pad(3)}\t{id.zero_pad(48)}\n")
    expect output_of("apply t", rows.map(row => "put\t{row}").join("")) == ""
    expect output_of("apply t", deletes(ids[..7] + ids[20..], 3)) == ""

    scan_of_7 = "0 jumps in a full scan of 7 leaves, 41% full"
    long = "{scan_of_7}; 10 of 19 pages free\n       0  ++...adhlosw.......\n"
    cut = "{scan_of_7}; 3 of 12 pages free\n       0  ++...adhlosw\n"
    moved = "{scan_of_7}; 0 of 9 pages free\n       0  ++adhlosw\n"
    expect output_of("defrag t --fill 60 --trim --budget 2")
      == "before: {long}after: {long}{report.legend}gave back 0 pages (0 bytes)\n"
        + "wrote 0 pages of 2 allowed in 0 steps; stopped, as the next step would write 16\n"
    expect output_of("defrag t --fill 60 --trim --budget 10")
      == "before: {long}after: {cut}{report.legend}gave back 7 pages (1,792 bytes)\n"
        + "wrote 3 pages of 10 allowed in 1 step; stopped, as the next step would write 16\n"
    expect output_of("defrag t --fill 60 --trim --budget 10")
      == "before: {cut}after: {cut}{report.legend}gave back 0 pages (0 bytes)\n"
        + "wrote 0 pages of 10 allowed in 0 steps; stopped, as the next step would write 16\n"
    expect output_of("defrag t --fill 60 --trim --budget 16")
      == "before: {cut}after: {moved}{report.legend}gave back 3 pages (768 bytes)\n"
        + "wrote 16 pages of 16 allowed in 1 step; finished\n"
    expect output_of("check t") == "ok: 13 rows\n" and output_of("scan t") == rows[7..20].join("")
  })
}

// The budget would cover moving the root, which is the file's last page.
test "a run that stops in its repacking gives nothing back" with scenarios {
  with_free_pages(() => {
    bytes = read_file_bytes("tree")
    printed = output_of("defrag tree --trim --budget 4")
    expect printed.contains("gave back 0 pages") and printed.contains("in 0 steps; stopped")
    expect read_file_bytes("tree") == bytes
  })
}

test "whatever fails in a run with --trim, the rows are the same, and the next one trims"
    with scenarios {
  with_tree(30, () => {
    rows = output_of("scan t")
    if each(true, false) { _ = output_of("defrag t") }
    simulate(() => { _ = run_command("defrag t --trim") })
    expect output_of("scan t") == rows

    expect output_of("defrag t --trim").ends_with("; finished\n")
    expect output_of("map t").contains("; 0 of 10 pages free")
    expect read_file_bytes("t")?.size == 10 * 256
    expect output_of("put t new row") == ""
    main_host().power_loss()
    expect output_of("scan t") == rows + "new\trow\n"
  })
}

// The last leaf has room for the new rows, so there's nothing to repack, whoever goes first.
test "edits and scans get their turn while two runs with --trim are under way" with scenarios {
  scenarios.run(main, autostart: false, () => {
    _ = samples.laid_out([Block { first_page: 9, rows: List.filled(59, 10) + [8] }])
    rows = output_of("scan tree")
    simulate(only: [], () => {
      runs =
        [0, 1].map(keep => start_command("defrag tree --trim --keep {keep} --spare 1 --pause 1s"))
      var added = ""
      for i in 0..3 {
        expect output_of("put tree new{i} row") == ""
        added += "new{i}\trow\n"
        expect output_of("scan tree") == rows + added
        wait(1s)
      }

      for process in runs { expect process.wait_for_exit(1h) == 0 }
      expect output_of("scan tree") == rows + added
      expect read_file_bytes("tree")?.size == 69 * 256
    })
  })
}

// The file's last page is free, and the shrink's budget would cover cutting it off.
test "a small tree is mapped, repacked in two runs, and not cut by a budget of 3" with scenarios {
  with_tree(0, () => {
    rows = List.filled_by(60, at => "{((at + 1) * 23 % 61).zero_pad(3)}\t{(at + 1).zero_pad(30)}\n")
    expect output_of("apply t", rows.map(row => "put\t{row}").join("")) == ""
    expect run_command("apply t", "delete\t023\nput 024 x\n")
      == refusal(2, "line 2 isn't put<TAB>KEY<TAB>VALUE or delete<TAB>KEY")
    expect output_of("get t 023") == "{1.zero_pad(30)}\n"

    scattered = "13 jumps in a full scan of 14 leaves, 63% full; 0 of 16 pages free\n"
      + "       0  ++aouhlwdqysnfjb\n"
    expect output_of("map t --range 3") == """
      {scattered}{report.legend}worst of 2 ranges:
        from "001": 6 leaves, 54% full, 5 jumps
        from "023": 8 leaves, 70% full, 8 jumps

      """

    begun = "7 jumps in a full scan of 12 leaves, 74% full; 4 of 18 pages free\n"
      + "       0  +ACEg.iv.pxrkn..+t\n"
    expect output_of("defrag t --range 3 --budget 20")
      == "before: {scattered}after: {begun}{report.legend}"
        + "wrote 15 pages of 20 allowed in 1 step; stopped, as the next step would write 8\n"

    ordered = "0 jumps in a full scan of 10 leaves, 89% full; 6 of 18 pages free\n"
    expect output_of("defrag t --range 3")
      == "before: {begun}after: {ordered}       0  +ACFHKNPSUX.....+.\n{report.legend}"
        + "wrote 17 pages in 1 step; finished\n"
    expect output_of("shrink t --budget 3")
      == "before: {ordered}after: {ordered}gave back 0 pages (0 bytes)\n"
        + "wrote 0 pages of 3 allowed in 0 steps; stopped, as the next step would write 4\n"
  })
}
