// The command line. It exits with 1 if `get` finds no row, with 2 for a mistake in the arguments or
// the input, and with 3 if the file is damaged or can't be read or written.
import cli
import io
import system
import ./budget { Budget, OverBudget }
import ./edits { Edit }
import ./page
import ./report
import ./survey { Goal, Survey }
import ./tree

// Keeps rows in a page tree, and puts its leaves back in order a little at a time.
type Command =
  | create(file: cli.File, Create)               // make an empty tree
  | put(file: cli.File, key: Text, value: Text)  // add or replace a row
  | delete(file: cli.File, key: Text)            // remove a row, if it's there
  | apply(file: cli.File)                        // make the edits on standard input, all or none
  | get(file: cli.File, key: Text)               // print a row's value
  | scan(file: cli.File)                         // print every row, in key order
  | check(file: cli.File)                        // look for damage
  | map(file: cli.File, Measure)                 // show how scattered the leaves are

data Create {
  page_size: page.PageSize = 4096,  // bytes in a page
}

data Measure {
  fill: survey.Fill = 90,        // how full leaves should be
  slack: survey.Slack = 10,      // how far below that is still full enough
  range: survey.RangeSize = 32,  // leaves in a key range
}

Command is cli.Cli
Create is cli.Cli { page_size as "--page-size BYTES" }

Measure is cli.Cli {
  fill as "--fill PERCENT", slack as "--slack PERCENT", range as "--range LEAVES"
}

type NoSuchRow {}

fn apply(path: Path, take changes: List<Edit>) {
  var opened = tree.open(path, :write), budget = Budget(none)
  for change in take changes {
    match take change {
      :put(row) => opened.put(row)
      :delete(key) => opened.delete(key)
    }
  }

  opened.commit(edit budget) catch OverBudget(_) { panic("an edit has no limit on its writes") }
}

fn get(path: Path, key: [u8]) {
  var opened = tree.open(path, :read)
  value = opened.get(key) else fail NoSuchRow {}
  io.with_stdout(add => add(value + ['\n']))
}

fn scan(path: Path) {
  opened = tree.open(path, :read)
  io.with_stdout(add => opened.scan(row => add(edits.row_line(row))))
}

fn check(path: Path) {
  var rows = 0
  tree.open(path, :read).scan(_ => rows += 1)
  Console.print("ok: {rows.with_noun("row", "rows")}")
}

fn map(path: Path, options: Measure) {
  opened = tree.open(path, :read)
  page_size = opened.page_size()
  surveyed = Survey(opened.outline(), Goal(page_size, options.fill, options.slack, options.range))
  io.with_stdout(add => {
    add(report.summary(surveyed, page_size) + report.map(surveyed) + report.legend)
    add(report.worst_ranges(surveyed, page_size))
  })
}

fn typed(argument: Str) -> List<u8> { system.raw_name_bytes(argument) }

fn run(command: Command) {
  match command {
    :create(file, options) => tree.create(file.path(), options.page_size)
    :put(file, key, value) => apply(file.path(), [edits.put(typed(key), typed(value))])
    :delete(file, key) => apply(file.path(), [:delete(typed(key))])
    // The input is read before the file is locked, so that it can come from a scan of that file.
    :apply(file) => apply(file.path(), edits.parse(io.read_stdin()))
    :get(file, key) => get(file.path(), typed(key))
    :scan(file) => scan(file.path())
    :check(file) => check(file.path())
    :map(file, options) => map(file.path(), options)
  }
}

fn main() -> u8 {
  command = cli.read<Command>("leaforder") catch e { return cli.report(e) }
  run(command) catch failure {
    return match failure {
      NoSuchRow(_) => io.report(1, "leaforder: no such row")
      edits.Invalid(e) => io.report(2, "leaforder: {e}")
      tree.Refusal(e) => io.report(2, "leaforder: {e}")
      page.Damage(e) => io.report(3, "leaforder: {e}")
      io.Error(e) => io.report(3, "leaforder: {e}")
    }
  }

  0
}
