// The command line. It exits with 1 if `get` finds no row, with 2 for a mistake in the arguments or
// the input, and with 3 if the file is damaged or can't be read or written, or the output can't be.
import cli
import io
import system
import tasks
import ./budget { Budget, OverBudget }
import ./defrag { Run }
import ./edits { Edit }
import ./job { Spare }
import ./page
import ./pager
import ./report
import ./shrink { Shrink }
import ./survey { Goal, Survey }
import ./tree

// Once a file has been made, it's only changed by commits.
claim never uses files except [
  files.read,
  pager.create,
  pager.write_commit,
  io.open_to_write,
  io.File.sync,
  io.File.lock,
  io.File.unlock,
]

// Results are only printed by calls that fail if the output can't be written.
claim never uses Console except [io.with_stdout, io.write_stdout, cli.read, cli.report]

// Keeps rows in a page tree, and puts its leaves back in order a little at a time.
type Command =
  | create(file: cli.File, Create)               // make an empty tree
  | put(file: cli.File, key: Text, value: Text)  // add or replace a row
  | delete(file: cli.File, key: Text)            // remove a row, if it's there
  | apply(file: cli.File)                        // make the edits on standard input, all or none
  | get(file: cli.File, key: Text)               // print a row's value
  | scan(file: cli.File)                         // print every row, in key order
  | check(file: cli.File)                        // look for damage
  | map(file: cli.File, Measure)                 // show how scattered the leaves are
  | defrag(file: cli.File, Measure, Pace, Trim)  // repack the worst ranges, and put them in order
  | shrink(file: cli.File, Pace, Keep)           // give free pages back to the disk

data Create {
  page_size: page.PageSize = 4096,  // bytes in a page
}

data Measure {
  fill: survey.Fill = 90,        // how full leaves should be
  slack: survey.Slack = 10,      // how far below that is still full enough
  range: survey.RangeSize = 32,  // leaves in a key range
}

data Pace {
  budget: Size?,          // the most pages to write, journal included (no limit by default)
  spare: Spare = 16,      // spare pages, and so leaves in a step
  pause: Duration = 2ms,  // time for other commands after each step
}

data Keep {
  keep: Size = 0,  // free pages to leave for later edits
}

data Trim {
  trim: Bool,   // then give back the free pages at the file's end
  keep: Size?,  // with --trim, free pages to leave for later edits (0 by default)
} where trim or keep is none, "--keep needs --trim"

Command is cli.Cli

Pace is cli.Cli {
  budget as "--budget PAGES", spare as "--spare PAGES", pause as "--pause TIME"
}

Keep is cli.Cli { keep as "--keep PAGES" }

Trim is cli.Cli { keep as "--keep PAGES" }

Create is cli.Cli { page_size as "--page-size BYTES" }

Measure is cli.Cli {
  fill as "--fill PERCENT", slack as "--slack PERCENT", range as "--range LEAVES"
}

fn Measure.goal(self, page_size: page.PageSize) -> Goal { Goal(page_size, @fill, @slack, @range) }

fn Pace.wait(self) { _ = tasks.sleep(@pause) }

type NoSuchRow {}

fn apply(path: Path, take changes: List<Edit>) {
  var opened = tree.open(path, :write), budget = Budget(none)
  for change in take changes {
    match take change {
      :put(row) => opened.put(row)
      :delete(key) => opened.delete(key)
    }
  }

  opened.commit(edit budget) catch OverBudget(_) { panic("an edit has no limit on its writes") }
}

fn print_line(line: Str) { io.write_stdout("{line}\n") }

fn get(path: Path, key: [u8]) {
  var opened = tree.open(path, :read)
  value = opened.get(key) else fail NoSuchRow {}
  io.with_stdout(add => add(value + ['\n']))
}

fn scan(path: Path) {
  opened = tree.open(path, :read)
  io.with_stdout(add => opened.scan(row => add(edits.row_line(row))))
}

fn check(path: Path) {
  var rows = 0
  tree.open(path, :read).scan(_ => rows += 1)
  print_line("ok: {rows.with_noun("row", "rows")}")
}

fn map(path: Path, options: Measure) {
  opened = tree.open(path, :read)
  page_size = opened.page_size()
  surveyed = Survey(opened.outline(), options.goal(page_size))
  io.with_stdout(add => {
    add(report.summary(surveyed.outline, page_size) + report.map(surveyed) + report.legend)
    add(report.worst_ranges(surveyed, page_size))
  })
}

fn defragment(path: Path, measure: Measure, pace: Pace, options: Trim) {
  // A run makes no more writes than its budget, and has no other way to change the file's pages.
  claim if pace.budget is some(limit) { io.File.write_at.calls.size <= limit }
  claim never uses files except [
    files.read,
    io.open_to_write,
    io.File.write_at,
    io.File.resize,
    io.File.sync,
    io.File.lock,
    io.File.unlock,
  ]

  opened = tree.open(path, :write)
  page_size = opened.page_size()
  var maintenance = Run(opened, measure.goal(page_size), pace.spare, pace.budget)
  print_survey("before", maintenance.survey(), page_size)

  var ending = maintenance.finish(() => pace.wait())
  if options.trim {
    ending = maintenance.trim(ending, options.keep else 0, () => pace.wait())
  }

  print_survey("after", maintenance.survey(), page_size)
  given_back = if options.trim {
    report.given_back(maintenance.job.pages_cut, page_size) + "\n"
  } else {
    ""
  }

  print_line(report.legend + given_back + report.outcome(ending, maintenance.job))
}

fn print_survey(title: Str, surveyed: Survey, page_size: page.PageSize) {
  io.with_stdout(
    add => add("{title}: " + report.summary(surveyed.outline, page_size) + report.map(surveyed))
  )
}

fn shrink_file(path: Path, pace: Pace, keep: Size) {
  // A shrink makes no more writes than its budget, and has no other way to change the file's pages.
  claim if pace.budget is some(limit) { io.File.write_at.calls.size <= limit }
  claim never uses files except [
    files.read,
    io.open_to_write,
    io.File.write_at,
    io.File.resize,
    io.File.sync,
    io.File.lock,
    io.File.unlock,
  ]

  opened = tree.open(path, :write)
  page_size = opened.page_size()
  var maintenance = Shrink(opened, keep, pace.spare, pace.budget)
  io.write_stdout("before: " + report.summary(maintenance.outline(), page_size))

  ending = maintenance.finish(() => pace.wait())
  io.write_stdout("after: " + report.summary(maintenance.outline(), page_size))
  print_line(report.given_back(maintenance.job.pages_cut, page_size))
  if pace.budget is not none { print_line(report.outcome(ending, maintenance.job)) }
}

fn typed(argument: Str) -> List<u8> { system.raw_name_bytes(argument) }

fn run(command: Command) {
  match command {
    :create(file, options) => tree.create(file.path(), options.page_size)
    :put(file, key, value) => apply(file.path(), [edits.put(typed(key), typed(value))])
    :delete(file, key) => apply(file.path(), [:delete(typed(key))])
    // The input is read before the file is locked, so that it can come from a scan of that file.
    :apply(file) => apply(file.path(), edits.parse(io.read_stdin()))
    :get(file, key) => get(file.path(), typed(key))
    :scan(file) => scan(file.path())
    :check(file) => check(file.path())
    :map(file, options) => map(file.path(), options)
    :defrag(file, measure, pace, options) => defragment(file.path(), measure, pace, options)
    :shrink(file, pace, options) => shrink_file(file.path(), pace, options.keep)
  }
}

fn main() -> u8 {
  command = cli.read<Command>("leaforder", prints_help: false) catch stop {
    if stop.reason != :help { return cli.report(stop) }
    print_line(stop.help.map(line => "{line}").join("\n")) catch e {
      return io.report(3, "leaforder: {e}")
    }

    return 0
  }

  run(command) catch failure {
    return match failure {
      NoSuchRow(_) => io.report(1, "leaforder: no such row")
      edits.Invalid(e) => io.report(2, "leaforder: {e}")
      tree.Refusal(e) => io.report(2, "leaforder: {e}")
      page.Damage(e) => io.report(3, "leaforder: {e}")
      io.Error(e) => io.report(3, "leaforder: {e}")
    }
  }

  0
}
