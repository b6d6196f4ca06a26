// Describes a survey, a run or a shrink for people to read.
import printf
import ./job { Ending, Job }
import ./outline { Outline }
import ./page { PageSize }
import ./ranges { Range }
import ./survey { Survey }

const columns = 64
const max_rows = 8
const letters = 26
const ranges_shown = 5

pub const legend = """
  A to Z: leaves by key order, as capitals if they're in order and full enough
  +: branches or the header   .: free pages

  """

fn percent_full(bytes: Size, leaves: Size, page_size: PageSize) -> Int {
  if leaves == 0 { 0 } else { 100 * bytes / (leaves * page.capacity(page_size)) }
}

pub fn summary(outline: Outline, page_size: PageSize) -> Text {
  leaves = outline.leaves
  full = percent_full(ranges.bytes_in(leaves), leaves.size, page_size)
  jumps = survey.jumps(leaves).with_noun("jump", "jumps")
  free = outline.page_count - outline.pages_in_use()
  "{jumps} in a full scan of {leaves.size.with_noun("leaf", "leaves")}, {full}% full; "
    + "{free.with_commas()} of {outline.page_count.with_commas()} pages free\n"
}

fn page_marks(surveyed: Survey) -> List<u8> {
  outline = surveyed.outline
  var marks = outline.contents().map(content => if content == :free { u8('.') } else { u8('+') })
  for at, leaf in outline.leaves {
    first_letter: u8 = if surveyed.is_settled[at] { 'A' } else { 'a' }
    marks[leaf.page] = first_letter + u8(at * letters / outline.leaves.size)
  }

  marks
}

// Several pages get the mark of their first leaf that needs work, or else of their first leaf.
fn shared_mark(marks: [u8]) -> u8 {
  marks.first_where(mark => mark is 'a'..='z')
    else marks.first_where(mark => mark is 'A'..='Z')
    else if marks.has('+') { '+' } else { '.' }
}

// Draws the file from its first page to its last.
pub fn map(surveyed: Survey) -> Text {
  pages_per_mark = max(surveyed.outline.page_count.ceil_div(columns * max_rows), 1)
  marks = page_marks(surveyed).chunks(pages_per_mark).map(pages => shared_mark(pages))

  var text = "", first_page = 0
  for row in marks.chunks(columns) {
    text.add("{"{first_page}".pad_start(8)}  {row.utf8_lossy()}\n")
    first_page += columns * pages_per_mark
  }

  if pages_per_mark > 1 {
    text.add("{"".pad_start(8)}  ({pages_per_mark} pages to a mark)\n")
  }

  text
}

pub fn worst_ranges(surveyed: Survey, page_size: PageSize) -> Text {
  worst = ranges.worst_first(surveyed)
  if worst.is_empty() { return "every range is in order and full enough\n" }

  var text = "worst of {worst.size.with_noun("range", "ranges")}:\n"
  for range in worst.first_items(ranges_shown) { text.add(range_line(surveyed, range, page_size)) }

  text
}

fn range_line(surveyed: Survey, range: Range, page_size: PageSize) -> Text {
  key = printf.replace_control_chars(surveyed.outline.leaves[range.span.start].key.utf8_lossy())
  leaves = range.leaf_count().with_noun("leaf", "leaves")
  full = percent_full(range.bytes, range.leaf_count(), page_size)
  "  from \"{key}\": {leaves}, {full}% full, {range.jumps.with_noun("jump", "jumps")}\n"
}

pub fn given_back(pages: Size, page_size: PageSize) -> Text {
  "gave back {pages.with_noun("page", "pages")} ({(pages * page_size).with_commas()} bytes)"
}

pub fn outcome(ending: Ending, job: Job) -> Text {
  budget = job.budget
  allowed = if budget.limit is some(limit) { " of {limit.with_commas()} allowed" } else { "" }
  reason = match ending {
    :finished => "finished"
    :no_room(count) => "finished, but found no room for {count.with_noun("range", "ranges")}"
    :over_budget(needed) => "stopped, as the next step would write {needed.with_commas()}"
  }

  "wrote {budget.spent.with_noun("page", "pages")}{allowed} in {job.steps.with_noun("step", "steps")}; {reason}"
}
