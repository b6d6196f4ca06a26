import system { FakeDisk }
import ./budget { OverBudget }

with Fs, Disk, FileInfo, FileControl = FakeDisk.new()

fn filled(number: PageNumber, byte: u8) -> PageImage {
  PageImage { number, image: List.filled(256, byte) }
}

// Makes a file with two pages of 1s after its header.
fn create_sample() {
  create("tree", 256, page.Branch { level: 1, children: [] })
  var pager = open("tree", :write), budget = Budget(none)
  pager.commit(
    Header { ..pager.header, page_count: 3 },
    [filled(1, 1), filled(2, 1)],
    Set.of([2]),
    edit budget,
  )
}

// Overwrites every page, and adds one.
fn overwrite(byte: u8, edit budget: Budget) {
  var pager = open("tree", :write)
  count = pager.header.page_count
  pages = List.filled_by(count, i => filled(i + 1, byte))
  pager.commit(
    Header { ..pager.header, page_count: count + 1 },
    pages,
    Set.of([count]),
    edit budget,
  )
}

fn contents() -> List<List<u8>> {
  pager = open("tree", :read)
  List.filled_by(pager.header.page_count - 1, i => pager.read(i + 1))
}

fn pages_of(count: Size, byte: u8) -> List<List<u8>> { List.filled(count, List.filled(256, byte)) }

test "a commit is charged for its pages, its header and its journal" {
  create_sample()
  before = io.read("tree")

  var short = Budget(7), enough = Budget(8)
  expect overwrite(2, edit short) fails OverBudget { needed: 8 }
  expect io.read("tree") == before and short.spent == 0

  overwrite(2, edit enough)
  expect contents() == pages_of(3, 2) and enough.spent == 8
  expect io.read("tree").size == 4 * 256
}

test "a power cut leaves the old pages or the new ones, even while undoing another" {
  create_sample()
  var budget = Budget(none), expected = contents()
  for byte in [u8(2), 3] {
    Disk.power_loss_after = each(0..18)
    overwrite(byte, edit budget) catch _ {}
    Disk.restart(each(0..3))

    found = contents()
    expect found == expected or found == pages_of(expected.size + 1, byte)
    expected = found
  }

  overwrite(4, edit budget)
  expect contents() == pages_of(expected.size + 1, 4)
}

test "undoing a commit is charged too, and reading undoes nothing" {
  create_sample()
  var budget = Budget(none)
  Disk.power_loss_after = 7  // The journal is synced, and some pages are overwritten.
  overwrite(2, edit budget) catch _ {}
  Disk.restart(0)

  before = io.read("tree")
  expect contents() == pages_of(2, 1)
  expect io.read("tree") == before

  var short = Budget(8)
  expect overwrite(3, edit short) fails OverBudget { needed: 11 }
}

test "a commit's pages are read back after it, and not those of the journal that it undid" {
  create_sample()
  var budget = Budget(none)
  Disk.power_loss_after = 7
  overwrite(2, edit budget) catch _ {}
  Disk.restart(0)

  var pager = open("tree", :write)
  pager.commit(pager.header, [filled(1, 3)], Set(), edit budget)
  expect pager.read(1) == filled(1, 3).image and pager.read(2) == filled(2, 1).image
}

// Overwrites the first page, and cuts off the last.
fn shorten(edit budget: Budget) {
  var pager = open("tree", :write)
  pager.commit(Header { ..pager.header, page_count: 2 }, [filled(1, 2)], Set(), edit budget)
}

test "a commit can cut pages off, and isn't charged for them" {
  create_sample()
  var budget = Budget(5)
  shorten(edit budget)
  expect contents() == pages_of(1, 2) and budget.spent == 5
  expect io.read("tree").size == 2 * 256
}

// The next commit's journal goes where the cut page was, and the first cut may not be synced yet.
test "a page that's cut off is still there if its commit is undone, whatever came next" {
  create_sample()
  var budget = Budget(none)
  Disk.failing_changes = [each(0..12)]
  shorten(edit budget) catch _ {}
  Disk.failing_changes = []

  count = contents().size
  Disk.power_loss_after = each(0..8)
  overwrite(3, edit budget) catch _ {}
  Disk.restart(each(0..3))
  expect [pages_of(2, 1), pages_of(1, 2), pages_of(count + 1, 3)].has(contents())
}

test "whatever a power cut leaves past the last page can be cut off, but for a whole journal" {
  create_sample()
  var budget = Budget(none)
  Disk.power_loss_after = each(0..12)
  shorten(edit budget) catch _ {}
  Disk.restart(each(0..3))

  (before, found, writes) = (io.read("tree"), contents(), Disk.write_at.calls.size)
  expect found == pages_of(2, 1) or found == pages_of(1, 2)
  has_journal = not journal.read(io.open("tree")).is_empty()

  open("tree", :write).cut_leftovers()
  expect contents() == found and Disk.write_at.calls.size == writes
  expect io.read("tree") == if has_journal { before } else { before[..(found.size + 1) * 256] }
}

test "relocking says whether anyone else has committed" {
  create_sample()
  var pager = open("tree", :write), budget = Budget(none)
  pager.unlock()
  expect not pager.relock()

  pager.unlock()
  overwrite(2, edit budget)
  expect pager.relock()
}

test "a file that has lost its end is damaged" {
  create_sample()
  io.open_to_write("tree").resize(700)
  expect contents() fails Damage.bad_page(2)
  expect open("tree", :write) fails Damage.bad_page(2)
}

test "a whole journal that no commit could have written is damage" {
  create_sample()
  header = PageImage { number: 0, image: open("tree", :read).read(0) }
  saved: List<PageImage> = if each(false, true) { [filled(1, 2)] } else { [header, filled(9, 2)] }
  io.open_to_write("tree").add(journal.encode(256, saved))
  expect contents() fails Damage.bad_journal
}
