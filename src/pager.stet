// Reads a file's pages, and changes any number of them at once, all or nothing.
//
// A commit appends a journal, overwrites the pages, and then cuts the journal off, with a sync
// after each. The cut is the moment at which it takes effect. While a journal is there, readers see
// its pages in place of the file's, and the next commit begins by writing them back. A commit that
// leaves fewer pages cuts the rest off afterward, since undoing it would need them.
import io
import ./budget { Budget, pays_for_writes }
import ./journal { PageImage }
import ./page { Damage, Header, PageNumber, PageSize }

pub type Access = read | write

pub type Pager {
  file: io.File,
  access: Access,
  pub readonly header: Header,
  unfinished: Map<PageNumber, List<u8>>,  // the journal of a commit that was cut short
}

// Everything that one commit writes, in the order that it's written.
data Commit {
  old_size: Size,
  new_size: Size,
  undo: List<PageImage>,
  journal: List<PageImage>,
  pages: List<PageImage>,
}

fn Commit.journal_start(self) -> Size { max(@old_size, @new_size) }

fn Commit.write_count(self) -> Size { @undo.size + @journal.size + @pages.size }

// Makes a file whose only page, after the header, is the root.
pub fn create(path: Path, page_size: PageSize, root: page.Branch) {
  header = Header { page_size, page_count: 2, root: 1 }
  io.save_new(path, header.encode() + page.encode_branch(1, page_size, root))
}

// Waits for the file's lock, which readers share, and holds it until `unlock` or the Pager's end.
pub fn open(path: Path, access: Access) -> Pager {
  file = match access {
    :read => io.open(path)
    :write => io.open_to_write(path, create: false)
  }

  (header, unfinished) = lock_and_load(file, access)
  Pager { file, access, header, unfinished }
}

const short_wait = 500ms

// One long wait would try the lock too seldom after its first second, and miss a run's pauses.
fn wait_for_lock(file: io.File, access: Access) {
  var waited = 0s
  loop {
    file.lock(wait: short_wait, shared: access == :read) catch io.Error { reason: :busy, .. } {
      waited += short_wait
      if waited == 10s { Log.line("waiting for the lock on {file.name}") }
      continue
    }

    return
  }
}

fn lock_and_load(file: io.File, access: Access) -> (Header, Map<PageNumber, List<u8>>) {
  wait_for_lock(file, access)
  unfinished = Map.of(journal.read(file), saved => (saved.number, saved.image))
  header = if unfinished.get(0) is some(image) {
    page.decode_header(image)
  } else {
    start = file.read_exact(0, page.min_page_size) else fail Damage.not_a_tree
    page.decode_header(file.read_exact(0, page.page_size_in(start)) else fail Damage.bad_page(0))
  }

  pages_present = file.size() / header.page_size
  if pages_present < header.page_count { fail Damage.bad_page(pages_present) }
  if not unfinished.is_empty() and not is_journal_of(header, unfinished) { fail Damage.bad_journal }
  (header, unfinished)
}

// Every commit saves the header, and only pages that the file already had.
fn is_journal_of(header: Header, saved: Map<PageNumber, List<u8>>) -> Bool {
  saved.has(0) and saved.all((number, _) => number < header.page_count)
}

pub fn Pager.unlock(self) { @file.unlock() }

// Takes the lock again. Returns true if someone else has committed since `unlock`.
pub fn Pager.relock(edit self) -> Bool {
  before = @header
  (@header, @unfinished) = lock_and_load(@file, @access)
  @header != before
}

pub fn Pager.read(self, number: PageNumber) -> List<u8> {
  claim if succeeds and @unfinished.get(number) is some(image) { result == image }

  if number >= @header.page_count { fail Damage.bad_page(number) }
  if @unfinished.get(number) is some(image) { return image }
  @file.read_exact(number * @header.page_size, @header.page_size) else fail Damage.bad_page(number)
}

// Writes `pages` and a new header, or fails with OverBudget having written nothing. The pages in
// `were_free` held nothing before, so they aren't journaled.
pub fn Pager.commit(
  edit self,
  changed: Header,
  take pages: List<PageImage>,
  were_free: Set<PageNumber>,
  edit budget: Budget,
) {
  require changed.page_size == @header.page_size, changed.page_count > 0, @header.page_count > 0
  require every written in pages { written.number < changed.page_count }

  // The journal has the old contents of every page that's written and wasn't free, and lies past
  // all of the pages, including those that are about to be cut off.
  claim before write_commit(_, page_size, commit) {
    last Pager.pages_to_save(_, overwritten, free) returned saved
      and overwritten == commit.pages
      and identical(free, were_free)
      and lays_out(
        commit.journal,
        journal.journal_bytes(page_size, saved),
        page_size,
        max(old @header.page_count, changed.page_count),
      )
  }

  claim before write_commit(_, page_size, commit) {
    page_size == changed.page_size
      and commit.old_size == old @header.page_count * page_size
      and commit.new_size == changed.page_count * page_size
      and (every written in old pages { commit.pages.has(written) })
      and commit.pages.any(written => written.number == 0)
      and every written in commit.pages { written.number < changed.page_count }
  }

  // It first writes back all that readers were seeing in an unfinished commit's journal.
  claim before write_commit(_, _, commit) {
    commit.undo.size == old @unfinished.size
      and every number, image in old @unfinished { commit.undo.has(PageImage { number, image }) }
  }

  claim if succeeds { write_commit returned _ }
  claim pays_for_writes(old budget, budget)

  page_size = @header.page_size
  header = Header { ..changed, generation: @header.generation +% 1 }
  pages.push(PageImage { number: 0, image: header.encode() })
  pages.sort_by(written => written.number)

  saved = @pages_to_save(pages, were_free)
  journal_page = max(@header.page_count, header.page_count)
  commit = Commit {
    old_size: @header.page_count * page_size,
    new_size: header.page_count * page_size,
    undo: @unfinished.map((number, image) => PageImage { number, image }),
    journal: as_pages(journal.encode(page_size, saved), page_size, journal_page),
    pages,
  }

  budget.spend(commit.write_count())
  write_commit(@file, page_size, commit)
  @header = header
  @unfinished = Map()
}

// Says whether there's anything past the header's last page. The next commit would cut it off.
pub fn Pager.has_leftovers(self) -> Bool { @file.size() > @header.page_count * @header.page_size }

// Says whether that includes a good leaf or branch, with no journal to account for it.
pub fn Pager.has_stray_node(self) -> Bool {
  if not @unfinished.is_empty() { return false }

  page_size = @header.page_size
  for number in @header.page_count..@file.size() / page_size {
    image = @file.read_exact(number * page_size, page_size) else fail Damage.bad_page(number)
    _ = page.decode_node(number, page_size, image) catch Damage(_) { continue }
    return true
  }

  false
}

// A kill can leave pages that a commit had yet to cut off, or part of a journal. This cuts those
// off, and writes nothing. So it leaves a whole journal, which only writes could undo.
pub fn Pager.cut_leftovers(self) {
  claim io.File.write_at never called

  size = @header.page_count * @header.page_size
  if not @unfinished.is_empty() { return }

  // The kill may have come between the cut and its sync.
  if @file.size() == size { return @file.sync() }

  nothing = Commit { old_size: size, new_size: size, undo: [], journal: [], pages: [] }
  write_commit(@file, @header.page_size, nothing)
}

// Returns what's in the pages that are about to be overwritten.
fn Pager.pages_to_save(self, pages: [PageImage], were_free: Set<PageNumber>) -> List<PageImage> {
  claim if succeeds { saves_all(result, pages, were_free) }
  claim if succeeds {
    every saved in result { Pager.read(number: saved.number) returned saved.image }
  }

  var saved = List<PageImage>()
  for written in pages {
    if were_free.has(written.number) { continue }
    saved.push(PageImage { number: written.number, image: @read(written.number) })
  }

  saved
}

spec fn saves_all(saved: [PageImage], pages: [PageImage], were_free: Set<PageNumber>) -> Bool {
  saved.map(kept => kept.number)
    == pages.map(written => written.number).filter(number => not were_free.has(number))
}

// The pages hold these bytes, from the start of page `first` on.
spec fn lays_out(pages: [PageImage], bytes: [u8], page_size: Int, first: Int) -> Bool {
  pages.flat_map(part => part.image) == bytes and every at, part in pages {
    part.number == first + at and (at == pages.size - 1 or part.image.size == page_size)
  }
}

fn as_pages(bytes: [u8], page_size: PageSize, first: PageNumber) -> List<PageImage> {
  claim lays_out(result, bytes, page_size, first)

  var pages = List<PageImage>()
  for chunk in bytes.chunks(page_size) {
    invariant pages.flat_map(part => part.image) + _rest.remaining().flat_map(part => part) == bytes

    pages.push(PageImage { number: first + pages.size, image: chunk })
  }

  pages
}

fn write_commit(file: io.File, page_size: PageSize, commit: Commit) {
  // Every write is of one page at most, and is counted.
  claim before io.File.write_at(_, _, bytes) { bytes.size <= page_size }
  claim io.File.write_at.calls.size <= commit.write_count()

  // Until the whole journal is on the disk, the only other writes are those that undo a commit.
  claim before io.File.write_at(_, at, bytes) {
    is_write_of(commit.undo, page_size, at, bytes)
      or is_write_of(commit.journal, page_size, at, bytes)
      or (is_write_of(commit.pages, page_size, at, bytes) and was_last_synced(commit.journal))
  }

  // A journal is only cut off once the new pages, or the old ones again, are on the disk.
  claim before io.File.resize(_, size) {
    ((size == commit.journal_start() or size == commit.new_size) and was_last_synced(commit.pages))
      or (size == commit.old_size
        and was_last_synced(commit.undo)
        and write_and_sync.calls.size == 1)
  }

  // No page is cut off until the journal's own cut is on the disk, so that nothing can be undone.
  claim before io.File.resize(_, size) {
    if size < commit.old_size {
      io.File.resize(size: commit.old_size) returned _
        and after io.File.resize(_, _) returned _ { io.File.sync returned _ }
    }
  }

  // A journal that was left behind is synced before it's undone, and cut off before the next.
  claim before write_and_sync(_, _, pages) {
    last io.File.size(_) returned size
      and if size > commit.old_size {
        (pages == commit.undo and io.File.sync returned _)
          or io.File.resize(size: commit.old_size) returned _
      }
  }

  // Success means that the cut is on the disk, and that nothing failed on the way.
  claim if succeeds {
    was_last_synced(commit.pages)
      and io.File.resize(size: commit.new_size) returned _
      and after io.File.resize(_, _) returned _ { io.File.sync returned _ }
  }

  claim if succeeds {
    write_and_sync never failed and io.File.resize never failed and io.File.sync never failed
  }

  // Clear up after a commit that was cut short. Its journal may not have reached the disk yet.
  if file.size() > commit.old_size {
    file.sync()
    write_and_sync(file, page_size, commit.undo)
    file.resize(commit.old_size)
  }

  write_and_sync(file, page_size, commit.journal)
  write_and_sync(file, page_size, commit.pages)
  file.resize(commit.journal_start())
  file.sync()

  if commit.new_size < commit.old_size {
    file.resize(commit.new_size)
    file.sync()
  }
}

spec fn is_write_of(pages: [PageImage], page_size: Int, at: Int, bytes: [u8]) -> Bool {
  any written in pages { at == written.number * page_size and bytes == written.image }
}

spec fn was_last_synced(pages: [PageImage]) -> Bool {
  last write_and_sync(_, _, synced) returned _ and synced == pages
}

fn write_and_sync(file: io.File, page_size: PageSize, pages: [PageImage]) {
  // Each page is written in its place, and then they're all synced.
  claim before io.File.write_at(_, at, bytes) {
    pages.get(io.File.write_at.calls.size) is some(next)
      and at == next.number * page_size
      and bytes == next.image
  }

  claim before io.File.sync(_) {
    io.File.write_at.calls.size == pages.size and io.File.write_at never failed
  }

  claim if succeeds { io.File.sync returned _ }

  for written in pages {
    if written.image.size > page_size { panic("an image is no longer than a page") }
    file.write_at(written.number * page_size, written.image)
  }

  file.sync()
}
