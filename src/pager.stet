// Reads a file's pages, and changes any number of them at once, all or nothing.
//
// A commit appends a journal, overwrites the pages, and then cuts the journal off, with a sync
// after each. The cut is the moment at which it takes effect. While a journal is there, readers see
// its pages in place of the file's, and the next commit begins by writing them back.
import io
import ./budget { Budget }
import ./journal { PageImage }
import ./page { Damage, Header, PageNumber, PageSize }

pub type Access = read | write

pub type Pager {
  file: io.File,
  access: Access,
  pub readonly header: Header,
  unfinished: Map<PageNumber, List<u8>>,  // the journal of a commit that was cut short
}

// Everything that one commit writes, in the order that it's written.
data Commit {
  old_size: Size,
  new_size: Size,
  undo: List<PageImage>,
  journal: List<PageImage>,
  pages: List<PageImage>,
}

fn Commit.write_count(self) -> Size { @undo.size + @journal.size + @pages.size }

// Makes a file whose only page, after the header, is the root.
pub fn create(path: Path, page_size: PageSize, root: page.Branch) {
  header = Header { page_size, page_count: 2, root: 1 }
  io.save_new(path, header.encode() + page.encode_branch(1, page_size, root))
}

// Waits for the file's lock, which readers share, and holds it until `unlock` or the Pager's end.
pub fn open(path: Path, access: Access) -> Pager {
  file = match access {
    :read => io.open(path)
    :write => io.open_to_write(path, create: false)
  }

  (header, unfinished) = lock_and_load(file, access)
  Pager { file, access, header, unfinished }
}

fn lock_and_load(file: io.File, access: Access) -> (Header, Map<PageNumber, List<u8>>) {
  file.lock(shared: access == :read)
  unfinished = Map.of(journal.read(file), saved => (saved.number, saved.image))
  header = if unfinished.get(0) is some(image) {
    page.decode_header(image)
  } else {
    start = file.read_exact(0, page.min_page_size) else fail Damage.not_a_tree
    page.decode_header(file.read_exact(0, page.page_size_in(start)) else fail Damage.bad_page(0))
  }

  pages_present = file.size() / header.page_size
  if pages_present < header.page_count { fail Damage.bad_page(pages_present) }
  if not unfinished.is_empty() and not is_journal_of(header, unfinished) { fail Damage.bad_journal }
  (header, unfinished)
}

// Every commit saves the header, and only pages that the file already had.
fn is_journal_of(header: Header, saved: Map<PageNumber, List<u8>>) -> Bool {
  saved.has(0) and saved.all((number, _) => number < header.page_count)
}

pub fn Pager.unlock(self) { @file.unlock() }

// Takes the lock again. Returns true if someone else has committed since `unlock`.
pub fn Pager.relock(edit self) -> Bool {
  before = @header
  (@header, @unfinished) = lock_and_load(@file, @access)
  @header != before
}

pub fn Pager.read(self, number: PageNumber) -> List<u8> {
  if number >= @header.page_count { fail Damage.bad_page(number) }
  if @unfinished.get(number) is some(image) { return image }
  @file.read_exact(number * @header.page_size, @header.page_size) else fail Damage.bad_page(number)
}

// Writes `pages` and a new header, or fails with OverBudget having written nothing. The pages in
// `were_free` held nothing before, so they aren't journaled.
pub fn Pager.commit(
  edit self,
  changed: Header,
  take pages: List<PageImage>,
  were_free: Set<PageNumber>,
  edit budget: Budget,
) {
  require changed.page_size == @header.page_size, changed.page_count >= @header.page_count

  page_size = @header.page_size
  header = Header { ..changed, generation: @header.generation +% 1 }
  pages.push(PageImage { number: 0, image: header.encode() })
  pages.sort_by(written => written.number)

  var saved = List<PageImage>()
  for written in pages {
    if were_free.has(written.number) { continue }
    saved.push(PageImage { number: written.number, image: @read(written.number) })
  }

  commit = Commit {
    old_size: @header.page_count * page_size,
    new_size: header.page_count * page_size,
    undo: @unfinished.map((number, image) => PageImage { number, image }),
    journal: as_pages(journal.encode(page_size, saved), page_size, header.page_count),
    pages,
  }

  budget.spend(commit.write_count())
  write_commit(@file, page_size, commit)
  @header = header
  @unfinished = Map()
}

fn as_pages(bytes: [u8], page_size: PageSize, first: PageNumber) -> List<PageImage> {
  var pages = List<PageImage>()
  for chunk in bytes.chunks(page_size) {
    pages.push(PageImage { number: first + pages.size, image: chunk })
  }

  pages
}

fn write_commit(file: io.File, page_size: PageSize, commit: Commit) {
  // Every write is of one page at most, and is counted.
  claim before io.File.write_at(_, _, bytes) { bytes.size <= page_size }
  claim io.File.write_at.calls.size <= commit.write_count()

  // Clear up after a commit that was cut short. Its journal may not have reached the disk yet.
  if file.size() > commit.old_size {
    file.sync()
    write_and_sync(file, page_size, commit.undo)
    file.resize(commit.old_size)
  }

  write_and_sync(file, page_size, commit.journal)
  write_and_sync(file, page_size, commit.pages)
  file.resize(commit.new_size)
  file.sync()
}

fn write_and_sync(file: io.File, page_size: PageSize, pages: [PageImage]) {
  for written in pages {
    if written.image.size > page_size { panic("an image is no longer than a page") }
    file.write_at(written.number * page_size, written.image)
  }

  file.sync()
}
