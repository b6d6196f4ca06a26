// The free pages. They're worked out from the branches and never stored, so none can leak.
import sorted { SortedSet }
import ./outline { Outline }
import ./page { PageNumber }

// A page that's released isn't free until the commit, since undoing that would need it again.
pub type Space {
  pub readonly page_count: Size,
  free: SortedSet<PageNumber>,
  pub readonly taken: Set<PageNumber> = Set(),  // free at the last commit, and used since
  released: List<PageNumber> = [],
}

pub fn Space.new(outline: Outline) -> Space {
  var is_used = List.filled(outline.page_count, false), free = SortedSet<PageNumber>()
  for number in outline.branches { is_used[number] = true }
  for leaf in outline.leaves { is_used[leaf.page] = true }
  for number in 1..outline.page_count {
    if not is_used[number] { _ = free.add(number) }
  }

  Space { page_count: outline.page_count, free }
}

pub fn Space.pages_in_use(self) -> Size { @page_count - @free.size() }

// Takes the first free page, or adds one to the file if there's none.
pub fn Space.take_lowest(edit self) -> PageNumber {
  number = @free.pop_first() else @grow()
  @taken.add(number)
  number
}

// Takes the last free page instead, which is the least likely to be in a range's way.
pub fn Space.take_highest(edit self) -> PageNumber {
  number = @free.pop_last() else @grow()
  @taken.add(number)
  number
}

// Takes this page, and returns true, if it's free or just past the end of the file.
pub fn Space.claim_page(edit self, number: PageNumber) -> Bool {
  require number <= @page_count

  if number == @page_count { _ = @grow() } else if not @free.remove(number) { return false }
  @taken.add(number)
  true
}

fn Space.grow(edit self) -> PageNumber {
  @page_count += 1
  @page_count - 1
}

pub fn Space.release(edit self, number: PageNumber) { @released.push(number) }

pub fn Space.note_commit(edit self) {
  for number in @released { _ = @free.add(number) }
  @released.clear()
  @taken.clear()
}
