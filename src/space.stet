// The free pages. They're worked out from the branches and never stored, so none can leak.
import ./outline { Outline }
import ./page { PageNumber }
import ./page_set { PageSet }

// If the last commit left a page in use, releasing it doesn't make it free until the next commit,
// since undoing that one would need it again.
pub type Space {
  pub readonly page_count: Size,
  pub readonly free: PageSet,
  pub readonly taken: Set<PageNumber> = Set(),  // free at the last commit, and used since
  released: List<PageNumber> = [],
}

pub fn Space.new(outline: Outline) -> Space {
  is_free = outline.contents().map(content => content == :free)
  Space { page_count: outline.page_count, free: PageSet.of_flags(is_free) }
}

// The pages that would be in use after a commit.
pub fn Space.pages_in_use(self) -> Size { @page_count - @free.size - @released.size }

// Takes the first free page, or adds one to the file if there's none.
pub fn Space.take_lowest(edit self) -> PageNumber {
  number = @free.lowest() else @page_count
  _ = @claim_page(number)
  number
}

// Takes the last free page instead, which is the least likely to be in a range's way.
pub fn Space.take_highest(edit self) -> PageNumber {
  number = @free.highest() else @page_count
  _ = @claim_page(number)
  number
}

// Takes this page, and returns true, if it's free or just past the end of the file.
pub fn Space.claim_page(edit self, number: PageNumber) -> Bool {
  require number <= @page_count

  if number == @page_count { @page_count += 1 } else if not @free.remove(number) { return false }
  @taken.add(number)
  true
}

pub fn Space.release(edit self, number: PageNumber) {
  if @taken.swap_remove(number) { @free.add(number) } else { @released.push(number) }
}

pub fn Space.note_commit(edit self) {
  for number in @released { @free.add(number) }
  @released.clear()
  @taken.clear()
}

spec fn Space.is_unused(self, number: PageNumber) -> Bool {
  @free.has(number) or @released.has(number)
}

// Cuts unused pages off the end, down to `least` pages at the lowest, and returns how many. A
// commit cuts last of all, so released pages can go too. Nothing may be taken before it.
pub fn Space.cut_toward(edit self, least: Size) -> Size {
  // It cuts off no page that's in use, and stops only at one that is, or at `least`.
  claim @page_count == old @page_count - result
  claim every number in @page_count..old @page_count { (old self).is_unused(number) }
  claim @page_count <= least or not (old self).is_unused(@page_count - 1)
  claim @page_count >= min(least, old @page_count)

  released = Set.of(@released)
  var end = @page_count
  while end > least and (@free.has(end - 1) or released.has(end - 1)) { end -= 1 }

  for number in end..@page_count { _ = @free.remove(number) }
  @released.retain(number => number < end)
  replace(edit @page_count, end) - end
}
