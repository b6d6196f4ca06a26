// Reads the tree as it was last committed, checking each page against what its parent says of it.
import ./page { Branch, Child, Damage, Key, PageNumber, Row }
import ./pager { Pager }

// Where everything is. A page that's neither a branch nor a leaf here is free.
pub data Outline {
  page_count: Size,
  bookmark: PageNumber? = none,
  branches: List<PageNumber> = [],
  leaves: List<Child> = [],  // in key order
} where page_count > 0

// A leaf is *in order* with a neighbor if a scan doesn't jump between them.
pub type Content =
  | free
  | header
  | branch
  | lone_leaf       // in order with neither neighbor
  | leading_leaf    // in order with only the next
  | following_leaf  // in order with the one before

// The header, the branches and the leaves.
pub fn Outline.pages_in_use(self) -> Size { 1 + @branches.size + @leaves.size }

// What's in each page of the file.
pub fn Outline.contents(self) -> List<Content> {
  claim marks_following(result, @leaves)

  var pages = List.filled(@page_count, Content.free)
  pages[0] = :header
  for number in @branches { pages[number] = :branch }
  for at, leaf in @leaves {
    if at > 0 and not is_jump(@leaves, at) {
      pages[leaf.page] = :following_leaf
      if pages[leaf.page - 1] == :lone_leaf { pages[leaf.page - 1] = :leading_leaf }
    } else if pages[leaf.page] == :free {
      pages[leaf.page] = :lone_leaf
    }
  }

  pages
}

// Each leaf that's in the page after the one before it is marked as following.
pub spec fn marks_following(pages: [Content], leaves: [Child]) -> Bool {
  every at in 1..leaves.size {
    if leaves[at].page == leaves[at - 1].page + 1 { pages.get(leaves[at].page) == :following_leaf }
  }
}

// Returns true if a scan has to jump to reach this leaf from the one before.
pub fn is_jump(leaves: [Child], at: Size) -> Bool {
  at > 0 and leaves[at].page - leaves[at - 1].page != 1
}

pub fn read_node(pager: Pager, number: PageNumber) -> page.Node {
  page.decode_node(number, pager.header.page_size, pager.read(number))
}

pub fn read_root(pager: Pager) -> Branch {
  :branch(root) = read_node(pager, pager.header.root) else fail Damage.bad_page(pager.header.root)
  root
}

pub fn read_branch(pager: Pager, entry: Child, level: Size) -> Branch {
  :branch(branch) = read_node(pager, entry.page) else fail Damage.bad_page(entry.page)
  check_branch(branch, entry, level)
  branch
}

pub fn check_branch(branch: Branch, entry: Child, level: Size) {
  if branch.level != level or branch.children.first()?.key != entry.key {
    fail Damage.bad_page(entry.page)
  }
}

// `next_key` is the lowest key of the next leaf, if there's one.
pub fn read_leaf(pager: Pager, entry: Child, next_key: Key?) -> List<Row> {
  :leaf(rows) = read_node(pager, entry.page) else fail Damage.bad_page(entry.page)
  check_leaf(entry.page, rows, entry, next_key)
  rows
}

// An old copy of a leaf has a good checksum, so only its place in the tree can give it away.
pub fn check_leaf(number: PageNumber, rows: [Row], entry: Child?, next_key: Key?) {
  overlaps_next = next_key is some(key) and rows[rows.size - 1].key >= key
  if overlaps_next or entry != page.leaf_entry(number, rows) { fail Damage.bad_page(number) }
}

// Reads every branch, and no leaf.
pub fn read(pager: Pager) -> Outline {
  root = read_root(pager)
  var outline = Outline { page_count: pager.header.page_count, bookmark: pager.header.bookmark }
  var is_used = List.filled(outline.page_count, false)
  is_used[0] = true
  is_used[pager.header.root] = true
  outline.add(pager, pager.header.root, root, edit is_used)
  outline
}

fn Outline.add(
  edit self,
  pager: Pager,
  number: PageNumber,
  take branch: Branch,
  edit is_used: [Bool],
) {
  @branches.push(number)
  for child in take branch.children {
    if is_used.get(child.page) != false { fail Damage.bad_page(number) }
    is_used[child.page] = true

    if branch.level > 1 {
      @add(pager, child.page, read_branch(pager, child, branch.level - 1), edit is_used)
    } else {
      if @leaves.last() is some(last) and last.key >= child.key { fail Damage.bad_page(number) }
      @leaves.push(child)
    }
  }
}

// Passes each row to `visit`, in key order.
pub fn Outline.scan<E>(self, pager: Pager, visit: fn(Row) fails E) {
  for index, leaf in @leaves {
    for row in read_leaf(pager, leaf, @leaves.get(index + 1)?.key) { visit(row) }
  }
}
