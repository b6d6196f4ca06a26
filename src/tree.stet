// A B+ tree of rows, whose changes stay in memory until `commit`.
//
// A leaf that overflows is split in half, and one that empties is removed. Nothing else is done to
// keep leaves full or in order, which is the defragmenter's job. What only that needs is in the two
// parts.
part tree_moves, tree_packing

import io
import ./budget { Budget }
import ./journal { PageImage }
import ./leftovers
import ./outline { Outline }
import ./page { Branch, Child, PageNumber, PageSize, Row }
import ./page_set { PageSet }
import ./pager { Access, Pager }
import ./scatter { Neighbors }
import ./space { Space }

pub type Tree {
  pager: Pager,
  root: PageNumber,
  pub bookmark: PageNumber?,                  // kept in the header for the defragmenter
  pub slide_next: PageNumber?,                // likewise, for shrinks
  branches: Map<PageNumber, Branch> = Map(),  // every branch that has been read or changed
  changed_branches: Set<PageNumber> = Set(),
  changed_leaves: Map<PageNumber, List<Row>> = Map(),
  known_space: Space? = none,  // not worked out until it's needed, as most edits don't need it
}

pub type Refusal = row_too_large(max_bytes: Size) | too_many_pages

Refusal is Shown {
  fn text(self) -> LogLine {
    match self {
      :row_too_large(max_bytes) => "a key and its value can have at most {max_bytes} bytes together"
      :too_many_pages => "a file can have at most {page.max_page_count} pages"
    }
  }
}

// One branch on the way from the root to a leaf, and which of its children comes next.
data Turn { page: PageNumber, index: Size }

pub fn create(path: Path, page_size: PageSize) {
  pager.create(path, page_size, Branch { level: 1, children: [] })
}

pub fn open(path: Path, access: Access) -> Tree {
  opened = pager.open(path, access)
  if access == :write { leftovers.check_tree_before_cut(opened) }

  header = opened.header
  Tree {
    root: header.root,
    bookmark: header.bookmark,
    slide_next: header.slide_next,
    pager: opened,
  }
}

pub fn Tree.page_size(self) -> PageSize { @pager.header.page_size }

// These three see what has been committed.
pub fn Tree.page_count(self) -> Size { @pager.header.page_count }

pub fn Tree.outline(self) -> Outline { outline.read(@pager) }

pub fn Tree.scan<E>(self, visit: fn(Row) fails E) { @outline().scan(@pager, visit) }

pub fn Tree.get(edit self, key: [u8]) -> List<u8>? {
  leaf = try @child_at(@path_to(key))
  row = try @rows(leaf).first_where(row => row.key == key)
  row.value
}

pub fn Tree.put(edit self, take row: Row) {
  max_bytes = page.max_row_bytes(@page_size())
  if row.key.size + row.value.size > max_bytes { fail Refusal.row_too_large(max_bytes) }

  path = @path_to(row.key)
  leaf = @child_at(path) else {
    number = @allocate()
    return @replace_child(path, @store_rows(number, [row]))
  }

  var rows = @take_rows(path, leaf)
  at = rows.partition_point(other => other.key < row.key)
  if at < rows.size and rows[at].key == row.key { rows[at] = row } else { rows.insert(at, row) }
  @replace_child(path, @store_rows(leaf.page, rows))
}

// Does nothing if there's no such row.
pub fn Tree.delete(edit self, key: [u8]) {
  path = @path_to(key)
  leaf = @child_at(path) else return

  var rows = @take_rows(path, leaf)
  rows.retain(row => row.key != key)
  @replace_child(path, @store_rows(leaf.page, rows))
}

pub fn Tree.commit(edit self, edit budget: Budget) {
  page_count = @known_space?.page_count else @pager.header.page_count
  if page_count > page.max_page_count { fail Refusal.too_many_pages }

  var pages = List<PageImage>()
  for number, rows in @changed_leaves {
    pages.push(PageImage { number, image: page.encode_leaf(number, @page_size(), rows) })
  }

  for number in @changed_branches {
    image = page.encode_branch(number, @page_size(), @branches[number])
    pages.push(PageImage { number, image })
  }

  header = page.Header {
    ..@pager.header,
    page_count,
    root: @root,
    bookmark: @bookmark,
    slide_next: @slide_next,
  }

  // allow(slow-guard): It's one comparison for each page that's written.
  @pager.commit(header, pages, @known_space?.taken else Set(), edit budget)
  @changed_leaves.clear()
  @changed_branches.clear()
  if edit @known_space is some(space) { space.note_commit() }
}

pub fn Tree.cut_leftovers(self) { @pager.cut_leftovers() }

// Says whether the next commit would write to any such page, besides the header.
pub fn Tree.would_write(self, is_wanted: fn(PageNumber) -> Bool) -> Bool {
  @changed_leaves.any((number, _) => is_wanted(number)) or @changed_branches.any(is_wanted)
}

// Forgets everything since the last commit.
pub fn Tree.discard(edit self) {
  @root = @pager.header.root
  @bookmark = @pager.header.bookmark
  @slide_next = @pager.header.slide_next
  @branches.clear()
  @changed_branches.clear()
  @changed_leaves.clear()
  @known_space = none
}

// Lets others use the file during `wait`, which has to follow a commit. Returns true if they
// changed it.
pub fn Tree.give_way<E>(edit self, wait: fn() fails E) -> Bool {
  @pager.unlock()
  wait()
  was_changed = @pager.relock()
  leftovers.check_tree_before_cut(@pager)
  if was_changed { @discard() }
  was_changed
}

pub fn Tree.rows(edit self, leaf: Child) -> List<Row> {
  if @changed_leaves.get(leaf.page) is some(rows) {
    check_changed_leaf(rows, leaf)
    return rows
  }

  path = @path_to(leaf.key)
  outline.read_leaf(@pager, leaf, @key_after(path))
}

// A changed leaf agrees with its own entry, but an old copy of a branch may name its page too.
fn check_changed_leaf(rows: [Row], entry: Child) {
  if rows[0].key != entry.key { fail page.Damage.bad_page(entry.page) }
}

// Returns the leaves in key order from the one where `key` belongs, for as long as they're wanted.
pub fn Tree.leaves_from(edit self, key: [u8], is_wanted: fn(Child) -> Bool) -> List<Child> {
  var leaves = List<Child>(), path = @path_to(key)
  while @child_at(path) is some(leaf) and is_wanted(leaf) {
    leaves.push(leaf)
    path = @path_to(@key_after(path) else break)
  }

  leaves
}

// `first` and `last` are the lowest keys of the leaves in between.
pub fn Tree.neighbors(edit self, first: [u8], last: [u8]) -> Neighbors {
  previous = @leaf_before(first)?.page
  Neighbors { previous, next: @leaf_after(last)?.page }
}

// Returns the last leaf whose lowest key is below this one.
fn Tree.leaf_before(edit self, key: [u8]) -> Child? {
  leaf = try @child_at(@path_to_last(child => child.key[..] < key))
  if leaf.key[..] < key { leaf } else { none }
}

// Returns the first leaf whose lowest key is above this one, which has to be in the tree.
fn Tree.leaf_after(edit self, key: [u8]) -> Child? {
  next_key = try @key_after(@path_to(key))
  @child_at(@path_to(next_key))
}

// Returns the lowest key of the next leaf.
fn Tree.key_after(self, path: [Turn]) -> page.Key? {
  for turn in reverse path {
    if @branches[turn.page].children.get(turn.index + 1) is some(next) { return next.key }
  }

  none
}

// Like `rows`, but with no copy. The caller has to store the leaf again.
fn Tree.take_rows(edit self, path: [Turn], leaf: Child) -> List<Row> {
  rows = @changed_leaves.swap_remove(leaf.page)
    else return outline.read_leaf(@pager, leaf, @key_after(path))
  check_changed_leaf(rows, leaf)
  rows
}

// Finds the leaf where `key` belongs.
fn Tree.path_to(edit self, key: [u8]) -> List<Turn> { @path_to_last(child => child.key[..] <= key) }

// Finds the last leaf that's low enough, or the first leaf if none is.
fn Tree.path_to_last(edit self, is_low_enough: fn(Child) -> Bool) -> List<Turn> {
  if not @branches.has(@root) { @branches[@root] = outline.read_root(@pager) }

  var path = List<Turn>(), number = @root
  spec height = @branches[number].level
  loop {
    // Whatever is in the file, each turn goes down one level, so a search ends.
    invariant @branches.get(number) is some(reached) and reached.level == height - path.size

    branch = @branches[number]
    index = max(branch.children.partition_point(is_low_enough) - 1, 0)
    path.push(Turn { page: number, index })
    if branch.level == 1 { return path }

    number = branch.children[index].page
    if @branches.get(number) is some(known) {
      outline.check_branch(known, branch.children[index], branch.level - 1)
    } else {
      below = outline.read_branch(@pager, branch.children[index], branch.level - 1)
      @branches[number] = below
    }
  }
}

// Returns the entry that a path ends at, or none if the tree is empty.
fn Tree.child_at(self, path: [Turn]) -> Child? {
  turn = path[path.size - 1]
  @branches[turn.page].children.get(turn.index)
}

// Puts any number of entries in place of the one that a path ends at, and mends the branches above.
fn Tree.replace_child(edit self, path: [Turn], take entries: List<Child>) {
  if @child_at(path) is some(entry) and entries.size == 1 and entries[0] == entry { return }

  turn = path[path.size - 1]
  var branch = @branches.swap_remove(turn.page) else panic("a path's branches have been read")
  if not branch.children.is_empty() { _ = branch.children.remove(turn.index) }
  for offset, entry in take entries { branch.children.insert(turn.index + offset, entry) }

  if path.size == 1 { return @store_root(turn.page, branch) }
  @replace_child(path[..path.size - 1], @store_branch(turn.page, branch))
}

// Stores the root, and adds or removes levels at the top of the tree as needed.
fn Tree.store_root(edit self, number: PageNumber, take branch: Branch) {
  @root = number
  level = branch.level
  if branch.children.is_empty() {
    @branches[number] = branch
    @changed_branches.add(number)
  } else if level > 1 and branch.children is [only] {
    below = @branches.swap_remove(only.page) else outline.read_branch(@pager, only, level - 1)
    @release(number)
    @store_root(only.page, below)
  } else {
    children = @store_branch(number, branch)
    if children.size > 1 {
      @store_root(@allocate(), Branch { level: level + 1, children })
    }
  }
}

// Stores a leaf, and returns its parent's entries for it: none if it's empty, and more if it
// splits.
fn Tree.store_rows(edit self, number: PageNumber, take rows: List<Row>) -> List<Child> {
  if rows.is_empty() {
    @release(number)
    return []
  }

  entry = page.leaf_entry(number, rows)
  if entry.used > page.capacity(@page_size()) {
    upper = rows.split_off(middle(rows.map(row => row.size())))
    return @store_rows(number, rows) + @store_rows(@allocate(), upper)
  }

  @changed_leaves[number] = rows
  [entry]
}

// Does the same for a branch.
fn Tree.store_branch(edit self, number: PageNumber, take branch: Branch) -> List<Child> {
  if branch.children.is_empty() {
    @release(number)
    return []
  }

  if branch.children.sum(child => child.size()) > page.capacity(@page_size()) {
    children = branch.children.split_off(middle(branch.children.map(child => child.size())))
    upper = Branch { level: branch.level, children }
    return @store_branch(number, branch) + @store_branch(@allocate(), upper)
  }

  entry = page.branch_entry(number, branch.children)
  @branches[number] = branch
  @changed_branches.add(number)
  [entry]
}

// Returns where to split items of these sizes so that each side has about half of the bytes.
fn middle(sizes: [Size]) -> Size {
  require sizes.size >= 2
  claim 0 < result < sizes.size

  half = sizes.sum() / 2
  var lower = sizes[0], at = 1
  while at < sizes.size - 1 and lower + sizes[at] / 2 < half {
    lower += sizes[at]
    at += 1
  }

  at
}

// The free pages, as the changes so far have left them. Other modules use the methods below.
fn Tree.space(edit self) -> edit Space fails io.Error | page.Damage {
  if @known_space is none { @known_space = Space(@outline()) }
  @known_space else panic("the free pages were just worked out")
}

pub fn Tree.pages_in_use(edit self) -> Size { @space().pages_in_use() }

pub fn Tree.is_free(edit self, number: PageNumber) -> Bool { @space().free.has(number) }

pub fn Tree.longest_free_block(edit self) -> page_set.Block? { @space().free.longest() }

// Takes this page, and returns true, if it's free or just past the end of the file.
pub fn Tree.claim_page(edit self, number: PageNumber) -> Bool { @space().claim_page(number) }

// Likewise, but the file only grows if no page is free.
pub fn Tree.claim_spare(edit self, number: PageNumber) -> Bool {
  edit space = @space()
  (number < space.page_count or space.free.size == 0) and space.claim_page(number)
}

// Takes the last free page, or adds one to the file if there's none.
pub fn Tree.take_spare(edit self) -> PageNumber { @space().take_highest() }

fn Tree.allocate(edit self) -> PageNumber { @space().take_lowest() }

// Gives up a page that nothing points to any more.
pub fn Tree.release(edit self, number: PageNumber) {
  @forget(number)
  @space().release(number)
}

// Has the next commit cut off the unused pages at the end, but leave at least `least`. Returns how
// many it will cut.
pub fn Tree.cut_toward(edit self, least: Size) -> Size { @space().cut_toward(least) }

fn Tree.forget(edit self, number: PageNumber) {
  _ = @changed_leaves.swap_remove(number)
  _ = @branches.swap_remove(number)
  _ = @changed_branches.swap_remove(number)
}
