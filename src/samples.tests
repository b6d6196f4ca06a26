// Trees for tests. They have the smallest pages, so that a few hundred rows make several levels.
import io
import random
import sorted { SortedMap }
import ./budget { Budget, OverBudget }
import ./defrag { Run }
import ./outline { Outline }
import ./page { Branch, Child, Header, Key, Row }
import ./survey { Goal, Survey }
import ./tree { Tree }

pub type SmallSpare = Int where 1 <= it <= 6
pub type SmallRange = Int where 2 <= it <= 8

// What a scan should return.
pub type Model { pub rows: SortedMap<Key, List<u8>> = SortedMap() }

pub fn Model.scan(self) -> List<Row> { @rows.iter().map((key, value) => Row { key, value }) }

// Keys vary in length, so that a branch can overflow when a leaf's first key changes.
pub fn key_of(id: Int) -> Key { copy "{id.zero_pad(5)}{"k".repeat(id * 7 % 20)}".bytes }

pub fn scan() -> List<Row> {
  var rows = List<Row>()
  tree.open("tree", :read).scan(row => rows.push(row))
  rows
}

// Ten of these fill a leaf, if their keys have five bytes.
pub fn row_of(key: Str) -> Row { Row { key: copy key.bytes, value: List.filled(15, u8('v')) } }

// Opens the tree, makes a change and commits it.
pub fn change_tree(change: fn(edit Tree) fails page.Damage | io.Error | tree.Refusal) {
  var opened = tree.open("tree", :write), unlimited = Budget(none)
  change(edit opened)
  opened.commit(edit unlimited) catch OverBudget(_) { panic("this budget has no limit") }
}

// Makes the puts and then the deletes in the model, and commits them to the tree.
pub fn Model.commit(edit self, puts: [Row] = [], deletes: [Key] = []) {
  for row in puts { _ = @rows.put(row.key, row.value) }
  for key in deletes { _ = @rows.remove(key) }

  change_tree((edit opened) => {
    for row in puts { opened.put(row) }
    for key in deletes { opened.delete(key) }
  })
}

// Commits some random puts and deletes, among `ids` different keys.
pub fn Model.edit_randomly(
  edit self,
  edit rng: random.Rng,
  ids: Int,
  puts: Size,
  deletes: Size = 0,
) {
  rows = List.filled_by(puts, _ => {
    key = key_of(rng.below(ids))
    value = List.filled(rng.below(65 - key.size), u8('a' + rng.below(26)))
    Row { key, value }
  })

  @commit(rows, List.filled_by(deletes, _ => key_of(rng.below(ids))))
}

// Makes a tree by putting these rows in turn.
pub fn tree_of(rows: [Row]) -> Model {
  tree.create("tree", 256)
  var model = Model {}
  model.commit(rows)
  model
}

pub fn defragment(limit: Size?) {
  _ = Run(tree.open("tree", :write), Goal(256, 90, 10, 4), 3, limit).finish(() => {})
}

// Deletes about this many rows in a row, from a random key on.
pub fn Model.purge(edit self, edit rng: random.Rng, ids: Size) {
  first = rng.below(300)
  @commit(deletes: List.filled_by(ids, at => key_of(first + at)))
}

// Makes a tree that's scattered, partly in order or all in order, and then has lost rows.
pub fn purged_tree(edit rng: random.Rng) -> Model {
  tree.create("tree", 256)
  var model = Model {}
  model.edit_randomly(edit rng, 300, 200)
  defragment(if rng.below(2) == 0 { none } else { rng.below(200) })
  model.edit_randomly(edit rng, 300, rng.below(20))
  for _ in 0..rng.below(5) { model.purge(edit rng, rng.below(80)) }
  model
}

// Leaves in consecutive pages, with the number of rows in each. Ten rows fill a leaf.
pub data Block { first_page: Size, rows: List<Int> }

// Writes a tree whose leaves are these, in key order. Its branches come after them in the file.
pub fn laid_out(blocks: [Block]) -> Model {
  var model = Model {}, children = List<Child>()
  var images = List.filled(
    blocks.map(block => block.first_page + block.rows.size).max() else 1,
    List.filled(256, u8(0)),
  )

  for block in blocks {
    for offset, count in block.rows {
      rows = List.filled_by(count, at => row_of((10 * children.size + at).zero_pad(5)))
      for row in rows { _ = model.rows.put(row.key, row.value) }
      number = block.first_page + offset
      images[number] = page.encode_leaf(number, 256, rows)
      children.push(page.leaf_entry(number, rows))
    }
  }

  var level = 0
  while level == 0 or children.size > 1 {
    level += 1
    var parents = List<Child>()
    for group in children.chunks(12) {
      parents.push(page.branch_entry(images.size, group))
      images.push(page.encode_branch(images.size, 256, Branch { level, children: group }))
    }

    children = parents
  }

  images[0] = Header { page_size: 256, page_count: images.size, root: children[0].page }.encode()
  io.save("tree", images.join([]))
  model
}

// Makes one entry of a branch name the wrong page, as it might in an old copy of that branch.
pub fn misdirect(parent: Size, index: Size, wrong_page: Size) {
  :branch(found) = tree.open("tree", :read).node(parent) else panic("a parent is a branch")
  var branch = found
  branch.children[index].page = wrong_page
  io.open_to_write("tree").write_at(parent * 256, page.encode_branch(parent, 256, branch))
}

// Surveys made-up leaves, given as their pages in key order. A leaf holds 90 bytes, which is the
// target, or 30 if its page is negative. A range is three leaves.
pub fn survey_of(pages: [Int]) -> Survey {
  leaves = List.filled_by(pages.size, at => Child {
    key: key_of(at),
    page: pages[at].abs(),
    used: if pages[at] < 0 { 30 } else { 90 },
    first_row: 10,
  })

  page_count = (leaves.map(leaf => leaf.page).max() else 0) + 1
  Survey(Outline { page_count, leaves }, Goal { target: 90, enough: 80, range: 3 })
}
