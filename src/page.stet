// The format of the pages in a tree file. Page 0 is the header, and every other page is a leaf, a
// branch or free. Numbers are little-endian.
//
//     any page   checksum:4 body padding
//     header     magic:8 page_size:4 page_count:4 root:4 bookmark:4 generation:8 slide_next:4
//     leaf       0:1 count:2 (key_size:2 key value_size:2 value)...
//     branch     level:1 count:2 (key_size:2 key page:4 used:2 first_row:2)...
part page_proofs

import crc
import cursor

pub type Key = List<u8>

// A page's position in the file.
pub type PageNumber = Size

pub const min_page_size = 256
pub const max_page_size = 65_536
pub const max_page_count = (1 << 32) - 1

pub type PageSize = Int
  where min_page_size <= it <= max_page_size and it.is_power_of_two(),
    "must be a power of two from 256 to 65536"

pub data Row { key: Key, value: List<u8> }

// A branch's entry for one page below it. For a leaf, it also says how full that is, so that the
// whole tree can be measured without reading any leaf. For a branch, those two numbers are 0.
pub data Child {
  key: Key,  // the lowest key below this entry
  page: PageNumber,
  used: Size = 0,       // the bytes that the leaf's rows take
  first_row: Size = 0,  // the bytes that its first row takes
}

// The children of a branch at level 1 are leaves. Only the root of an empty tree has none.
pub data Branch { level: Size, children: List<Child> }

pub type Node = leaf(List<Row>) | branch(Branch)

pub data Header {
  page_size: PageSize,
  page_count: Size,
  root: PageNumber,
  bookmark: PageNumber? = none,    // the last leaf that was placed in a range that's unfinished
  generation: u64 = 0,             // changes with every commit
  slide_next: PageNumber? = none,  // the page that a stopped shrink's slide fills next
}

pub type Damage = not_a_tree | bad_page(PageNumber) | bad_journal

Damage is Shown {
  fn text(self) -> LogLine {
    match self {
      :not_a_tree => "this isn't a tree file"
      :bad_page(number) => "page {number} is damaged"
      :bad_journal => "the journal at the file's end doesn't belong to it"
    }
  }
}

const magic = "LEAFORD1"
const checksum_size = 4
const node_overhead = checksum_size + 3

// The bytes that a page has for rows or children.
pub fn capacity(page_size: PageSize) -> Size { page_size - node_overhead }

// The most bytes in a row's key and value together. It lets any three children share a branch.
pub fn max_row_bytes(page_size: PageSize) -> Size { page_size / 4 }

pub fn Row.size(self) -> Size { 4 + @key.size + @value.size }

pub fn Child.size(self) -> Size { 10 + @key.size }

pub fn leaf_entry(page: PageNumber, rows: [Row]) -> Child {
  require rows.size > 0

  Child { key: rows[0].key, page, used: rows.sum(row => row.size()), first_row: rows[0].size() }
}

pub fn branch_entry(page: PageNumber, children: [Child]) -> Child {
  require children.size > 0

  Child { key: children[0].key, page }
}

// It starts from the page's number, so a page that's found in the wrong place is damaged too.
fn checksum(number: PageNumber, body: [u8]) -> u32 { crc.crc32c(u32.wrap(number), body) }

// Starts a page, with room for its checksum.
fn blank(page_size: PageSize) -> List<u8> {
  var image = List.filled(checksum_size, u8(0))
  image.reserve(page_size)
  image
}

// Pads a page, and fills in its checksum.
fn seal(number: PageNumber, page_size: PageSize, take image: List<u8>) -> List<u8> {
  require image.size >= checksum_size
  claim is_sealed(number, page_size, result, (old image)[checksum_size..])

  if image.size > page_size { panic("a page's contents always fit it") }

  image.grow_to(page_size, 0)
  sum = checksum(number, image[checksum_size..])
  image.store_le32(0, sum)
  image
}

fn checked_body(number: PageNumber, image: [u8]) -> [u8] {
  stored = image.le32(0) else fail Damage.bad_page(number)
  body = image[checksum_size..]
  if stored != checksum(number, body) { fail Damage.bad_page(number) }
  body
}

fn put_field(edit image: List<u8>, field: [u8]) {
  claim image == old image + field_bytes(field) and field.size < 1 << 16

  image.put_le16(u16(field.size))
  image.extend(field)
}

fn read_field(edit input: cursor.Cursor) -> List<u8> {
  claim every field: List<u8> {
    if field.size < 1 << 16 and (old input.rest).starts_with(field_bytes(field)) {
      succeeds and result == field and old input.rest == field_bytes(field) + input.rest
    }
  }

  size = input.le16()
  copy input.bytes(size)
}

fn put_row(edit image: List<u8>, row: Row) {
  claim image == old image + row_bytes(row) and row_fits(row)

  put_field(edit image, row.key)
  put_field(edit image, row.value)
}

fn read_row(edit input: cursor.Cursor) -> Row {
  claim every row: Row {
    if row_fits(row) and (old input.rest).starts_with(row_bytes(row)) {
      succeeds and result == row and old input.rest == row_bytes(row) + input.rest
    }
  }

  key = read_field(edit input)
  Row { key, value: read_field(edit input) }
}

fn put_child(edit image: List<u8>, child: Child) {
  claim image == old image + child_bytes(child) and child_fits(child)

  put_field(edit image, child.key)
  image.put_le32(u32(child.page))
  image.put_le16(u16(child.used))
  image.put_le16(u16(child.first_row))
}

fn read_child(edit input: cursor.Cursor) -> Child {
  claim every child: Child {
    if child_fits(child) and (old input.rest).starts_with(child_bytes(child)) {
      succeeds and result == child and old input.rest == child_bytes(child) + input.rest
    }
  }

  key = read_field(edit input)
  page = input.le32()
  used = input.le16()
  Child { key, page, used, first_row: input.le16() }
}

pub fn encode_leaf(number: PageNumber, page_size: PageSize, rows: [Row]) -> List<u8> {
  claim is_sealed(number, page_size, result, leaf_bytes(rows)) and leaf_fits(rows)

  var image = blank(page_size)
  image.push(0)
  image.put_le16(u16(rows.size))
  spec start = image
  for at, row in rows {
    invariant image == start + rows[..at].flat_map(row_bytes) and rows[..at].all(row_fits)

    put_row(edit image, row)
  }

  seal(number, page_size, image)
}

pub fn encode_branch(number: PageNumber, page_size: PageSize, branch: Branch) -> List<u8> {
  claim is_sealed(number, page_size, result, branch_bytes(branch)) and branch_fits(branch)

  var image = blank(page_size)
  image.push(u8(branch.level))
  image.put_le16(u16(branch.children.size))
  spec start = image
  for at, child in branch.children {
    invariant image == start + branch.children[..at].flat_map(child_bytes)
    invariant branch.children[..at].all(child_fits)

    put_child(edit image, child)
  }

  seal(number, page_size, image)
}

fn read_rows(edit input: cursor.Cursor, count: Size) -> List<Row> {
  claim every rows: List<Row> {
    if are_rows_next(old input.rest, count, rows) { succeeds and result == rows }
  }

  var found = List<Row>()
  found.reserve(count)
  for at in 0..count {
    invariant every rows: List<Row> {
      if are_rows_next(old input.rest, count, rows) {
        found == rows[..at] and input.rest.starts_with(rows[at..].flat_map(row_bytes))
      }
    }

    found.push(read_row(edit input))
  }

  found
}

fn read_children(edit input: cursor.Cursor, count: Size) -> List<Child> {
  claim every children: List<Child> {
    if are_children_next(old input.rest, count, children) { succeeds and result == children }
  }

  var found = List<Child>()
  found.reserve(count)
  for at in 0..count {
    invariant every children: List<Child> {
      if are_children_next(old input.rest, count, children) {
        found == children[..at] and input.rest.starts_with(children[at..].flat_map(child_bytes))
      }
    }

    found.push(read_child(edit input))
  }

  found
}

fn read_node(body: [u8]) -> Node {
  claim every rows: List<Row> {
    if leaf_fits(rows) and body.starts_with(leaf_bytes(rows)) { succeeds and result == :leaf(rows) }
  }

  claim every branch: Branch {
    if branch.level > 0 and branch_fits(branch) and body.starts_with(branch_bytes(branch)) {
      succeeds and result == :branch(branch)
    }
  }

  var input = cursor.new(body)
  level = input.u8()
  count = input.le16()
  if level == 0 { return :leaf(read_rows(edit input, count)) }
  :branch(Branch { level, children: read_children(edit input, count) })
}

fn Node.is_valid(self, max_bytes: Size) -> Bool {
  match self {
    :leaf(rows) => rows.size > 0
      and rows.all(row => row.key.size + row.value.size <= max_bytes)
      and every i in 1..rows.size { rows[i - 1].key < rows[i].key }
    :branch(Branch { level, children }) => (children.size > 0 or level == 1)
      and children.all(child => child.key.size <= max_bytes)
      and every i in 1..children.size { children[i - 1].key < children[i].key }
  }
}

pub fn decode_node(number: PageNumber, page_size: PageSize, image: [u8]) -> Node {
  // A page is only accepted if its checksum is right, and a leaf if its keys are in order.
  claim if succeeds { has_good_checksum(number, image) }
  claim if succeeds and result is :leaf(rows) { is_leaf(rows, page_size) }

  body = checked_body(number, image)
  node = read_node(body) catch _ { fail Damage.bad_page(number) }
  if not node.is_valid(max_row_bytes(page_size)) { fail Damage.bad_page(number) }
  node
}

pub fn Header.encode(self) -> List<u8> {
  claim is_sealed(0, @page_size, result, header_bytes(self)) and header_fits(self)

  var image = blank(@page_size)
  image.extend(magic)
  image.put_le32(u32(@page_size))
  image.put_le32(u32(@page_count))
  image.put_le32(u32(@root))
  image.put_le32(u32(@bookmark else 0))
  image.put_le64(@generation)
  image.put_le32(u32(@slide_next else 0))
  seal(0, @page_size, image)
}

// Reads the page size from the first bytes of a file, before the header's checksum can be tested.
pub fn page_size_in(start: [u8]) -> PageSize {
  if start.slice(checksum_size, checksum_size + magic.size) != magic.bytes {
    fail Damage.not_a_tree
  }

  size = start.le32(checksum_size + magic.size) else fail Damage.bad_page(0)
  PageSize.of(size) else fail Damage.bad_page(0)
}

fn read_header(page_size: PageSize, fields: [u8]) -> Header {
  claim every header: Header {
    if header.page_size == page_size
        and header.bookmark != 0
        and header.slide_next != 0
        and header_fits(header)
        and fields.starts_with(header_fields(header)) {
      succeeds and result == header
    }
  }

  var input = cursor.new(fields)
  page_count = input.le32()
  root = input.le32()
  bookmark = page_or_none(input.le32())
  generation = input.le64()
  Header {
    page_size,
    page_count,
    root,
    bookmark,
    generation,
    slide_next: page_or_none(input.le32()),
  }
}

// Files from before there was a `slide_next` have padding there, which is zeros too.
fn page_or_none(stored: u32) -> PageNumber? {
  if stored == 0 { none } else { stored }
}

pub fn decode_header(image: [u8]) -> Header {
  claim if succeeds {
    has_good_checksum(0, image) and image.size == result.page_size
  }

  page_size = page_size_in(image)
  if image.size != page_size { fail Damage.bad_page(0) }

  fields = checked_body(0, image)[magic.size + 4..]
  read_header(page_size, fields) catch _ { fail Damage.bad_page(0) }
}
