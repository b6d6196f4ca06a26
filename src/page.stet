// The format of the pages in a tree file. Page 0 is the header, and every other page is a leaf, a
// branch or free. Numbers are little-endian.
//
//     any page   checksum:4 body padding
//     header     magic:8 page_size:4 page_count:4 root:4 bookmark:4 generation:8
//     leaf       0:1 count:2 (key_size:2 key value_size:2 value)...
//     branch     level:1 count:2 (key_size:2 key page:4 used:2 first_row:2)...
import crc
import cursor

pub type Key = List<u8>

// A page's position in the file.
pub type PageNumber = Size

pub const min_page_size = 256
pub const max_page_size = 65_536
pub const max_page_count = (1 << 32) - 1

pub type PageSize = Int
  where min_page_size <= it <= max_page_size and it.is_power_of_two(),
    "must be a power of two from 256 to 65536"

pub data Row { key: Key, value: List<u8> }

// A branch's entry for one page below it. For a leaf, it also says how full that is, so that the
// whole tree can be measured without reading any leaf. For a branch, those two numbers are 0.
pub data Child {
  key: Key,  // the lowest key below this entry
  page: PageNumber,
  used: Size = 0,       // the bytes that the leaf's rows take
  first_row: Size = 0,  // the bytes that its first row takes
}

// The children of a branch at level 1 are leaves. Only the root of an empty tree has none.
pub data Branch { level: Size, children: List<Child> }

pub type Node = leaf(List<Row>) | branch(Branch)

pub data Header {
  page_size: PageSize,
  page_count: Size,
  root: PageNumber,
  bookmark: PageNumber? = none,  // the last leaf that was placed in a range that's unfinished
  generation: u64 = 0,           // changes with every commit
}

pub type Damage = not_a_tree | bad_page(PageNumber) | bad_journal

Damage is Shown {
  fn text(self) -> LogLine {
    match self {
      :not_a_tree => "this isn't a tree file"
      :bad_page(number) => "page {number} is damaged"
      :bad_journal => "the journal at the file's end doesn't belong to it"
    }
  }
}

const magic = "LEAFORD1"
const checksum_size = 4
const node_overhead = checksum_size + 3

// The bytes that a page has for rows or children.
pub fn capacity(page_size: PageSize) -> Size { page_size - node_overhead }

// The most bytes in a row's key and value together. It lets any three children share a branch.
pub fn max_row_bytes(page_size: PageSize) -> Size { page_size / 4 }

pub fn Row.size(self) -> Size { 4 + @key.size + @value.size }

pub fn Child.size(self) -> Size { 10 + @key.size }

pub fn leaf_entry(page: PageNumber, rows: [Row]) -> Child {
  require rows.size > 0

  Child { key: rows[0].key, page, used: rows.sum(row => row.size()), first_row: rows[0].size() }
}

pub fn branch_entry(page: PageNumber, children: [Child]) -> Child {
  require children.size > 0

  Child { key: children[0].key, page }
}

// It starts from the page's number, so a page that's found in the wrong place is damaged too.
fn checksum(number: PageNumber, body: [u8]) -> u32 { crc.crc32c(u32.wrap(number), body) }

fn build(number: PageNumber, page_size: PageSize, fill: fn(edit List<u8>)) -> List<u8> {
  var image = List.filled(checksum_size, u8(0))
  image.reserve(page_size)
  fill(edit image)
  if image.size > page_size { panic("a page's contents always fit it") }

  image.grow_to(page_size, 0)
  sum = checksum(number, image[checksum_size..])
  image.store_le32(0, sum)
  image
}

fn checked_body(number: PageNumber, image: [u8]) -> [u8] {
  stored = image.le32(0) else fail Damage.bad_page(number)
  body = image[checksum_size..]
  if stored != checksum(number, body) { fail Damage.bad_page(number) }
  body
}

fn put_field(edit image: List<u8>, field: [u8]) {
  image.put_le16(u16(field.size))
  image.extend(field)
}

fn read_field(edit input: cursor.Cursor) -> List<u8> {
  size = input.le16()
  copy input.bytes(size)
}

pub fn encode_leaf(number: PageNumber, page_size: PageSize, rows: [Row]) -> List<u8> {
  build(number, page_size, (edit image) => {
    image.push(0)
    image.put_le16(u16(rows.size))
    for row in rows {
      put_field(edit image, row.key)
      put_field(edit image, row.value)
    }
  })
}

pub fn encode_branch(number: PageNumber, page_size: PageSize, branch: Branch) -> List<u8> {
  build(number, page_size, (edit image) => {
    image.push(u8(branch.level))
    image.put_le16(u16(branch.children.size))
    for child in branch.children {
      put_field(edit image, child.key)
      image.put_le32(u32(child.page))
      image.put_le16(u16(child.used))
      image.put_le16(u16(child.first_row))
    }
  })
}

fn read_row(edit input: cursor.Cursor) -> Row {
  key = read_field(edit input)
  Row { key, value: read_field(edit input) }
}

fn read_child(edit input: cursor.Cursor) -> Child {
  key = read_field(edit input)
  page = input.le32()
  used = input.le16()
  Child { key, page, used, first_row: input.le16() }
}

fn read_node(body: [u8]) -> Node {
  var input = cursor.new(body)
  level = input.u8()
  count = input.le16()
  if level == 0 {
    return :leaf(List.filled_by(count, _ => read_row(edit input)))
  }

  :branch(Branch { level, children: List.filled_by(count, _ => read_child(edit input)) })
}

fn Node.is_valid(self, max_bytes: Size) -> Bool {
  match self {
    :leaf(rows) => rows.size > 0
      and rows.all(row => row.key.size + row.value.size <= max_bytes)
      and every i in 1..rows.size { rows[i - 1].key < rows[i].key }
    :branch(Branch { level, children }) => (children.size > 0 or level == 1)
      and children.all(child => child.key.size <= max_bytes)
      and every i in 1..children.size { children[i - 1].key < children[i].key }
  }
}

pub fn decode_node(number: PageNumber, page_size: PageSize, image: [u8]) -> Node {
  body = checked_body(number, image)
  node = read_node(body) catch _ { fail Damage.bad_page(number) }
  if not node.is_valid(max_row_bytes(page_size)) { fail Damage.bad_page(number) }
  node
}

pub fn Header.encode(self) -> List<u8> {
  build(0, @page_size, (edit image) => {
    image.extend(magic)
    image.put_le32(u32(@page_size))
    image.put_le32(u32(@page_count))
    image.put_le32(u32(@root))
    image.put_le32(u32(@bookmark else 0))
    image.put_le64(@generation)
  })
}

// Reads the page size from the first bytes of a file, before the header's checksum can be tested.
pub fn page_size_in(start: [u8]) -> PageSize {
  if start.slice(checksum_size, checksum_size + magic.size) != magic.bytes {
    fail Damage.not_a_tree
  }

  size = start.le32(checksum_size + magic.size) else fail Damage.bad_page(0)
  PageSize.of(size) else fail Damage.bad_page(0)
}

fn read_header(page_size: PageSize, fields: [u8]) -> Header {
  var input = cursor.new(fields)
  page_count = input.le32()
  root = input.le32()
  marked = input.le32()
  bookmark: PageNumber? = if marked == 0 { none } else { marked }
  Header { page_size, page_count, root, bookmark, generation: input.le64() }
}

pub fn decode_header(image: [u8]) -> Header {
  page_size = page_size_in(image)
  if image.size != page_size { fail Damage.bad_page(0) }

  fields = checked_body(0, image)[magic.size + 4..]
  read_header(page_size, fields) catch _ { fail Damage.bad_page(0) }
}
