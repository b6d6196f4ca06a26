// The format of a page in the words of claims, and the proof that what's written reads back.
part of page

// The rows that a leaf can hold, if they fit its page.
spec fn is_leaf(rows: [Row], page_size: Int) -> Bool {
  rows.size > 0
    and (every row in rows { row.key.size + row.value.size <= page_size / 4 })
    and every at in 1..rows.size { rows[at - 1].key < rows[at].key }
}

spec fn is_branch(branch: Branch, page_size: Int) -> Bool {
  children = branch.children
  (branch.level == 1 or (branch.level > 1 and children.size > 0))
    and (every child in children { child.key.size <= page_size / 4 })
    and every at in 1..children.size { children[at - 1].key < children[at].key }
}

pub proof fn leaf_reads_back(number: PageNumber, page_size: PageSize, rows: List<Row>) {
  require is_leaf(rows, page_size)
  claim if encode_leaf(number, page_size, rows) returns image {
    decode_node(number, page_size, image) == :leaf(rows)
  }
}

pub proof fn branch_reads_back(number: PageNumber, page_size: PageSize, branch: Branch) {
  require is_branch(branch, page_size)
  claim if encode_branch(number, page_size, branch) returns image {
    decode_node(number, page_size, image) == :branch(branch)
  }
}

// Page 0 is the header's own, so it's never the bookmark or a slide's next page.
pub proof fn header_reads_back(header: Header) {
  require header.bookmark != 0, header.slide_next != 0
  claim if header.encode() returns image { decode_header(image) == header }
}

spec fn has_good_checksum(number: Int, image: [u8]) -> Bool {
  image.size >= 4 and image.load_le32(0) == crc.crc32c_of(u32.wrap(number), image[4..])
}

spec fn is_sealed(number: Int, page_size: Int, image: [u8], contents: [u8]) -> Bool {
  image.size == page_size and has_good_checksum(number, image) and image[4..].starts_with(contents)
}

spec fn le16_bytes(n: Int) -> List<u8> { [u8.wrap(n), u8.wrap(n >> 8)] }

pub spec fn le32_bytes(n: Int) -> List<u8> {
  [u8.wrap(n), u8.wrap(n >> 8), u8.wrap(n >> 16), u8.wrap(n >> 24)]
}

spec fn field_bytes(field: [u8]) -> List<u8> { le16_bytes(field.size) + field }

spec fn row_bytes(row: Row) -> List<u8> { field_bytes(row.key) + field_bytes(row.value) }

spec fn child_bytes(child: Child) -> List<u8> {
  field_bytes(child.key)
    + le32_bytes(child.page)
    + le16_bytes(child.used)
    + le16_bytes(child.first_row)
}

spec fn leaf_bytes(rows: [Row]) -> List<u8> {
  [u8(0)] + le16_bytes(rows.size) + rows.flat_map(row_bytes)
}

spec fn branch_bytes(branch: Branch) -> List<u8> {
  [u8.wrap(branch.level)] + le16_bytes(branch.children.size) + branch.children.flat_map(child_bytes)
}

spec fn header_fields(header: Header) -> List<u8> {
  le32_bytes(header.page_count)
    + le32_bytes(header.root)
    + le32_bytes(header.bookmark else 0)
    + header.generation.le_bytes()
    + le32_bytes(header.slide_next else 0)
}

spec fn header_bytes(header: Header) -> List<u8> {
  magic.bytes + le32_bytes(header.page_size) + header_fields(header)
}

spec fn are_rows_next(input: [u8], count: Int, rows: [Row]) -> Bool {
  rows.size == count and rows.all(row_fits) and input.starts_with(rows.flat_map(row_bytes))
}

spec fn are_children_next(input: [u8], count: Int, children: [Child]) -> Bool {
  children.size == count
    and children.all(child_fits)
    and input.starts_with(children.flat_map(child_bytes))
}

// These say that each number fits its field. Writing one that doesn't is a panic.
spec fn row_fits(row: Row) -> Bool { row.key.size < 1 << 16 and row.value.size < 1 << 16 }

spec fn child_fits(child: Child) -> Bool {
  child.key.size < 1 << 16
    and child.page < 1 << 32
    and child.used < 1 << 16
    and child.first_row < 1 << 16
}

spec fn leaf_fits(rows: [Row]) -> Bool { rows.size < 1 << 16 and rows.all(row_fits) }

spec fn branch_fits(branch: Branch) -> Bool {
  branch.level < 1 << 8 and branch.children.size < 1 << 16 and branch.children.all(child_fits)
}

spec fn header_fits(header: Header) -> Bool {
  header.page_count < 1 << 32
    and header.root < 1 << 32
    and (header.bookmark else 0) < 1 << 32
    and (header.slide_next else 0) < 1 << 32
}
