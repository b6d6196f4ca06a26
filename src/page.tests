import codec

fn row(key: Str, value: Str) -> Row { Row { key: copy key.bytes, value: copy value.bytes } }

fn sample_rows() -> List<Row> { [row("", "empty key"), row("a", ""), row("b", "two")] }

test "a leaf, a branch and a header read back" {
  rows = sample_rows()
  expect decode_node(7, 256, encode_leaf(7, 256, rows)) == :leaf(rows)

  branch = Branch { level: 1, children: [leaf_entry(7, rows), leaf_entry(9, [row("c", "")])] }
  expect decode_node(3, 256, encode_branch(3, 256, branch)) == :branch(branch)

  header = Header {
    page_size: 512,
    page_count: max_page_count,
    root: 3,
    bookmark: 9,
    generation: 1 << 40,
    slide_next: 5,
  }

  expect decode_header(header.encode()) == header
}

fn padded(hex: Str) -> List<u8> {
  var image = codec.from_hex(hex) else panic("the test's bytes are in hex")
  image.grow_to(256, 0)
  image
}

// The proofs would still pass if the writer and the reader changed together, and left old files
// unreadable. These are the pages of a file with one row.
test "the format stays as it is" {
  rows = [row("k", "value")]
  header = Header { page_size: 256, page_count: 3, root: 1, generation: 1 }
  root = Branch { level: 1, children: [leaf_entry(2, rows)] }
  expect header.encode() == padded("2c6cbc234c4541464f5244310001000003000000010000000000000001")
  expect encode_branch(1, 256, root) == padded("2fb650bb01010001006b020000000a000a")
  expect encode_leaf(2, 256, rows) == padded("cc2d558a00010001006b050076616c7565")
}

test "a header from before there were shrinks has no slide under way" {
  image = padded("2c6cbc234c4541464f5244310001000003000000010000000000000001")
  expect decode_header(image) == Header { page_size: 256, page_count: 3, root: 1, generation: 1 }
}

test "rows can fill a page to its capacity" {
  page_size = PageSize(each(256, 65_536))
  longest = max_row_bytes(page_size) - 1
  var rows = ["a", "b", "c"].map(key => row(key, "x".repeat(longest)))
  rows.push(row("d", "x".repeat(capacity(page_size) - leaf_entry(1, rows).used - 5)))

  expect leaf_entry(1, rows).used == capacity(page_size)
  expect decode_node(1, page_size, encode_leaf(1, page_size, rows)) == :leaf(rows)
}

test "a changed byte or a wrong position is damage" {
  image = encode_leaf(7, 256, sample_rows())
  expect decode_node(8, 256, image) fails :bad_page(8)

  for at in 0..256 {
    var changed = copy image
    changed[at] ^= 1
    expect decode_node(7, 256, changed) fails :bad_page(7)
  }
}

test "a leaf that's empty or out of order is damage" {
  expect decode_node(7, 256, encode_leaf(7, 256, [])) fails :bad_page(7)
  expect decode_node(7, 256, encode_leaf(7, 256, sample_rows().reversed())) fails :bad_page(7)
}

test "any bytes under a good checksum are read or refused" (body: List<u8>) {
  image = seal(1, 256, blank(256) + body.first_items(252))
  _ = decode_node(1, 256, image) catch damage { expect damage == :bad_page(1) }
}

test "another kind of file isn't a tree" {
  expect decode_header("") fails :not_a_tree
  expect decode_header("some text that's long enough") fails :not_a_tree
}
