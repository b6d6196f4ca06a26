fn packed_counts(sizes: [Size], target: Int, max_leaves: Size) -> List<Int> {
  rows = sizes.map(size => Row { key: [], value: List.filled(size - 4, u8(0)) })
  pack(rows, target, max_leaves).leaves.map(leaf => leaf.size)
}

expect packed_counts([], 30, 9) == []
expect packed_counts([10, 10, 10, 10, 21, 40, 5], 30, 9) == [3, 1, 1, 1, 1]
expect packed_counts([10, 10, 10, 10, 20, 10], 30, 2) == [3, 2]

test "the leaf that gives up the last packed row keeps the rest, and later ones are untouched" {
  rows = List.filled_by(6, at => Row { key: [u8(at)], value: [] })
  sources: List<List<Row>> = [rows[..2], rows[2..5], rows[5..]]
  expect repack(sources, 15, 1) == Repacked {
    leaves: [rows[..3]],
    leftover: rows[3..5],
    source_count: 2,
    next_key: rows[3].key,
  }

  expect repack(sources, 10, 1)
    == Repacked { leaves: [rows[..2]], leftover: [], source_count: 1, next_key: rows[2].key }
  expect repack(sources, 30, 1)
    == Repacked { leaves: [rows], leftover: [], source_count: 3, next_key: none }
}
