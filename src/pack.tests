fn packed_counts(sizes: [Size], target: Int, max_leaves: Size) -> List<Int> {
  rows = sizes.map(size => Row { key: [], value: List.filled(size - 4, u8(0)) })
  pack(rows, target, max_leaves).leaves.map(leaf => leaf.size)
}

expect packed_counts([], 30, 9) == []
expect packed_counts([10, 10, 10, 10, 21, 40, 5], 30, 9) == [3, 1, 1, 1, 1]
expect packed_counts([10, 10, 10, 10, 20, 10], 30, 2) == [3, 2]
