// Deals rows out into leaves of a chosen fullness.
import ./page { Row }

// The rows of these leaves, as a scan would return them.
spec fn joined(leaves: [List<Row>]) -> [Row] {
  last = leaves.last() else return []
  joined(leaves[..leaves.size - 1]) + last
}

spec fn bytes_of(rows: [Row]) -> Int { rows.sum(row => 4 + row.key.size + row.value.size) }

// The leaves hold the first `row_count` of the rows.
pub data Packed { leaves: List<List<Row>> = [], row_count: Size = 0 }

// Fills up to `max_leaves` leaves from the start of `rows`.
pub fn pack(rows: [Row], target: Int, max_leaves: Size) -> Packed {
  // No row is lost, repeated, changed or put out of order.
  claim result.row_count <= rows.size and joined(result.leaves) == rows[..result.row_count]
  claim result.leaves.size == max_leaves or result.row_count == rows.size
  claim result.leaves.size <= max_leaves
  claim every leaf in result.leaves {
    leaf.size == 1 or (leaf.size > 1 and bytes_of(leaf) <= target)
  }

  // A leaf is only closed when the next row would take it past the target.
  claim every at in 1..result.leaves.size {
    bytes_of(result.leaves[at - 1]) + bytes_of(result.leaves[at][..1]) > target
  }

  var packed = Packed {}
  while packed.leaves.size < max_leaves and packed.row_count < rows.size {
    rest = rows[packed.row_count..]
    count = rows_that_fit(rest, target)
    packed.leaves.push(rest[..count])
    packed.row_count += count
  }

  packed
}

// A leaf takes its first row whatever its size, and then as many more as stay within the target.
fn rows_that_fit(rows: [Row], target: Int) -> Size {
  require rows.size > 0
  claim 1 <= result <= rows.size
  claim result == 1 or bytes_of(rows[..result]) <= target
  claim result == rows.size or bytes_of(rows[..result + 1]) > target

  var count = 1, used = rows[0].size()
  while count < rows.size and used + rows[count].size() <= target {
    used += rows[count].size()
    count += 1
  }

  count
}
