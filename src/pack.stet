// Deals rows out into leaves of a chosen fullness.
import ./page { Key, Row }

// The rows of these leaves, as a scan would return them.
pub spec fn joined(leaves: [List<Row>]) -> [Row] {
  last = leaves.last() else return []
  joined(leaves[..leaves.size - 1]) + last
}

spec fn bytes_of(rows: [Row]) -> Int { rows.sum(row => 4 + row.key.size + row.value.size) }

// The leaves hold the first `row_count` of the rows.
pub data Packed { leaves: List<List<Row>> = [], row_count: Size = 0 }

// Fills up to `max_leaves` leaves from the start of `rows`.
pub fn pack(rows: [Row], target: Int, max_leaves: Size) -> Packed {
  // No row is lost, repeated, changed or put out of order.
  claim result.row_count <= rows.size and joined(result.leaves) == rows[..result.row_count]
  claim result.leaves.size == max_leaves or result.row_count == rows.size
  claim result.leaves.size <= max_leaves
  claim every leaf in result.leaves {
    leaf.size == 1 or (leaf.size > 1 and bytes_of(leaf) <= target)
  }

  // A leaf is only closed when the next row would take it past the target.
  claim every at in 1..result.leaves.size {
    bytes_of(result.leaves[at - 1]) + bytes_of(result.leaves[at][..1]) > target
  }

  var packed = Packed {}
  while packed.leaves.size < max_leaves and packed.row_count < rows.size {
    rest = rows[packed.row_count..]
    count = rows_that_fit(rest, target)
    packed.leaves.push(rest[..count])
    packed.row_count += count
  }

  packed
}

// What takes the place of the first `source_count` of some leaves.
pub data Repacked {
  leaves: List<List<Row>>,
  leftover: List<Row>,  // the rows that stay in the last of those
  source_count: Size,
  next_key: Key?,  // the first row that wasn't packed
}

// Fills up to `max_leaves` new leaves from the start of some old ones. The last one that gives up
// rows may be left with some, and any after it is untouched.
pub fn repack(take sources: List<List<Row>>, target: Int, max_leaves: Size) -> Repacked {
  claim result.leaves.size <= max_leaves and result.source_count <= (old sources).size
  claim joined(result.leaves) + result.leftover == joined((old sources)[..result.source_count])

  // The new leaves are those that `pack` makes of all the rows, so its claims hold of them too.
  claim any pack(given, goal, most) returned packed {
    given == joined(old sources)
      and goal == target
      and most == max_leaves
      and result.leaves == packed.leaves
  }

  var rows = List<Row>(), ends: List<Size> = [0]
  for at, source in take sources {
    invariant rows == joined((old sources)[..at]) and ends.size == at + 1
    invariant every count, end in ends {
      end <= rows.size and rows[..end] == joined((old sources)[..count])
    }

    rows.append(source)
    ends.push(rows.size)
  }

  packed = pack(rows, target, max_leaves)
  source_count = ends.partition_point(end => end < packed.row_count)
  leftover = rows[packed.row_count..ends[source_count]]
  Repacked {
    leaves: packed.leaves,
    leftover,
    source_count,
    next_key: rows.get(packed.row_count)?.key,
  }
}

// A leaf takes its first row whatever its size, and then as many more as stay within the target.
fn rows_that_fit(rows: [Row], target: Int) -> Size {
  require rows.size > 0
  claim 1 <= result <= rows.size
  claim result == 1 or bytes_of(rows[..result]) <= target
  claim result == rows.size or bytes_of(rows[..result + 1]) > target

  var count = 1, used = rows[0].size()
  while count < rows.size and used + rows[count].size() <= target {
    used += rows[count].size()
    count += 1
  }

  count
}
