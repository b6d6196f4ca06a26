import io
import system { FakeDisk }
import ./faults { Fault }
import ./page { Damage, Row }
import ./samples { Block, key_of }
import ./tree

with Fs, Disk, FileInfo, FileControl = FakeDisk.new()

// Adds rows past the others, so that the file grows, and returns the header from before that.
fn outgrow_header(first_id: Int, rows: Size) -> List<u8> {
  header = copy io.read("tree")[..256]
  samples.change_tree((edit opened) => {
    for id in first_id..first_id + rows { opened.put(Row { key: key_of(id), value: [] }) }
  })

  header
}

test "an old header that's put back during a pause is reported" {
  _ = samples.laid_out([Block { first_page: 1, rows: [10, 10] }])
  var opened = tree.open("tree", :write)
  expect opened.give_way(
    () => io.open_to_write("tree").write_at(0, outgrow_header(100, 30))
  ) fails Damage.bad_page(3)
}

// The old root is whole, and names only pages that are inside the old end.
test "an old header is reported if only a leaf gives it away" {
  _ = samples.laid_out([Block { first_page: 1, rows: [10, 10] }])
  earlier = io.read("tree")
  _ = outgrow_header(100, 30)
  io.open_to_write("tree").write_at(0, earlier[..256])
  io.open_to_write("tree").write_at(3 * 256, earlier[3 * 256..])
  expect tree.open("tree", :read).outline().leaves.size == 2
  expect tree.open("tree", :write) fails Damage.bad_page(2)
}

test "after a killed edit, a damaged leaf stops only the edits that need it" {
  _ = samples.laid_out([Block { first_page: 1, rows: [10, 10] }])
  io.open_to_write("tree").write_at(256, "damage")
  Fault.failed_change.strike(each(0..10), seed: 0, () => { _ = outgrow_header(100, 30) })

  _ = outgrow_header(200, 1)
  expect tree.open("tree", :read).get(key_of(200)) is not none
}

test "an edit of a healthy file reads only the header and the pages on its way" {
  rows = samples.laid_out([Block { first_page: 1, rows: List.filled(150, 1) }]).scan()
  reads_before = Disk.read_at.calls.size
  tree.open("tree", :write).put(rows[0])
  expect Set.of(Disk.read_at.calls[reads_before..].map(call => call.args.at / 256))
    == Set.of([0, 166, 164, 151, 1])
}
