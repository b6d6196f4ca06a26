import system { FakeDisk }

with Fs, Disk, FileInfo, FileControl = FakeDisk.new()

fn sample() -> List<PageImage> {
  [0, 7].map(number => PageImage { number, image: List.filled(256, u8(number)) })
}

// Reads a file that has one page, and then these bytes.
fn read_after_page(bytes: [u8]) -> List<PageImage> {
  Fs.files["tree"] = List.filled(256, u8(1)) + bytes
  read(io.open("tree"))
}

test "a journal reads back, and ends as the format says" {
  bytes = encode(256, sample())
  expect read_after_page(bytes) == sample()
  expect bytes[260..265] == [7, 0, 0, 0, 7] and bytes[520..528] == [0, 1, 0, 0, 2, 0, 0, 0]
  expect bytes[532..] == "LEAFUNDO1".bytes
}

test "a journal that's cut short or has a wrong byte counts as none" {
  bytes = encode(256, sample())
  for at in 0..bytes.size {
    var changed = copy bytes
    changed[at] ^= 1
    expect read_after_page(changed).is_empty() and read_after_page(bytes[..at]).is_empty()
  }
}
