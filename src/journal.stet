// The undo journal, which follows a file's last page while a commit is under way. It holds the old
// contents of the pages that the commit overwrites.
//
//     (page_number:4 image)... page_size:4 count:4 checksum:4 magic:9
//
// Its length is always odd, and a page's is even, so rows can never be mistaken for a journal.
part journal_proofs

import crc
import io
import ./page { PageNumber, PageSize, le32_bytes }

pub data PageImage { number: PageNumber, image: List<u8> }

const magic = "LEAFUNDO1"
const trailer_size = 12 + magic.size
const checksum_from_end = 4 + magic.size

pub fn encode(page_size: PageSize, pages: [PageImage]) -> List<u8> {
  require every saved in pages { saved.image.size == page_size }
  claim result == journal_bytes(page_size, pages) and are_whole(page_size, pages)

  var bytes = List<u8>()
  for at, saved in pages {
    invariant bytes == pages[..at].flat_map(entry_bytes)
    invariant every earlier in pages[..at] { earlier.number < 1 << 32 }

    bytes.put_le32(u32(saved.number))
    bytes.extend(saved.image)
  }

  bytes.put_le32(u32(page_size))
  bytes.put_le32(u32(pages.size))
  bytes.put_le32(crc.crc32c(0, bytes))
  bytes.extend(magic)
  bytes
}

// Returns the pages of the journal at the end of the file. If there's none, or it was never written
// in full, no page has been overwritten yet, and the list is empty.
pub fn read(file: io.File) -> List<PageImage> {
  claim never uses files except [files.read]

  // A journal that was written in full reads back.
  claim every contents: List<u8> {
    every page_size: PageSize {
      every pages: List<PageImage> {
        if succeeds
            and io.holds(file.name, contents)
            and ends_with_journal(contents, page_size, pages) {
          result == pages
        }
      }
    }
  }

  // Whatever their rows are, whole pages aren't taken for one.
  claim every contents: List<u8> {
    if succeeds and io.holds(file.name, contents) and contents.size % 2 == 0 { result.is_empty() }
  }

  size = file.size()
  if size % 2 == 0 or size < trailer_size { return [] }

  trailer = file.read_exact(size - trailer_size, trailer_size) else return []
  if not trailer.ends_with(magic) { return [] }

  page_size = PageSize.of(trailer.load_le32(0)) else return []
  entry_size = 4 + page_size
  entries_size = Int(trailer.load_le32(4)) * entry_size
  start = size - trailer_size - entries_size
  if start < 0 { return [] }

  bytes = file.read_exact(start, size - start - checksum_from_end) else return []
  if crc.crc32c(0, bytes) != trailer.load_le32(8) { return [] }

  read_entries(bytes[..entries_size], page_size)
}

fn read_entries(bytes: [u8], page_size: PageSize) -> List<PageImage> {
  claim every pages: List<PageImage> {
    if are_whole(page_size, pages) and bytes == pages.flat_map(entry_bytes) { result == pages }
  }

  var found = List<PageImage>(), rest = bytes
  while not rest.is_empty() {
    invariant every pages: List<PageImage> {
      if are_whole(page_size, pages) and bytes == pages.flat_map(entry_bytes) {
        found.is_prefix_of(pages) and rest == pages[found.size..].flat_map(entry_bytes)
      }
    }

    spec at = found.size
    prove every pages: List<PageImage> {
      if at < pages.size {
        pages[at..].flat_map(entry_bytes)
          == entry_bytes(pages[at]) + pages[at + 1..].flat_map(entry_bytes)
      }
    }

    found.push(PageImage { number: rest.load_le32(0), image: rest[4..4 + page_size] })
    rest = rest[4 + page_size..]
  }

  found
}
