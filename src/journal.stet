// The undo journal, which follows a file's last page while a commit is under way. It holds the old
// contents of the pages that the commit overwrites.
//
//     (page_number:4 image)... page_size:4 count:4 checksum:4 magic:9
//
// Its length is always odd, and a page's is even, so rows can never be mistaken for a journal.
import crc
import io
import ./page { PageNumber, PageSize }

pub data PageImage { number: PageNumber, image: List<u8> }

const magic = "LEAFUNDO1"
const trailer_size = 12 + magic.size
const checksum_from_end = 4 + magic.size

pub fn encode(page_size: PageSize, pages: [PageImage]) -> List<u8> {
  var bytes = List<u8>()
  for saved in pages {
    bytes.put_le32(u32(saved.number))
    bytes.extend(saved.image)
  }

  bytes.put_le32(u32(page_size))
  bytes.put_le32(u32(pages.size))
  bytes.put_le32(crc.crc32c(0, bytes))
  bytes.extend(magic)
  bytes
}

// Returns the pages of the journal at the end of the file. If there's none, or it was never written
// in full, no page has been overwritten yet, and the list is empty.
pub fn read(file: io.File) -> List<PageImage> {
  size = file.size()
  if size % 2 == 0 or size < trailer_size { return [] }

  trailer = file.read_exact(size - trailer_size, trailer_size) else return []
  if not trailer.ends_with(magic) { return [] }

  page_size = PageSize.of(trailer.load_le32(0)) else return []
  entry_size = 4 + page_size
  entries_size = Int(trailer.load_le32(4)) * entry_size
  start = size - trailer_size - entries_size
  if start < 0 { return [] }

  bytes = file.read_exact(start, size - start - checksum_from_end) else return []
  if crc.crc32c(0, bytes) != trailer.load_le32(8) { return [] }

  bytes[..entries_size].chunks(entry_size)
    .map(entry => PageImage { number: entry.load_le32(0), image: entry[4..] })
}
