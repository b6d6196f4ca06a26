// The journal's format in the words of claims.
part of journal

spec fn entry_bytes(saved: PageImage) -> List<u8> { le32_bytes(saved.number) + saved.image }

spec fn checked_bytes(page_size: Int, pages: [PageImage]) -> List<u8> {
  pages.flat_map(entry_bytes) + le32_bytes(page_size) + le32_bytes(pages.size)
}

pub spec fn journal_bytes(page_size: Int, pages: [PageImage]) -> List<u8> {
  checked = checked_bytes(page_size, pages)
  checked + le32_bytes(crc.crc32c_of(0, checked)) + magic.bytes
}

spec fn are_whole(page_size: Int, pages: [PageImage]) -> Bool {
  pages.size < 1 << 32
    and every saved in pages { saved.number < 1 << 32 and saved.image.size == page_size }
}

// The file has some whole pages, and then this journal.
spec fn ends_with_journal(contents: [u8], page_size: Int, pages: [PageImage]) -> Bool {
  journal = journal_bytes(page_size, pages)
  are_whole(page_size, pages)
    and contents.ends_with(journal)
    and (contents.size - journal.size) % 2 == 0
}

proof fn entries_size(page_size: Int, pages: [PageImage]) {
  require every saved in pages { saved.image.size == page_size }
  claim pages.flat_map(entry_bytes).size == pages.size * (4 + page_size)
}

// Where `read` finds each part of a journal.
proof fn find_parts(contents: [u8], page_size: PageSize, pages: [PageImage]) {
  about ends_with_journal(contents, page_size, pages)

  require ends_with_journal(contents, page_size, pages)

  spec entries = pages.flat_map(entry_bytes)
  spec end = contents.size - trailer_size
  claim contents.size % 2 == 1 and entries.size <= end
  claim entries.size == pages.size * (4 + page_size)
  claim contents[end - entries.size..end] == entries
  claim contents[end - entries.size..end + 8] == checked_bytes(page_size, pages)
  claim contents[end..].load_le32(0) == page_size
  claim contents[end..].load_le32(4) == pages.size
  claim contents[end..].load_le32(8) == crc.crc32c_of(0, checked_bytes(page_size, pages))
  claim contents[end..].ends_with(magic.bytes)

  entries_size(page_size, pages)
}
