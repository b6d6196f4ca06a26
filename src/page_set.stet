// A set of pages that can find its longest block of consecutive ones.
import sorted { SortedMap, SortedSet }
import ./page { PageNumber }

pub data Block { first: PageNumber, size: Size } where size > 0

pub type PageSet {
  pub readonly size: Size = 0,
  blocks: SortedMap<PageNumber, Block> = SortedMap(),  // by their last pages
  by_size: SortedSet<(Size, PageNumber)> = SortedSet(),
}

pub fn PageSet.new() -> PageSet { PageSet {} }

// The pages whose flags are set.
pub fn PageSet.of_flags(flags: [Bool]) -> PageSet {
  var pages = PageSet(), end = 0
  while flags[end..].find(true) is some(skipped) {
    first = end + skipped
    end = first + (flags[first..].find(false) else flags.size - first)
    pages.put_block(first, end)
  }

  pages
}

pub fn PageSet.has(self, number: PageNumber) -> Bool { @block_with(number) is not none }

pub fn PageSet.lowest(self) -> PageNumber? { @blocks.first()?.value.first }

pub fn PageSet.highest(self) -> PageNumber? { @blocks.last()?.key }

// Of several that are equally long, it's the last in the file.
pub fn PageSet.longest(self) -> Block? {
  (size, first) = try @by_size.last()
  Block { first, size }
}

pub fn PageSet.add(edit self, number: PageNumber) {
  if @has(number) { return }

  var first = number, end = number + 1
  if number > 0 and @take_block_with(number - 1) is some(below) { first = below.first }
  if @take_block_with(number + 1) is some(above) { end += above.size }
  @put_block(first, end)
}

// Returns false if the page wasn't there.
pub fn PageSet.remove(edit self, number: PageNumber) -> Bool {
  block = @take_block_with(number) else return false
  @put_block(block.first, number)
  @put_block(number + 1, block.first + block.size)
  true
}

fn PageSet.block_with(self, number: PageNumber) -> Block? {
  block = try @blocks.iter().at_least(number).first()?.value
  if block.first <= number { block } else { none }
}

fn PageSet.take_block_with(edit self, number: PageNumber) -> Block? {
  block = try @block_with(number)
  _ = @blocks.remove(Size(block.first + block.size - 1))
  _ = @by_size.remove((block.size, block.first))
  @size -= block.size
  block
}

fn PageSet.put_block(edit self, first: PageNumber, end: PageNumber) {
  if first == end { return }

  block = Block { first, size: end - first }
  _ = @blocks.put(end - 1, block)
  _ = @by_size.add((block.size, first))
  @size += block.size
}
