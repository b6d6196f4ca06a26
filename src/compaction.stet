// Works out which pages a shrink moves, and where to.
//
// A branch, or a leaf that's in order with neither neighbor, can fill any free page. Leaves that
// follow one another have to stay so, and may fit in no hole. So they *slide*: everything from some
// free page up to the last leaf moves down, in the file's order, until no free page is left
// between.
import ./outline { Content, Outline, marks_following }
import ./page { PageNumber }

// The pages of one move are side by side, and go in the same step. Only a trim moves several.
pub data Move { from: PageNumber, to: PageNumber, size: Size = 1 }

pub fn Move.page_by_page(self) -> List<Move> {
  List.filled_by(@size, offset => Move { from: @from + offset, to: @to + offset })
}

// What's in each page of the file, and how many pages it should end up with.
pub data Layout { pages: List<Content>, end: Size }

pub fn Layout.new(outline: Outline, keep: Size) -> Layout {
  claim result.end
    == min(1 + outline.branches.size + outline.leaves.size + keep, outline.page_count)
  claim marks_following(result.pages, outline.leaves)

  Layout { pages: outline.contents(), end: min(outline.pages_in_use() + keep, outline.page_count) }
}

// Returns true if the file can be cut shorter as it is.
pub fn Layout.has_free_tail(self) -> Bool { @end < @pages.size and @pages.last() == :free }

// Moves the file's last pages to its first free ones, until it meets a leaf that has to slide.
pub fn Layout.fill_holes(self) -> List<Move> {
  // It parts no leaves that follow one another, and takes only what lies past the new end.
  claim every move in result {
    move.from >= @end
      and @pages[move.from] is not :leading_leaf | :following_leaf
      and @pages[move.to] == :free
  }

  // No page is moved twice, or filled twice.
  claim every at in 1..result.size {
    result[at].from < result[at - 1].from and result[at].to > result[at - 1].to
  }

  var moves = List<Move>(), to = 0
  for from in reverse @end..@pages.size {
    invariant every move in moves {
      @end <= move.from < @pages.size
        and move.to < @pages.size
        and @pages[move.from] is not :leading_leaf | :following_leaf
        and @pages[move.to] == :free
    }

    if @pages[from] is :leading_leaf | :following_leaf { break }
    if @pages[from] == :free { continue }

    while @pages[to] != :free { to += 1 }
    moves.push(Move { from, to })
    to += 1
  }

  moves
}

// The page of the file's last leaf, if that lies past the new end.
fn Layout.last_leaf_to_move(self) -> PageNumber? {
  last =
    try @pages.find_last_where(content => content is :lone_leaf | :leading_leaf | :following_leaf)
  if last >= @end { last } else { none }
}

// Finds the last hole from which a slide brings every leaf inside the new end.
pub fn Layout.slide_start(self) -> PageNumber? {
  last = try @last_leaf_to_move()
  var start = last, free_pages = 0
  while last - free_pages >= @end or @pages[start - 1] == :free {
    start -= 1
    free_pages += Int(@pages[start] == :free)
  }

  start
}

spec fn is_leaf(content: Content) -> Bool {
  content is :lone_leaf | :leading_leaf | :following_leaf
}

// Closes up the free pages from `start` on. It moves nothing if no leaf lies past the new end.
pub fn Layout.slide(self, start: PageNumber) -> List<Move> {
  claim if (every number in @end..@pages.size { not is_leaf(@pages[number]) }) { result.is_empty() }

  // Pages only move down, and each goes to a free one or to one that an earlier move has left.
  claim every at, move in result {
    move.to < move.from
      and (@pages[move.to] == :free or any earlier in result[..at] { earlier.from == move.to })
  }

  // They keep their order, so none is moved twice, and they end up side by side.
  claim every at in 1..result.size {
    result[at].from > result[at - 1].from and result[at].to == result[at - 1].to + 1
  }

  // A page that moves takes along the leaves on both sides of it, so they stay in order with it.
  claim every at, move in result {
    (if is_leaf(@pages[move.from - 1]) { at > 0 and result[at - 1].from == move.from - 1 })
      and if move.from + 1 < @pages.size and is_leaf(@pages[move.from + 1]) {
        at + 1 < result.size and result[at + 1].from == move.from + 1
      }
  }

  last = @last_leaf_to_move() else return []
  var moves = List<Move>(), distance = 0
  for from in start..last + 1 {
    invariant every at, move in moves {
      0 <= move.to < move.from < from and move.to == from - distance - moves.size + at
    }

    // The `distance` pages before this one are empty, and those in use have all been moved.
    invariant every number in from - distance - moves.size..from {
      number >= 0 and (@pages[number] == :free or any move in moves { move.from == number })
    }

    if @pages[from] == :free {
      distance += 1
    } else if distance > 0 {
      moves.push(Move { from, to: from - distance })
    }
  }

  moves
}
