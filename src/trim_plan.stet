// Works out which pages a run moves when it trims the file, and where to.
//
// Unlike a shrink, it leaves settled leaves where they are, and no step of it may add a jump. So it
// moves whole *pieces*: a branch, or leaves that follow one another and none of which is settled.
import ./compaction { Layout, Move }
import ./outline { Content, marks_following }
import ./page { PageNumber }
import ./survey { Survey }

// The first page that lies past the header and every settled leaf.
fn past_settled(surveyed: Survey) -> PageNumber {
  claim every at, leaf in surveyed.outline.leaves {
    if surveyed.is_settled[at] { leaf.page < result }
  }

  var first = 1
  for at, leaf in surveyed.outline.leaves {
    if surveyed.is_settled[at] { first = max(first, leaf.page + 1) }
  }

  first
}

// The move takes whole pieces, which lie from `first_movable` on.
spec fn is_whole(move: Move, pages: [Content], first_movable: Int) -> Bool {
  move.from >= first_movable
    and pages.get(move.from) != :following_leaf
    and pages.get(move.from + move.size) != :following_leaf
}

// Moves the file's last pieces to the first holes that fit them, until it could have the layout's
// end or meets a piece that has to stay, as one of more than `longest` pages does. If none fits in
// a hole, they close up instead. Either may make room for more, so the caller asks again afterward.
pub fn moves(surveyed: Survey, layout: Layout, longest: Size) -> List<Move> {
  proved require marks_following(layout.pages, surveyed.outline.leaves)
  spec leaves = surveyed.outline.leaves

  // It takes only what lies past every settled leaf, and only toward the front.
  claim every move in result {
    move.to < move.from and every at, leaf in leaves {
      if surveyed.is_settled[at] { leaf.page < move.from }
    }
  }

  // No move starts or ends between two leaves that follow one another.
  claim every move in result {
    every at in 1..leaves.size {
      if leaves[at].page == leaves[at - 1].page + 1 {
        leaves[at].page != move.from and leaves[at].page != move.from + move.size
      }
    }
  }

  pages = layout.pages
  first_movable = past_settled(surveyed)
  var room = Room { is_free: pages.map(content => content == :free) }
  var fills = List<Move>(), unplaced = List<Move>(), unplaced_pages = 0, top = pages.size
  while top + unplaced_pages > layout.end {
    invariant pages.get(top) != :following_leaf
    invariant every move in unplaced { is_whole(move, pages, first_movable) }

    if pages[top - 1] == :free {
      top -= 1
      continue
    }

    var from = top - 1
    while pages[from] == :following_leaf { from -= 1 }
    size = top - from
    if from < first_movable or size > longest { break }

    if room.take_first(size, below: from) is some(to) {
      fills.push(Move { from, to, size })
    } else {
      unplaced.push(Move { from, to: from, size })
      unplaced_pages += size
    }

    top = from
  }

  if fills.is_empty() { close_up(unplaced.reversed(), top) } else { fills }
}

// Puts pieces, which are in the file's order, side by side from `start` on.
fn close_up(pieces: [Move], start: PageNumber) -> List<Move> {
  claim every move in result {
    move.to < move.from
      and any piece in pieces { piece.from == move.from and piece.size == move.size }
  }

  var closing = List<Move>(), to = start
  for piece in pieces {
    if to < piece.from { closing.push(Move { ..piece, to }) }
    to += piece.size
  }

  closing
}

// The pages that are still free. Holes only get smaller, so a search for one of some size starts
// where the last such search stopped.
type Room { is_free: List<Bool>, searched: Map<Size, PageNumber> = Map() }

// Takes the first `size` free pages in a row.
fn Room.take_first(edit self, size: Size, below: PageNumber) -> PageNumber? {
  claim if result is some(found) { found + size <= below }

  edit first = @searched.get_or_insert(size, 0)
  for number in first..below {
    if not @is_free[number] {
      first = number + 1
    } else if number + 1 - first == size {
      @is_free[first..number + 1].fill(false)
      return first
    }
  }

  none
}
