import ./outline { Outline }
import ./page { Child }
import ./samples
import ./survey { Goal }

// `+` is a branch, `S` a settled leaf, `l` another, and `=` one that follows the leaf before it.
// The header comes first. Returns each move's source, destination and size.
fn moves_in(marks: Str, keep: Size = 0, longest: Size = 4) -> List<(Int, Int, Int)> {
  var outline = Outline { page_count: 1 + marks.size }, pieces = List<List<PageNumber>>()
  for at, mark in marks.bytes {
    match mark {
      '.' => {}
      '+' => outline.branches.push(at + 1)
      '=' => pieces[pieces.size - 1].push(at + 1)
      else => pieces.push([at + 1])
    }
  }

  for at, number in pieces.reversed().join([]) {
    outline.leaves.push(Child { key: samples.key_of(at), page: number })
  }

  is_settled = outline.leaves.map(leaf => marks[leaf.page - 1] == 'S')
  surveyed = Survey { outline, goal: Goal(256, 90, 10, 4), is_settled, resume_at: none }
  moves(surveyed, Layout(outline, keep), longest)
    .map(move => (Int(move.from), Int(move.to), Int(move.size)))
}

test "branches and leaves at the end go to the first holes that fit them" {
  expect moves_in(".S..S.+l") == [(8, 1, 1), (7, 3, 1)]
  expect moves_in(".S..S.+l=") == [(8, 3, 2), (7, 1, 1)]
  expect moves_in(".S...S.l=l=+") == [(12, 1, 1), (10, 3, 2)]
}

test "nothing moves that's before a settled leaf, or follows one" {
  expect moves_in("...+lS.+") == [(8, 1, 1)]
  expect moves_in(each("...+lS", "...+S==", "...S..", "")).is_empty()
}

test "nothing moves for pages that are to be kept" {
  expect moves_in("...S+l+", keep: 2) == [(7, 1, 1)]
  expect moves_in("...S+l+", keep: each(3, 9)).is_empty()
}

test "a piece that's too long stays, and so does what's before it" {
  expect moves_in("....S+l==+", longest: 2) == [(10, 1, 1)]
  expect moves_in("....S+l==+", longest: 3) == [(10, 1, 1), (7, 2, 3)]
}

test "pieces that fit in no hole close up, once what can has left" {
  expect moves_in(".S+l==") == [(3, 1, 1)]
  expect moves_in("+S.l==") == [(4, 3, 3)]
  expect moves_in(".Sl=.l=.l==") == [(6, 5, 2), (9, 7, 3)]
  expect moves_in("S.l=.l==", keep: 1) == [(6, 5, 3)]
  expect moves_in(".Sl=l==").is_empty()
}
