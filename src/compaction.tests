import ./samples { survey_of }

// `+` is a branch, `l` a lone leaf, and `O` one that's in order with any `O` beside it. The header
// comes first.
fn layout_of(marks: Str, keep: Size = 0) -> Layout {
  pages = List.filled_by(marks.size, at => match marks[at] {
    '.' => Content.free
    '+' => :branch
    'l' => :lone_leaf
    else => if marks.get(at - 1) == 'O' { :following_leaf } else { :leading_leaf }
  })

  Layout { pages: [Content.header] + pages, end: 1 + marks.size - marks.count(".") + keep }
}

fn pairs(moves: [Move]) -> List<(Int, Int)> { moves.map(move => (Int(move.from), Int(move.to))) }

// Pages 4 and 5 are side by side, but their leaves aren't neighbors.
expect Layout(survey_of([5, 1, 2, 4, 8]).outline, 1) == layout_of("OO.ll..l", keep: 1)
expect Layout(survey_of([1, 3]).outline, 9) == layout_of("l.l", keep: 1)

expect layout_of("OO..", keep: 1).has_free_tail()
expect not layout_of("OO..", keep: 2).has_free_tail()
expect not layout_of(".OO").has_free_tail()

test "branches and lone leaves at the end fill the first holes" {
  expect pairs(layout_of(".OO..+.l").fill_holes()) == [(8, 1), (6, 4)]
  expect pairs(layout_of(".OO..+.l", keep: 2).fill_holes()) == [(8, 1)]
  expect pairs(layout_of("....+OO+").fill_holes()) == [(8, 1)]
  expect layout_of(".OO..+.l", keep: 4).fill_holes().is_empty()
}

test "a slide starts at the last hole that's enough" {
  expect layout_of(".OO..OO.OO").slide_start() == 1
  expect layout_of(".OO..OO.OO", keep: each(1, 2)).slide_start() == 4
  expect layout_of(".OO..OO.OO", keep: 3).slide_start() == 8
  expect layout_of(".OO..OO.OO", keep: 4).slide_start() is none
}

test "a slide moves everything from its first free page to the last leaf" {
  expect pairs(layout_of(".OO.+.OO+").slide(each(2, 4))) == [(5, 4), (7, 5), (8, 6)]
  expect layout_of(".OO.+.OO+").slide(each(7, 50)).is_empty()
}

test "no leaf moves if only branches lie past the new end" {
  layout = layout_of("..OO++")
  expect layout.slide_start() is none and layout.slide(1).is_empty()
  expect pairs(layout.fill_holes()) == [(6, 1), (5, 2)]
}
