import ./samples { survey_of }

fn Holes.has(self, number: Int) -> Bool {
  @all.any(hole => hole.start <= number < hole.start + hole.size)
}

test "the holes are all the pages that no settled leaf is in" {
  var holes = Holes(survey_of([3, 4, 5, 7, 1, 9, 10, 11]))
  expect holes.all.map(hole => (hole.start, hole.size)) == [(1, 2), (6, 3), (12, 0)]
  expect List.filled_by(14, i => i).filter(number => holes.has(number)) == [1, 2, 6, 7, 8]
  expect holes.starting_at(7) is none and holes.starting_at(12) is none

  holes.extend_to(14)
  holes.fill(1, 2)
  holes.fill(6, 1)
  expect List.filled_by(15, i => i).filter(number => holes.has(number)) == [7, 8, 12, 13]
  expect holes.starting_at(7) == Hole { start: 7, size: 2 } and holes.starting_at(3) is none
}

test "pages that have been filled are in no hole, though their leaves aren't settled" {
  holes = Holes(survey_of([3, 4, 5, 7, 1, 9, 10, 11]), filled: Set.of([1, 7, 20]))
  expect holes.all.map(hole => (hole.start, hole.size)) == [(2, 1), (6, 1), (8, 1), (12, 0)]
  expect not holes.is_settled(7)
}
