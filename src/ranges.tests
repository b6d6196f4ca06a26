import ./samples { survey_of }

fn ranked(pages: [Int]) -> List<(Int, Int)> {
  worst_first(survey_of(pages)).map(range => (range.span.start, range.span.end))
}

test "settled leaves are in no range" {
  expect ranked([1, 2, 3, 4]) == []
  expect ranked([1, 2, 3, 9, 8, 4, 5, 6]) == [(3, 5)]
}

test "a long gap is cut into ranges, and the last takes what's left" {
  expect ranked([20, 18, 16, 14, 12, 10, 8, 6, 4, 2]).sorted() == [(0, 4), (4, 10)]
}

test "more jumps or emptier leaves make a range worse" {
  pairs = [30, 31, 33, 34]
  scattered = [46, 44, 42, 40]
  scattered_and_empty = [-56, -54, -52, -50]
  pages = pairs[..] + [1, 2, 3] + scattered + [4, 5, 6] + scattered_and_empty
  expect ranked(pages) == [(14, 18), (7, 11), (0, 4)]
}
