import ./samples { survey_of }

fn settled(pages: [Int]) -> Text {
  survey_of(pages).is_settled.map(is_settled => if is_settled { "S" } else { "." }).join("")
}

test "a jump is any move but to the next page" {
  expect jumps(survey_of([]).outline.leaves) == 0
  expect jumps(survey_of([5, 6, 7]).outline.leaves) == 0
  expect jumps(survey_of([5, 7, 6, 1, 2]).outline.leaves) == 3
}

test "a range of full leaves in order is settled, and a shorter or emptier one isn't" {
  expect settled([]) == ""
  expect settled([9, 1, 2, 3, 4, 7, 8, 6]) == ".SSSS..."
  expect settled([1, 2, -3, 4, 5]) == "....."
  expect settled([3, 2, 1]) == "..."
}

test "the tree's last leaf needn't be full" { expect settled([9, 1, 2, -3]) == ".SSS" }

test "a short gap is settled once it's in order and packed" {
  expect settled([4, 5]) == "SS"
  expect settled([1, 2, 3, 10, -11, 5, 6, 7]) == "SSSSSSSS"
  expect settled([1, 2, 3, -10, 11, 5, 6, 7]) == "SSS..SSS"
}

test "a tree that's ordered and full throughout is all settled, whatever its size" {
  var pages = List.filled_by(each(0..8), at => 5 + at)
  if edit pages.last() is some(last) { last *= each(1, -1) }
  plain = survey_of(pages)
  marked = Survey(Outline { ..plain.outline, bookmark: each(4..13) }, plain.goal)
  expect not plain.is_settled.has(false) and not marked.is_settled.has(false)
}

test "a lone leaf is settled only beside one of its neighbors" {
  expect settled([1, 2, 3, -4, 7, 8, 9]) == "SSSSSSS"
  expect settled([1, 2, 3, -6, 7, 8, 9]) == "SSSSSSS"
  expect settled([1, 2, 3, -5, 7, 8, 9]) == "SSS.SSS"
}

test "a leaf is full enough if its next row would take it past the slack" {
  var leaves = survey_of([1, 2]).outline.leaves
  goal = Goal(256, fill: 90, slack: 10, range: 2)
  expect goal.target == 224 and goal.enough == 199

  leaves[0].used = 189
  expect not is_full_enough(leaves, goal, 0)
  leaves[0].used = 190
  expect is_full_enough(leaves, goal, 0)
}

test "a short extent that ends at the bookmark is kept, and resumed" {
  plain = survey_of([9, 1, 2, 7, 5])
  marked = Survey(Outline { ..plain.outline, bookmark: 2 }, plain.goal)
  expect marked.is_settled == [false, true, true, false, false] and marked.resume_at == 3

  stale = Survey(Outline { ..plain.outline, bookmark: 3 }, plain.goal)
  expect stale.is_settled == plain.is_settled and stale.resume_at is none
}

test "leaves in order after the bookmark aren't settled, as their range isn't done" {
  plain = survey_of([1, 2, 7, 8, 10, 11, 12])
  marked = Survey(Outline { ..plain.outline, bookmark: 2 }, plain.goal)
  expect marked.is_settled == [true, true, false, false, true, true, true]
  expect marked.resume_key() == samples.key_of(2) and plain.resume_key() is none
}
