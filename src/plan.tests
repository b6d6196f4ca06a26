import ./samples { key_of, survey_of }

// The first and last leaves of each stretch, in the order that they're taken. The three ranges are
// leaves 0 to 3, 4 to 7 and 8 to 11. The last is the worst, and the middle one the best.
fn order(limit: Size?) -> List<Stretch> {
  var plan = Plan(survey_of([30, 28, 26, 24, 10, 11, 13, 14, 46, 44, 42, 40]), 12)
  var stretches = List<Stretch>()
  while plan.next(Budget(limit)) is some(stretch) { stretches.push(stretch) }
  stretches
}

fn leaves(first: Int, last: Int) -> Stretch { Stretch { from: key_of(first), last: key_of(last) } }

test "a small budget takes the worst range first" {
  expect order(each(0, 24, 48)) == [leaves(8, 11), leaves(0, 3), leaves(4, 7)]
}

test "a large budget takes neighbors as one" {
  expect order(72) == [leaves(0, 11)] and order(none) == [leaves(0, 11)]
}

test "ranges with little to gain are taken as one, whatever the budget" {
  // They're in order, and repacking would save one leaf of the first and two of each other.
  var plan =
    Plan(survey_of(List.filled_by(17, at => if at % 2 == 0 { at + 1 } else { -at - 1 })), 12)
  expect plan.next(Budget(0)) == leaves(0, 16) and plan.next(Budget(0)) is none
}
