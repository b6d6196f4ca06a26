import ./samples { key_of }

fn leaves_at(ids: [Int]) -> List<Child> {
  ids.map(id => Child { key: key_of(id), page: 1, used: 10 })
}

test "a slot is flooded while it has more than eight leaves" {
  var arrivals = Arrivals(leaves_at([100, 200, 300]))
  arrivals.note_edits(
    leaves_at(List.filled_by(8, at => 100 + at) + List.filled_by(9, at => 201 + at))
  )
  expect [99, 199, 200, 299, 300].filter(id => arrivals.is_flooded(key_of(id))) == [200, 299]
  expect [99, 100, 199, 200].filter(id => arrivals.is_before_flood(key_of(id))) == [100, 199]

  arrivals.note_edits(leaves_at([100, 209, 300]))
  expect not arrivals.is_flooded(key_of(209))
}

test "a pass may place twice the bytes that it found" {
  var arrivals = Arrivals(leaves_at([100, 200, 300]))
  arrivals.note_placed(59)
  expect arrivals.allows_step()
  arrivals.note_placed(1)
  expect not arrivals.allows_step()
}
