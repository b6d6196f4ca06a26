import ./samples { key_of }
import ./scatter { Added }

fn leaves_at(ids: [Int]) -> List<Child> {
  ids.map(id => Child { key: key_of(id), page: 1, used: 10 })
}

fn step_of(bytes: Size) -> Progress {
  Progress { placed: 1, bytes, sources: [], rest: none, added: Added {} }
}

fn stretch(first: Int, last: Int) -> Stretch { Stretch { from: key_of(first), last: key_of(last) } }

test "a slot is flooded while it has more than eight leaves" {
  var bound = WorkBound(leaves_at([100, 200, 300]))
  bound.note_edits(leaves_at(List.filled_by(8, at => 100 + at) + List.filled_by(9, at => 201 + at)))
  expect [99, 199, 200, 299, 300].filter(id => bound.is_flooded(key_of(id))) == [200, 299]
  expect [99, 100, 199, 200].filter(id => bound.is_before_flood(key_of(id))) == [100, 199]

  bound.note_edits(leaves_at([100, 209, 300]))
  expect not bound.is_flooded(key_of(209))
}

test "a pass may place twice the bytes that it found" {
  var bound = WorkBound(leaves_at([100, 200, 300]))
  bound.note_step(1, step_of(bytes: 59))
  expect bound.allows_step()
  bound.note_step(2, step_of(bytes: 1))
  expect not bound.allows_step()
}

test "steps that end at a flood share a pause, until they've placed the spare leaves" {
  var bound = WorkBound(leaves_at([100, 200, 300]))
  bound.note_edits(leaves_at([100][..] + List.filled_by(9, at => 200 + at)))
  bound.note_step(1, step_of(bytes: 1))
  expect bound.shares_pause(stretch(100, 100), spare: 2)
  expect not bound.shares_pause(stretch(300, 300), spare: 2)

  bound.note_step(5, step_of(bytes: 1))
  expect not bound.shares_pause(stretch(100, 100), spare: 2) and bound.filled == Set.of([1, 5])
  bound.note_pause()
  expect bound.shares_pause(stretch(100, 100), spare: 2)
}

test "all of an interrupted stretch stays so, when a part of it is interrupted again" {
  var bound = WorkBound(leaves_at([100, 200, 300]))
  bound.note_interrupted(stretch(100, 300))
  bound.note_interrupted(stretch(150, 200))
  expect bound.was_interrupted(stretch(250, 300)) and not bound.was_interrupted(stretch(301, 400))
}

expect most_leaves_to_trim(10, 3) == 26 and most_leaves_to_trim(10, -3) == 20
