import ./samples { survey_of }

// There are holes of 1 page at 4, 2 pages at 8, and 5 pages at 13. A range is 3 leaves.
fn choice(now: Size, packed: Size, jumps: Size, previous: Size?, next: Size?) -> Placement {
  holes = Holes(survey_of([1, 2, 3, 5, 6, 7, 10, 11, 12, 18, 19, 20]))
  choose(
    holes,
    Candidate {
      leaves_now: now,
      leaves_packed: packed,
      jumps_now: jumps,
      previous,
      next,
      pages_allowed: 21,
    },
    3,
  )
}

test "leaves follow the previous ones if they can" {
  expect choice(2, 2, 3, 12, 1) == :at(13)
  expect choice(9, 6, 9, 3, 5) == :at(4)
}

test "otherwise they take the first hole that fits, or else the largest" {
  expect choice(2, 2, 3, 20, 1) == :at(8)
  expect choice(9, 6, 9, 20, 1) == :at(13)
}

test "the halves of one split leaf stay where they are" { expect choice(2, 2, 2, 3, 5) == :no_gain }

test "saving a leaf is a gain, even with no jump saved" { expect choice(2, 1, 0, 3, 10) == :at(4) }

test "small holes are no use to a long range, which needs the file to grow" {
  holes = Holes(survey_of([3, 4, 5, 8, 9, 10]))
  candidate = Candidate {
    leaves_now: 4,
    leaves_packed: 4,
    jumps_now: 4,
    previous: 10,
    next: none,
    pages_allowed: 14,
  }

  expect choose(holes, candidate, 3) == :no_room
  expect choose(holes, Candidate { ..candidate, pages_allowed: 15 }, 3) == :at(11)
}

test "a resumed range goes on where it stopped, even for no gain" {
  holes = Holes(survey_of([1, 2, 3, 6, 7, 8]))
  candidate = Candidate {
    leaves_now: 2,
    leaves_packed: 2,
    jumps_now: 0,
    previous: 3,
    next: 6,
    pages_allowed: 9,
  }

  expect choose(holes, candidate, 3) == :no_gain
  expect choose(holes, Candidate { ..candidate, is_resumed: true }, 3) == :at(4)
}
