import ./samples { survey_of }

test "a map shows each page" {
  surveyed = survey_of([1, 2, 3, 8, -5, 6])
  expect map(surveyed) == "       0  +AEI.rv.n\n"
  expect summary(surveyed.outline, 256)
    == "2 jumps in a full scan of 6 leaves, 32% full; 2 of 9 pages free\n"
  expect worst_ranges(surveyed, 256)
    == "worst of 1 range:\n  from \"00003k\": 3 leaves, 28% full, 2 jumps\n"
}

test "a large file's map has several pages to a mark" {
  lines = map(survey_of(List.filled_by(1023, at => at + 1))).lines().map(line => "{line}")
  expect lines.size == 9
  expect lines[7].starts_with("     896  WW") and lines[7].ends_with("ZZ")
  expect lines[8].trim() == "(2 pages to a mark)"
}

expect given_back(1109, 4096) == "gave back 1,109 pages (4,542,464 bytes)"
