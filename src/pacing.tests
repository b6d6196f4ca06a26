import tasks

test "after catching up, a run pauses once it has used as much time or its pages" {
  var pacing = Pacing.each_step
  expect pacing.is_pause_due(0) and not pacing.has_seen_edits()

  pacing.note_edits(Clock.monotonic(), Outline { page_count: 4, branches: [1, 2, 3] }, spent: 97)
  _ = tasks.sleep(10s)
  pacing.begin_step()

  _ = tasks.sleep(9s)
  pacing.begin_step()
  expect not pacing.is_pause_due(99) and pacing.is_pause_due(100)

  _ = tasks.sleep(1s)
  expect pacing.is_pause_due(0) and pacing.has_seen_edits()
}
