// The server spends `gap` ms on the change or on waiting, and then `question` ms on a question.
data Slice { gap: u8, question: u8 }

fn pass(edit sheet: Timesheet, edit now: MonotonicTime, slices: [Slice]) {
  for slice in slices {
    resumed_at = now + Int(slice.gap) * 1ms
    now = resumed_at + Int(slice.question) * 1ms
    expect sheet.finish(Work { resumed_at }, now) == Int(slice.question) * 1ms
  }
}

test "a change takes just its own time, whatever runs while it's queued, decided and saved" (
  queued: [Slice; 3],
  decided: List<Slice>,
  saved: [Slice; 3],
  wording: u8,
) {
  var sheet = Timesheet(), now = Clock.monotonic()
  pass(edit sheet, edit now, queued)
  began = now
  pass(edit sheet, edit now, decided)
  deciding = Interval { began, ended: now }
  pass(edit sheet, edit now, saved)

  expect sheet.finish(Work { resumed_at: now, deciding }, now + Int(wording) * 1ms)
    == (decided.sum(slice => Int(slice.gap)) + wording) * 1ms
}

test "only the latest requests are remembered" {
  var sheet = Timesheet(), now = Clock.monotonic()
  pass(edit sheet, edit now, List.filled(10_001, Slice { gap: 1, question: 1 }))
  expect sheet.stretches.size == 10_000 and sheet.stretches.last()?.ended == now
}
