test "a failure that holds up the slips is a failed save as soon as there's a change" {
  var outbox = Outbox()
  outbox.queue_slips(0)
  outbox.note_records_failure("no disk")
  expect outbox.problem() == "Not printed: no disk" and not outbox.is_unsaved()

  outbox.note_change()
  expect outbox.problem() == "Not saved: no disk" and outbox.is_unsaved()

  outbox.note_saved()
  expect outbox.problem() is none and outbox.to_print == [0]
}

test "the latest failure to print is shown, and then the one before it" {
  var outbox = Outbox()
  for at in [0, 1, 0] { outbox.note_printing(at, "{at} jammed") }
  expect outbox.problem() == "0 jammed" and not outbox.has_work()

  outbox.note_printing(0, none)
  expect outbox.problem() == "1 jammed"
}
