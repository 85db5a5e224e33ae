test "a reader who falls too far behind is told so" {
  var journal = Journal()
  for _ in 0..max_events { journal.record([1], :plugged) }
  expect journal.events_after(0).size == max_events

  journal.record([2], :unplugged)
  expect journal.events_after(0) fails :events_lost
  expect journal.events_after(1).map(event => event.stamp).first() == 2
  expect journal.events_after(max_events)
    == [Event { stamp: max_events + 1, path: [2], happening: :unplugged }]
  expect journal.events_after(max_events + 1).is_empty()
  expect journal.events_after(max_events + 2) fails :bad_stamp
}
