// With a target of 1, the total crosses at each of these times.
pub fn crossing_at(times: [Duration]) -> Scorecard {
  var card = Scorecard.new(1, 1)
  for index, at in times {
    card.note_change(Change { at, office: 0, net: if index % 2 == 0 { 1 } else { -1 } })
  }

  card
}

test "a delay counts from the true crossing" {
  var card = crossing_at([10s])
  card.note_message(0)
  alert = Alert.confirmed(:above, 12s, [])
  card.note_alert(15s, alert)
  expect card.entries
    == [Entry { at: 15s, alert, delay: 5s, true_total: 1, changes: 1, messages: 1 }]
  expect card.undone().is_empty() and card.standing_crossing() is none
}

test "a crossing that was undone before the confirmed one is counted" {
  var card = crossing_at([10s, 13s, 20s])
  card.note_alert(25s, :confirmed(:above, 22s, []))
  expect card.entries[0].delay == 5s
  expect card.undone() == [3s]
}

test "a confirmation is about the time of its check, whatever has happened since" {
  var card = crossing_at([10s, 13s, 20s])
  card.note_alert(25s, :confirmed(:above, 12s, []))
  expect card.entries[0].delay == 15s
  expect card.undone() == [7s] and card.standing_crossing() is none
}

test "a crossing at the very time of a check counts, and one just after it doesn't" {
  var in_time = crossing_at([10s, 11s, 12s]), too_late = crossing_at([10s, 12s + 1us, 12s + 2us])
  in_time.note_alert(25s, :confirmed(:above, 12s, []))
  too_late.note_alert(25s, :confirmed(:above, 12s, []))
  expect in_time.entries[0].delay == 13s
  expect too_late.entries[0].delay == 15s
}

test "an assumed crossing has a delay only if it's true" {
  var early = crossing_at([10s, 13s]), late = crossing_at([10s])
  early.note_alert(25s, :assumed(:above, [0]))
  late.note_alert(25s, :assumed(:above, [0]))
  expect early.entries[0].delay is none
  expect late.entries[0].delay == 15s
  expect late.standing_crossing() == Crossing { at: 10s, side: :above }
}

test "a change of many seats is one change, and the table counts its seats" {
  var card = Scorecard.new(2, 300)
  card.note_change(Change { at: 10s, office: 1, net: 400 })
  card.note_change(Change { at: 14s, office: 1, net: -150 })
  expect card.tallies == [Tally {}, Tally { bookings: 400, cancellations: 150 }]
  expect card.changes == 2 and card.true_total == 250 and card.undone() == [4s]
}
