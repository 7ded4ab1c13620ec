fn arrived(token: Int, at: Int) -> Receipt {
  Receipt { token, to: "Dad", sent_at: Moment.from_ms(at), acknowledgment: none }
}

fn found(receipt: Receipt) -> ReceiptLookup {
  ReceiptLookup { token: receipt.token, cutoff: receipt.sent_at, receipt }
}

test "a late reply about an earlier message gives no cutoff for this one" {
  var note = ReceiptNote {}
  for token in [1, 2] { note.add(token) }
  note.hear(found(arrived(1, 100)))
  expect note.receipt_to_show(arrived(7, 200), found(arrived(1, 100))) is none
}

test "a lost message keeps its first cutoff, and a tie counts as earlier" {
  var note = ReceiptNote {}
  note.add(1)
  for at in [100, 101] {
    note.hear(ReceiptLookup { token: 1, receipt: none, cutoff: Moment.from_ms(at) })
  }

  expect note.receipt_to_show(arrived(7, 100), none) is none
  expect note.receipt_to_show(arrived(8, 101), none) == arrived(8, 101)
}

test "what's stored doesn't grow with the messages that arrive" {
  var note = ReceiptNote {}
  for token in 0..100 {
    note.add(token)
    if token != 40 { note.hear(found(arrived(token, token))) }
  }

  expect note.unarrived == [40]
}

test "a note is read and written under the names that her browser has already saved" {
  saved = `{"token":7,"cutoff":"1970-01-01T00:00:01.000Z","strays":[5,7]}`
  note = ReceiptNote { token: 7, cutoff: Moment.from_ms(1000), unarrived: [5, 7] }
  expect json.decode<ReceiptNote>(saved) == note and json.encode(note) == saved
}
