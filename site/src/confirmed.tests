fn arrived(token: Int, at: Int) -> Receipt {
  Receipt { token, to: "Dad", sent_at: Moment.from_ms(at), acknowledgment: none }
}

fn tracked(receipt: Receipt) -> ReceiptLookup {
  ReceiptLookup { token: receipt.token, cutoff: receipt.sent_at, receipt }
}

test "a late reply about an earlier message gives no cutoff for this one" {
  var confirmed = Confirmed {}
  for token in [1, 2] { confirmed.add(token) }
  confirmed.hear(tracked(arrived(1, 100)))
  expect confirmed.line(arrived(7, 200), tracked(arrived(1, 100))) is none
}

test "a lost message keeps its first cutoff, and a tie counts as earlier" {
  var confirmed = Confirmed {}
  confirmed.add(1)
  for at in [100, 101] {
    confirmed.hear(ReceiptLookup { token: 1, receipt: none, cutoff: Moment.from_ms(at) })
  }

  expect confirmed.line(arrived(7, 100), none) is none
  expect confirmed.line(arrived(8, 101), none) == arrived(8, 101)
}

test "what's stored doesn't grow with the messages that arrive" {
  var confirmed = Confirmed {}
  for token in 0..100 {
    confirmed.add(token)
    if token != 40 { confirmed.hear(tracked(arrived(token, token))) }
  }

  expect confirmed.strays == [40]
}
