// What she's told of a message that has reached the server. site/src/receipt_line.stet says which
// receipt her inbox shows, and why.
import ../share/acknowledgment { Acknowledgment }
import ./access
import ./access { Answerer }
import ./account
import ./rows { Message }
import ./state { State }

// It doesn't have the words, since others may see her screen.
pub data Receipt { token: Int, to: Text, sent_at: Moment, acknowledgment: Acknowledgment? }

const receipt_time = 1h

fn receipt_for(db: State, found: (Text, Message)?, now: Moment) -> Receipt? {
  (to, Message { token, sent_at, acknowledgment, .. }) = try found
  if sent_at + receipt_time <= now { return none }
  Receipt { token, to: account.name_of(db, to), sent_at, acknowledgment }
}

// This is for the last message to arrive, from any of her devices.
pub fn latest(db: State, her: Answerer, now: Moment) -> Receipt? {
  receipt_for(db, access.latest_message(db, her), now)
}

// What has become of the message with this token. The `cutoff` is when it arrived, or if it hasn't,
// when her latest did.
pub data ReceiptLookup { token: Int, receipt: Receipt?, cutoff: Moment }

pub fn look_up(db: State, her: Answerer, now: Moment, token: Int) -> ReceiptLookup {
  found = access.message_with_token(db, her, token)
  cutoff = found?.1.sent_at else access.latest_message(db, her)?.1.sent_at else Moment.from_ms(0)
  ReceiptLookup { token, receipt: receipt_for(db, found, now), cutoff }
}
