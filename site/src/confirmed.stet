// Which message her inbox may give news of. The server only knows those that have reached it, so
// each device remembers what she has confirmed there.
import json { Json }
import ../../src/receipts { Receipt, ReceiptLookup }

// It has no names or words. The cutoff is by the server's clock, since her device's may be wrong.
pub data Confirmed {
  token: Int? = none,      // the last message that she confirmed
  cutoff: Moment? = none,  // What reaches the server after this is later than that one.
  strays: List<Int> = [],  // These weren't seen to arrive, so they may yet come after the cutoff.
}

pub Confirmed is Json

pub fn Confirmed.add(edit self, token: Int) {
  // Whatever the server has said so far, no other message has the line now.
  claim every latest: Receipt? {
    every tracking: ReceiptLookup? {
      if @line(latest, tracking) is some(shown) { shown.token == token }
    }
  }

  claim @strays.has(token) and every stray in old @strays { @strays.has(stray) }

  (@token, @cutoff) = (token, none)
  @strays.push(token)
}

// A message that's lost never arrives, so its cutoff is the first that the server gives.
pub fn Confirmed.hear(edit self, tracking: ReceiptLookup) {
  claim @token == old @token
  claim every stray in old @strays { stray == @token or @strays.has(stray) }

  if @token != tracking.token { return }
  has_arrived = tracking.receipt is not none
  if has_arrived or @cutoff is none { @cutoff = tracking.cutoff }
  if has_arrived { @strays.retain(stray => stray != tracking.token) }
}

// Her latest message has the line if it's a later one, from another device.
pub fn Confirmed.line(self, latest: Receipt?, tracking: ReceiptLookup?) -> Receipt? {
  claim if @token is some(token) and result is some(shown) and shown.token != token {
    @cutoff is some(cutoff) and shown.sent_at > cutoff and not @strays.has(shown.token)
  }

  claim if @token is some(token) and tracking?.receipt?.token == token { result is not none }

  token = @token else return copy latest
  if latest is some(receipt)
      and @cutoff is some(cutoff)
      and receipt.sent_at > cutoff
      and not @strays.has(receipt.token) {
    return copy receipt
  }

  own = try tracking?.receipt
  if own.token == token { copy own } else { none }
}
