// The line on her inbox that shows a message's receipt: who it went to, and any acknowledgment.
//
// She mustn't take an earlier message's "On my way" for a later one's. But the server only knows of
// the messages that have reached it, and her last may still be waiting, or be lost. So:
// 1. As she confirms a message, this device notes its token, and any earlier receipt goes.
// 2. The page looks that token up on the server, in src/receipts.stet, and shows its receipt once
//    it has arrived. The lookup also gives the note a cutoff time.
// 3. A message that arrives after the cutoff takes the line, since it's a later one from another of
//    her devices. The exception is one of this device's own that was only slow to arrive.
// A device that has noted nothing just shows her latest receipt.
import json { Json }
import storage
import ../../src/receipts { Receipt, ReceiptLookup }
import ../../src/speaking

// It has no names or words. The cutoff is by the server's clock, since her device's may be wrong.
data ReceiptNote {
  token: Int? = none,      // the last message that she confirmed on this device
  cutoff: Moment? = none,  // What reaches the server after this is later than that one.
  // These weren't seen to arrive, so they may yet come after the cutoff.
  unarrived: List<Int> = [],
}

// "strays" here, and "confirmed" below, are the names that her browser has already saved under.
ReceiptNote is Json { unarrived as "strays" }

// This area outlasts a crash and a sign-out. She couldn't dismiss a notice.
live saved_note = storage.slot("confirmed", ReceiptNote {}, area: :unsent, shows_notice: false)

// ## 1. She confirms a message

pub fn note_confirmed(token: Int) { @saved_note.change(it => it.add(token)) }

fn ReceiptNote.add(edit self, token: Int) {
  // Whatever the server has said so far, no other message has the line now.
  claim every latest: Receipt? {
    every lookup: ReceiptLookup? {
      if @receipt_to_show(latest, lookup) is some(shown) { shown.token == token }
    }
  }

  claim @unarrived.has(token) and every earlier in old @unarrived { @unarrived.has(earlier) }

  (@token, @cutoff) = (token, none)
  @unarrived.push(token)
}

// ## 2. The server says what has become of it

// A message that's lost never arrives, so its cutoff is the first that the server gives.
fn ReceiptNote.hear(edit self, lookup: ReceiptLookup) {
  claim @token == old @token
  claim every earlier in old @unarrived { earlier == @token or @unarrived.has(earlier) }

  if @token != lookup.token { return }
  has_arrived = lookup.receipt is not none
  if has_arrived or @cutoff is none { @cutoff = lookup.cutoff }
  if has_arrived { @unarrived.retain(token => token != lookup.token) }
}

// ## 3. The line shows its receipt, or a later message's

fn ReceiptNote.receipt_to_show(self, latest: Receipt?, lookup: ReceiptLookup?) -> Receipt? {
  claim if @token is some(token) and result is some(shown) and shown.token != token {
    @cutoff is some(cutoff) and shown.sent_at > cutoff and not @unarrived.has(shown.token)
  }

  claim if @token is some(token) and lookup?.receipt?.token == token { result is not none }

  token = @token else return copy latest
  if latest is some(receipt)
      and @cutoff is some(cutoff)
      and receipt.sent_at > cutoff
      and not @unarrived.has(receipt.token) {
    return copy receipt
  }

  own = try lookup?.receipt
  if own.token == token { copy own } else { none }
}

pub view ReceiptLine(latest: Receipt?) {
  <p class="receipt" role="status">
    if @saved_note.value.token is some(token) {
      <NotedReceipt key={token} token={token} latest={latest}/>
    } else {
      <ReceiptText receipt={latest}/>
    }
  </p>
}

// Its query is new for each message, so no result dates from before she confirmed that.
view NotedReceipt(token: Int, latest: Receipt?) {
  live lookup = Server.speaking.track(token)

  task listen {
    restart on @lookup, @saved_note.value

    heard = @lookup else return
    @saved_note.change(it => it.hear(heard))
  }

  <ReceiptText receipt={@saved_note.value.receipt_to_show(latest, @lookup)}/>
}

view ReceiptText(receipt: Receipt?) {
  if receipt is some(shown) {
    <span class="to">"Your message went to {shown.to}"</span>
    if shown.acknowledgment is some(given) { <b class="badge success">{given.label}</b> }
  }
}
