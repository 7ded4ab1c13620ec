// The line on her inbox that says where her message went, and what came of it.
import storage
import ../../src/receipts { Receipt }
import ../../src/speaking
import ./confirmed { Confirmed }

// This area outlasts a crash and a sign-out. She couldn't dismiss a notice.
live saved = storage.slot("confirmed", Confirmed {}, area: :unsent, shows_notice: false)

pub fn note_confirmed(token: Int) { @saved.change(it => it.add(token)) }

pub view ReceiptLine(latest: Receipt?) {
  <p class="receipt" role="status">
    if @saved.value.token is some(token) {
      <Tracked key={token} token={token} latest={latest}/>
    } else {
      <News receipt={latest}/>
    }
  </p>
}

// Its query is new for each message, so no result dates from before she confirmed that.
view Tracked(token: Int, latest: Receipt?) {
  live tracking = Server.speaking.track(token)

  task listen {
    restart on @tracking, @saved.value

    heard = @tracking else return
    @saved.change(it => it.hear(heard))
  }

  <News receipt={@saved.value.line(latest, @tracking)}/>
}

view News(receipt: Receipt?) {
  if receipt is some(shown) {
    <span class="to">"Your message went to {shown.to}"</span>
    if shown.acknowledgment is some(given) { <b class="badge success">{given.label}</b> }
  }
}
