// Her messages, as the person they went to sees them.
import tab
import widgets/relative_time { RelativeTime }
import ../../share/acknowledgment { Acknowledgment }
import ../../src/messages { Received }

pub view NewMessages(her_name: Str, received: [Received]) {
  live unread = received.filter(message => message.acknowledgment is none)

  <div class="new-messages" aria-live="polite" tabindex="-1">
    for message in @unread {
      <article class="card">
        <div>
          <p class="muted">
            "From {her_name}, " <RelativeTime at={message.sent_at} is_past={true}/>
          </p>
          <p class="phrase">{message.phrase}</p>
        </div>
        <div class="row">
          for acknowledgment in Acknowledgment.all {
            <button
              class.primary={acknowledgment is :on_my_way}
              aria-label="{acknowledgment.label}: {message.phrase}"
              on.click={await Server.messages.acknowledge(message.number, acknowledgment)}
            >
              {acknowledgment.label}
            </button>
          }
        </div>
      </article>
    }
  </div>
}

pub view MessageHistory(received: [Received]) {
  <hgroup><h2>"Her messages to you"</h2><p>"Only you are shown these."</p></hgroup>
  if received.is_empty() { <p class="empty">"She hasn't sent you any yet."</p> }
  <ul class="list messages">
    for message in received {
      <li>
        <div>
          <b>{message.phrase}</b>
          <small><RelativeTime at={message.sent_at} is_past={true}/></small>
        </div>
        if message.acknowledgment is some(given) {
          <span class="badge">{given.label}</span>
        } else {
          <span class="badge warning">"New"</span>
        }
      </li>
    }
  </ul>
}

// This takes the place of the screen's own title.
pub view NewMessagesTitle(her_name: Str) {
  live received = Server.messages.mine()
  live count = @received?.count(message => message.acknowledgment is none) else 0

  // A hidden tab doesn't follow changes, and that's when its title matters most.
  task refresh_while_hidden {
    run while not tab.visible

    loop {
      await sleep(10s)
      Server.refresh()
    }
  }

  if @count > 0 { <title>"({@count}) New from {her_name}"</title> }
}
