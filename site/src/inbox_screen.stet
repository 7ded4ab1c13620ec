// Her screen, which is a heading and two large buttons.
import icons { Icon }
import notices { Notices }
import ../../share/route { Side }
import ../../src/answering { WaitingQuestion }
import ../../src/preferences
import ../../src/speaking
import ./inbox_flow { Delivery, inbox_flow }
import ./faces { Face }
import ./keys
import ./layout { Shell }
import ./receipt_line { ReceiptLine }
import ./route_marks { Arrow, RouteMarks }
import ./switches { Pointer, switches }
import ./text_fit { room_for, text_scale }
import ./walk { Errand, Stage }

view InboxScreen() at "/inbox" in Shell {
  live inbox = await Server.answering.inbox()
  live pace = await Server.preferences.pace()
  live menu = await Server.speaking.menu()
  live latest = await Server.speaking.latest()
  live flow = inbox_flow(@inbox, @menu)
  live input = switches(@pace, @flow)

  <title>"Inbox ({@inbox.waiting.size})"</title>
  <main id={keys.focus_id} class="board" tabindex="0" autofocus>
    <ReceiptLine latest={@latest}/>
    if @flow.delivery is some(delivery) {
      <DeliveryNote delivery={delivery}/>
    } else if @flow.stage is :idle {
      <div class="resting" role="status">
        <Icon name={icons.coffee}/>
        <h1>"Nothing is waiting"</h1>
        <p>"New questions appear here by themselves."</p>
      </div>
    } else {
      <Heading stage={@flow.stage} waiting={@inbox.waiting}/>
    }

    // A button that was removed from under her finger would never hear it lift.
    if @flow.has_buttons or @input.is_any_down {
      <div class="pair" hidden={not @flow.has_buttons}>
        for side in Side.all {
          <BigButton side={side} input={@input}><Face place={@flow.place} side={side}/></BigButton>
        }
      </div>
    }
    if @flow.has_buttons {
      <footer class="row">
        <Trail flow={@flow}/>
        // Nothing is sent while she has a button down, since she may be saying no.
        if @flow.place.sends_by_waiting()
            and not @input.is_any_down
            and @flow.problem.is_empty()
            and @pace.sending.seconds is some(seconds) {
          <Countdown seconds={seconds} on.end={@flow.press(:right)}/>
        } else if @flow.can_go_back and @pace.holding.seconds is some(seconds) {
          <p class="muted end">"Hold a button for {seconds} seconds to go back"</p>
        }
      </footer>
    }
    if not @flow.problem.is_empty() {
      <p class="alert warning problem" role="alert">{@flow.problem}</p>
    }

    // Left to themselves, these would lie over her buttons.
    <div class="notices"><Notices/><Notices status/></div>
  </main>
}

// A press belongs to the button that it landed on, wherever her hand has slid to when it lifts. The
// empty `on.pointermove` is what makes the button follow it.
view BigButton(side: Side, input: switches, children: view()) {
  <button
    class="plain big {side.name}"
    class.held={input.held == side}
    data-allow-double-press=""
    tabindex="-1"
    on.pointerdown={input.pointer_down(Pointer.of(event), side)}
    on.pointermove={}
    on.pointerup={input.pointer_up(Pointer.of(event))}
    on.pointercancel={input.cancel(Pointer.of(event))}
    on.lostpointercapture={input.cancel(Pointer.of(event))}
    on.contextmenu.prevent={}
    on.click={if event.click_count == 0 { input.click(side) }}
  >
    <span class="face"><span>children()</span></span>
    <span class="arrow"><Arrow side={side}/></span>
  </button>
}

// The room above her buttons, in letters of the large line. Those of the small line take half.
const heading_room = 85

const message_title = "Say something"
const message_prompt = "What will you tell"

fn room_for_heading(stage: Stage) -> Int {
  match stage {
    :idle | :picking(_) | :choosing_person => 0
    :choosing(:answer(question)) => room_for(question.prompt) + room_for(question.asker) / 2
    :choosing(:message(to)) => room_for(to.slot.label) + room_for(message_prompt)
    :checking(errand, words) => room_for(errand.recipient()) + room_for(words) + room_above(errand)
    :reconsidering(errand) => room_above(errand)
  }
}

fn room_above(errand: Errand) -> Int {
  if errand is :answer(question) { room_for(question.prompt) / 2 } else { 0 }
}

fn line_above(errand: Errand) -> Text {
  if errand is :answer(question) { question.prompt } else { message_title }
}

view Heading(stage: Stage, waiting: [WaitingQuestion]) {
  live scale = text_scale(room_for_heading(stage), heading_room)

  <div class="heading" aria-live="polite" style.--scale={F64(@scale) / 100.0}>
    match stage {
      :idle => {}
      :picking([:say_something]) => {
        <p>"New questions appear here by themselves."</p>
        <h1>"Nothing is waiting"</h1>
      }
      :picking(_) => {
        <p>"{waiting.size.with_noun("question is", "questions are")} waiting"</p>
        <h1>"What will you take on?"</h1>
      }
      :choosing_person => {
        <p>{message_title}</p>
        <h1>"Who will you tell?"</h1>
      }
      :choosing(:message(to)) => {
        <p>{message_title}</p>
        <h1>"{message_prompt} {to.slot.label}?"</h1>
      }
      :choosing(:answer(question)) => {
        others = waiting.count(other => other.id != question.id)
        <p>
          <span>"{question.asker} asks"</span>
          if others > 0 { <span class="badge">"{others} more waiting"</span> }
        </p>
        <h1>{question.prompt}</h1>
      }
      :checking(errand, words) => {
        <p>{line_above(errand)}</p>
        <h1>"Tell {errand.recipient()} “{words}”?"</h1>
      }
      :reconsidering(errand) => {
        <p>{line_above(errand)}</p>
        <h1>"Nothing was sent"</h1>
      }
    }
  </div>
}

// Her presses so far, and a way for a helper to undo the last one.
view Trail(flow: inbox_flow) {
  if flow.can_go_back {
    <button tabindex="-1" aria-keyshortcuts="Escape" on.click={flow.back()}>
      <Icon name={icons.undo_2}/>"Back"
    </button>
  }
  if not flow.place.presses.is_empty() {
    <span class="wide-only"><RouteMarks route={flow.place.presses}/></span>
  }
}

view Countdown(seconds: Int, on.end) {
  var elapsed = 0

  task count {
    while @elapsed < seconds {
      await sleep(1s)
      @elapsed += 1
    }

    on.end()
  }

  <p class="countdown end" role="timer">
    "Just wait, and it sends in {seconds - @elapsed}"
    <progress max={seconds} value={@elapsed} aria-hidden="true"></progress>
  </p>
}

view DeliveryNote(delivery: Delivery) {
  <div class="resting" class.delivered={delivery.is_sent} role="status">
    <Icon name={if delivery.is_sent { icons.circle_check } else { icons.send }}/>
    <h1>
      match delivery.parcel {
        :answer(reply) => "“{reply}”"
        :message => "Your message"
      }
    </h1>
    <p>
      if delivery.is_sent {
        "Sent to {delivery.to}, and nobody else."
      } else {
        "Sending to {delivery.to}…"
      }
    </p>
  </div>
}
