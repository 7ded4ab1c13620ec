// Her screen, which is a heading and two large buttons.
import icons { Icon }
import ../../share/route { Side }
import ../../src/answering
import ./answer_flow { Delivery, answer_flow }
import ./faces { Face }
import ./layout { Shell }
import ./route_marks { Arrow, RouteMarks }
import ./walk { Stage }

view InboxScreen() at "/inbox" in Shell {
  live inbox = await Server.answering.inbox()
  live flow = answer_flow(@inbox)

  <title>"Inbox ({@inbox.waiting.size})"</title>
  <main class="board">
    if @flow.delivery is some(delivery) {
      <DeliveryNote delivery={delivery}/>
    } else if @flow.stage is :idle {
      <div class="resting" role="status">
        <Icon name={icons.coffee}/>
        <h1>"Nothing is waiting"</h1>
        <p>"New questions appear here by themselves."</p>
      </div>
    } else {
      <Heading stage={@flow.stage} waiting={@inbox.waiting.size}/>
      <div class="pair">
        for side in Side.all {
          <button class="plain big {side.name}" on.click={@flow.press(side)}>
            <span class="face"><Face place={@flow.place} side={side}/></span>
            <span class="arrow"><Arrow side={side}/></span>
          </button>
        }
      </div>
      <footer class="row">
        <Trail flow={@flow}/>
      </footer>
    }
    if not @flow.problem.is_empty() {
      <p class="alert warning problem" role="alert">{@flow.problem}</p>
    }
  </main>
}

view Heading(stage: Stage, waiting: Int) {
  <div class="heading" aria-live="polite">
    match stage {
      :idle => {}
      :picking(_) => {
        <p>"{waiting.with_noun("question is", "questions are")} waiting"</p>
        <h1>"What will you take on?"</h1>
      }
      :choosing(question) => {
        <p>"{question.asker} asks"</p>
        <h1>{question.prompt}</h1>
      }
      :checking(question, reply) => {
        <p>{question.prompt}</p>
        <h1>"Tell {question.asker} “{reply}”?"</h1>
      }
      :reconsidering(question) => {
        <p>{question.prompt}</p>
        <h1>"Nothing was sent"</h1>
      }
    }
  </div>
}

// Her presses so far, and a way for a helper to undo the last one.
view Trail(flow: answer_flow) {
  live has_pressed = not flow.place.presses.is_empty()

  if @has_pressed or flow.stage is :choosing(_) {
    <button on.click={flow.back()}><Icon name={icons.undo_2}/>"Back"</button>
  }
  if @has_pressed { <RouteMarks route={flow.place.presses}/> }
}

view DeliveryNote(delivery: Delivery) {
  <div class="resting" class.delivered={delivery.is_sent} role="status">
    <Icon name={if delivery.is_sent { icons.circle_check } else { icons.send }}/>
    <h1>"“{delivery.reply}”"</h1>
    <p>
      if delivery.is_sent {
        "Sent to {delivery.asker}, and nobody else."
      } else {
        "Sending to {delivery.asker}…"
      }
    </p>
  </div>
}
