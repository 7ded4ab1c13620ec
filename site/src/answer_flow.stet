// Keeps her place, and tells the server when she opens, leaves or answers a question. Her other
// presses stay on the page, so they never wait for the network.
import calls { CallError }
import ../../share/route { Side }
import ../../share/wording { Label }
import ../../src/answering { Inbox, WaitingQuestion }
import ./walk { Move, Walk }

pub data Delivery { reply: Label, asker: Text, is_sent: Bool = false }

pub helper answer_flow(inbox: Inbox) {
  var begun: Walk? = none
  pub var delivery: Delivery? = none
  pub var problem = ""

  pub live place = Walk.resume(@begun, inbox)
  pub live stage = @place.stage()
  pub live can_go_back = inbox.open is not none or not @place.presses.is_empty()

  // Without this, her old presses would come back if another device opened the same question again.
  task forget_old_walk {
    restart on inbox.open?.id

    if @begun is some(begun) and not begun.fits(inbox) { @begun = none }
  }

  // It would otherwise seem to be about a later question. One that's about a reply stays, since it
  // says why that hasn't gone.
  task clear_old_problem {
    run while not @problem.is_empty() and @stage is not :checking(_, _)

    await sleep(20s)
    @problem = ""
  }

  pub fn press(side: Side) { make(@place.press(side)) }
  pub fn back() { make(@place.back()) }

  // A refusal goes in `problem`, since she couldn't dismiss a notice.
  action make(move: Move) {
    skip if running

    @problem = ""
    await carry_out(move) catch error {
      if error.fault is some(:page_out_of_date) { Nav.reload() }
      @problem = error.message
      @delivery = none
      if error.kind is :invalid | :not_found { @begun = none }
    }
  }

  fn carry_out(move: Move) fails CallError {
    match move {
      :walk_on(presses) => {
        @begun = if presses.is_empty() { none } else { Walk { ..@place, presses } }
        return
      }
      :open(id) => await Server.answering.open(id)
      :leave(id) => await Server.answering.leave(id)
      :send(question, reply) => await deliver(question, reply)
    }

    @begun = none
  }

  fn deliver(question: WaitingQuestion, reply: Label) fails CallError {
    @delivery = Delivery { reply, asker: question.asker }
    while not await try_to_answer(question.id, reply) {
      @problem = "There's no connection. Your answer will go by itself when it's back."
      await sleep(5s)
    }

    @problem = ""
    @delivery = Delivery { reply, asker: question.asker, is_sent: true }

    // A press that was already on its way is dropped here, and doesn't open the next question.
    await sleep(2s)
    @delivery = none
  }
}

// Returns false if the server wasn't heard from. Another try is safe even if this one was saved,
// since a question is only ever answered once.
fn try_to_answer(id: Str, reply: Label) -> Bool fails CallError {
  await Server.answering.answer(id, reply) catch error {
    if error.kind is :unreachable | :uncertain and error.fault is none { return false }
    fail error
  }

  true
}
