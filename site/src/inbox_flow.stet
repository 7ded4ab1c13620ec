// Keeps her place, and tells the server when she opens, leaves or answers a question, or sends a
// message. Her other presses stay on the page, so they never wait for the network.
import calls { CallError }
import notices
import ../../share/route { Side }
import ../../share/wording { Label }
import ../../src/answering { Inbox }
import ../../src/message_menu { Menu }
import ../../src/speaking
import ./receipt_line { note_confirmed }
import ./walk { Move, Walk }

// A message's words are left out, since they don't stay on her screen.
pub type Parcel = answer(Label) | message

pub data Delivery { parcel: Parcel, to: Text, is_sent: Bool = false }

pub helper inbox_flow(inbox: Inbox, menu: Menu) {
  var begun: Walk? = none
  var message_token = 0  // This tells the server that several tries are one message.
  pub var delivery: Delivery? = none
  pub var problem = ""

  live can_speak = not menu.people.is_empty()
  pub live place = Walk.resume(@begun, inbox, @can_speak)
  pub live stage = @place.stage()
  pub live has_buttons = @delivery is none and @stage is not :idle
  live has_begun = @place.menu is not none or not @place.presses.is_empty()
  pub live can_go_back = inbox.open is not none or @has_begun

  // Without this, her old presses would come back if another device opened the same question again.
  task forget_old_walk {
    restart on inbox.open?.id, @can_speak

    if @begun is some(begun) and not begun.fits(inbox, @can_speak) { @begun = none }
  }

  // So that stray presses don't add up to a message.
  task go_stale {
    run while @begun?.is_stale == false and @delivery is none
    restart on @begun

    await sleep(2m)
    if @begun is some(begun) { @begun = Walk { ..begun, is_stale: true } }
  }

  // It would otherwise seem to be about a later question. One that's about a reply stays, since it
  // says why that hasn't gone.
  task clear_old_problem {
    run while not @problem.is_empty() and not @place.is_checking()

    await sleep(20s)
    @problem = ""
  }

  // After a deploy, the server may refuse to send an old page her inbox, and she can't reload it.
  // This waits until that would lose none of her presses.
  task reload_when_outdated {
    run while notices.all.any(notice => notice.is_page_out_of_date)
      and @delivery is none
      and not @has_begun

    Nav.reload()
  }

  pub fn press(side: Side) { make(@place.press(side)) }
  pub fn back() { make(@place.back()) }

  // A refusal goes in `problem`, since she couldn't dismiss a notice.
  action make(move: Move) {
    skip if running

    @problem = ""
    await carry_out(move) catch error {
      if error.fault is some(:page_out_of_date) { Nav.reload() }
      @problem = error.message
      @delivery = none
      if error.kind is :invalid | :not_found { @begun = none }
    }
  }

  fn carry_out(move: Move) fails CallError {
    match move {
      :walk_on(presses) => {
        is_at_start = presses.is_empty() and @place.menu is none
        @begun = if is_at_start { none } else { @place.on_to(presses) }
        if @stage is :checking(:message(_), _) { @message_token = Random.below(1 << 50) }
        return
      }
      :start_message => {
        if not @can_speak { fail calls.invalid("There's nobody to tell.") }
        @begun = Walk { inbox, menu }
        return
      }
      :drop_message => {}
      :open(id) => await Server.answering.open(id)
      :leave(id) => await Server.answering.leave(id)
      :send(question, reply) => await deliver(
        Delivery { parcel: :answer(reply), to: question.asker },
        () => await Server.answering.answer(question.id, reply),
      )
      :tell(to, phrase) => {
        token = @message_token
        note_confirmed(token)
        await deliver(
          Delivery { parcel: :message, to: to.slot.label },
          () => await Server.speaking.send(token, to.id, phrase),
        )
      }
    }

    @begun = none
  }

  fn deliver(outgoing: Delivery, send: fn() fails CallError) fails CallError {
    @delivery = outgoing
    while not await try_to(send) {
      what = if outgoing.parcel is :message { "message" } else { "answer" }
      @problem = "There's no connection. Your {what} will go by itself when it's back."
      await sleep(5s)
    }

    @problem = ""
    @delivery = Delivery { ..outgoing, is_sent: true }

    // A press that was already on its way is dropped here, and doesn't open the next question.
    await sleep(2s)
    @delivery = none
  }
}

// Returns false if the server wasn't heard from. Another try is safe even if this one was saved,
// since a question is only ever answered once, and a message's token is only ever used once.
fn try_to(send: fn() fails CallError) -> Bool fails CallError {
  await send() catch error {
    if error.kind is :unreachable | :uncertain and error.fault is none { return false }
    fail error
  }

  true
}
