// These call the server directly, as anyone could.
import tasks
import server/scenarios { anonymous, kill, start, wait }
import ./asking
import ./helpers/household { joined, signed_in }
import ./helpers/questions { ask_dinner, ask_with, reply_to }
import ./main { play }

with scenarios

fn presses(question: WaitingQuestion) -> Text {
  question.slots.map(slot => "{slot.label} {slot.route.size}").join(", ")
}

test "an answer goes to the one who asked, and makes that reply easier whoever asks next" {
  play(() => {
    (maya, mum, dad) = (signed_in("maya"), joined("mum"), joined("dad"))
    reply_to(maya, ask_dinner(mum), "Pasta")
    _ = ask_with(dad, "whats for dinner", ["Soup", "Eggs", "pasta"])
    _ = ask_with(dad, "What's for lunch?", ["Soup", "Eggs", "Pasta"])

    expect mum.send(Server.asking.mine())[0].progress is :answered("Pasta", _)
    expect dad.send(Server.asking.mine()).map(it => it.progress is :waiting(_)) == [true, true]
    expect maya.send(Server.answering.inbox()).waiting.map(presses)
      == ["pasta 1, Soup 2, Eggs 3, None of these 3", "Soup 2, Eggs 2, Pasta 2, None of these 2"]
  })
}

test "nobody else can see her inbox, or open, leave or answer a question" {
  play(() => {
    mum = joined("mum")
    id = ask_dinner(mum)
    signed_in("maya").send(Server.answering.open(id))
    expect anonymous().send(Server.answering.answer(id, "Soup")) fails e and e.kind is :signed_out
    for other in [mum, signed_in("admin")] {
      expect other.send(Server.answering.inbox()) fails e and e.kind is :forbidden
      expect other.send(Server.answering.open(id)) fails e and e.kind is :forbidden
      expect other.send(Server.answering.leave(id)) fails e and e.kind is :forbidden
      expect other.send(Server.answering.answer(id, "Soup")) fails e and e.kind is :forbidden
    }
  })
}

test "she answers a question once, while it's open, with one of its choices" {
  play(() => {
    (maya, id, other_id) = (signed_in("maya"), ask_dinner(joined("mum")), ask_dinner(joined("dad")))
    expect maya.send(Server.answering.answer(id, "Soup")) fails e
      and e.message == "That question isn't open any more."
    expect reply_to(maya, id, "Cake") fails e and e.message == "That isn't one of the choices."
    expect reply_to(maya, other_id, "Soup") fails e
      and e.message == "You have another question open."
    reply_to(maya, id, "None of these")
    expect reply_to(maya, id, "Soup") fails e
      and e.message == "You've already answered that question."
  })
}

test "the open question stays as it is through new questions, its deadline and a restart" {
  play(() => {
    (maya, id) = (signed_in("maya"), ask_dinner(joined("mum")))
    maya.send(Server.answering.open(id))
    as_opened = maya.send(Server.answering.inbox()).open
    expect as_opened?.id == id

    late_id = ask_dinner(joined("dad"))
    wait(25h)
    kill()
    start([])
    expect maya.send(Server.answering.inbox()) == Inbox { open: as_opened, waiting: [] }
    maya.send(Server.answering.answer(id, "Soup"))
    expect reply_to(maya, late_id, "Soup") fails e
      and e.message == "That question has run out of time."
  })
}

test "a question that she left for later catches up with what she has said since" {
  play(() => {
    (maya, id) = (signed_in("maya"), ask_dinner(joined("mum")))
    maya.send(Server.answering.open(id))
    maya.send(Server.answering.leave(id))
    reply_to(maya, ask_dinner(joined("dad")), "Pasta")
    maya.send(Server.answering.open(id))
    expect maya.send(Server.answering.inbox()).open.map(presses)
      == "Pasta 1, Soup 3, Fish 3, Curry 3, None of these 3"
  })
}

test "an answer is counted once, even if the server crashes or its disk fails" {
  play(() => {
    (maya, mum) = (signed_in("maya"), joined("mum"))
    id = ask_dinner(mum)
    maya.send(Server.answering.open(id))
    same_call = maya.with_header("idempotency-key", "her-answer")
    _ = simulate(() => same_call.post_call(Server.answering.answer(id, "Pasta")))
    same_call.send(Server.answering.answer(id, "Pasta"))

    _ = ask_dinner(mum)
    favorite = copy maya.send(Server.answering.inbox()).waiting[0].slots[0]
    expect favorite.label == "Pasta" and favorite.times == 1
  })
}

test "if two of her devices answer at once, just one answer is delivered and counted" {
  play(() => {
    (maya, mum) = (signed_in("maya"), joined("mum"))
    id = ask_dinner(mum)
    maya.send(Server.answering.open(id))
    simulate(only: [], () => {
      replies: List<Label> = ["Fish", "Pasta"]
      won = tasks.map_index(
        2,
        i => maya.post_call(Server.answering.answer(id, replies[i])).status() == 200,
      )
      expect won[0] != won[1]

      winner = replies[if won[0] { 0 } else { 1 }]
      expect mum.send(Server.asking.mine())[0].progress is :answered(reply, _) and reply == winner
      _ = ask_dinner(mum)
      slots = copy maya.send(Server.answering.inbox()).waiting[0].slots
      expect slots.all(slot => slot.times == if slot.label == winner { 1 } else { 0 })
    })
  })
}

test "her favorite is still easiest when a phone has typed the question's spaces and quotes" {
  play(() => {
    (maya, mum) = (signed_in("maya"), joined("mum"))
    reply_to(maya, ask_with(mum, "Which 'toon?", ["Up", "Toy Story"]), "Toy Story")
    _ = ask_with(mum, "Which ‘toon\u{a0}?", ["Up", "Toy\u{a0}Story"])
    easiest = copy maya.send(Server.answering.inbox()).waiting[0].slots[0]
    expect easiest.label.starts_with("Toy") and easiest.times == 1
  })
}
