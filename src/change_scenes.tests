// What's on her buttons can change without her. A press that she meant for one thing must never be
// taken for another.
import test_tabs
import server/scenarios { becomes_true, wait }
import ../share/route { Side }
import ./answering
import ./asking
import ./helpers/household { family, joined, signed_in }
import ./helpers/questions { ask_with, latest_reply, reply_to }
import ./helpers/screen { halves, heading, press, receipt }
import ./helpers/telling { tell }
import ./main { play }
import ./messages

with scenarios, test_tabs

test "pressing again for a question that's slow to open doesn't answer it" {
  play(() => {
    mum = joined("mum")
    _ = ask_with(mum, "Tea?", ["Yes", "No"])
    tab = signed_in("maya").open_tab("/inbox")
    tab.set_network(:offline)
    press(tab, [:right])
    wait(3s)
    expect heading(tab) == "What will you take on?"

    tab.key_down("right")
    tab.set_network(:ok)
    wait(2500ms)
    tab.key_up("right")
    wait(1m)
    expect latest_reply(mum) is none and heading(tab) == "Tea?"
  })
}

type Change = asked | taken_back | opened_elsewhere | left_elsewhere | answered_elsewhere

test "a press that began before her buttons changed, or just as they did, does nothing" {
  set_time_limit(5m)
  (change, side) = (Change.all[each(0..5)], each(Side.left, :right))
  began_before = each(true, false)
  play(() => {
    (maya, mum, dad) = (signed_in("maya"), joined("mum"), joined("dad"))
    ids = ["One?", "Two?", "Three?"].map(prompt => ask_with(mum, prompt, ["Yes", "No"]))
    if change is :left_elsewhere | :answered_elsewhere { maya.send(Server.answering.open(ids[0])) }
    tab = maya.open_tab("/inbox")
    wait(1s)
    earlier = halves(tab)
    if began_before { tab.key_down(side.name) }
    match change {
      :asked => _ = ask_with(dad, "Four?", ["Yes", "No"])
      :taken_back => mum.send(Server.asking.take_back(ids[0]))
      :opened_elsewhere => maya.send(Server.answering.open(ids[0]))
      :left_elsewhere => maya.send(Server.answering.leave(ids[0]))
      :answered_elsewhere => reply_to(maya, ids[0], "No")
    }

    expect becomes_true(2s, () => halves(tab) != earlier)
    later = halves(tab)
    if began_before { wait(500ms) } else { tab.key_down(side.name) }
    tab.key_up(side.name)
    expect halves(tab) == later

    wait(1s)
    tab.press(side.name)
    expect halves(tab) != later
  })
}

test "a tremor after the press that brings her back to her inbox does nothing" {
  play(() => {
    (maya, mum) = (signed_in("maya"), joined("mum"))
    maya.send(Server.answering.open(ask_with(mum, "Tea?", ["Yes", "No"])))
    tab = maya.open_tab("/favorites")
    tab.press("enter")
    wait(150ms)
    tab.press("enter")
    wait(1m)
    expect latest_reply(mum) is none and heading(tab) == "Tea?"
  })
}

test "one press last night doesn't hide this morning's question" {
  play(() => {
    mum = joined("mum")
    for prompt in ["One?", "Two?", "Three?"] { _ = ask_with(mum, prompt, ["Yes", "No"], :hour) }
    tab = signed_in("maya").open_tab("/inbox")
    press(tab, [each(Side.left, :right)])
    wait(61m)
    expect heading(tab) == "Nothing is waiting"
    _ = ask_with(mum, "Toast?", ["Yes", "No"])
    wait(5s)
    expect halves(tab) == "Say something | Toast?"
  })
}

test "a refusal isn't left standing under a later question" {
  play(() => {
    mum = joined("mum")
    ids = ["One?", "Two?", "Three?"].map(prompt => ask_with(mum, prompt, ["Yes", "No"], :hour))
    tab = signed_in("maya").open_tab("/inbox")
    press(tab, [:right])
    mum.send(Server.asking.take_back(ids[0]))
    press(tab, [:left])
    expect tab.is_visible("That question was taken back.")

    wait(2h)
    _ = ask_with(mum, "Toast?", ["Yes", "No"])
    wait(5s)
    expect halves(tab) == "Say something | Toast?"
      and not tab.is_visible("That question was taken back.")
  })
}

test "a press that's under way as a helper goes back does nothing" {
  play(() => {
    _ = ask_with(joined("mum"), "Film?", ["Up", "Coco", "Soul"])
    tab = signed_in("maya").open_tab("/inbox")
    press(tab, [:right, :left])
    wait(1s)
    tab.key_down("right")
    tab.press("escape")
    wait(1s)
    tab.key_up("right")
    expect halves(tab) == "Up, Coco | Soul, None of these"
  })
}

test "a press that's under way still counts if an acknowledgment comes, or someone joins" {
  (is_open, reached) = each((false, "Who will you tell?"), (true, "Tell Mum “Yes”?"))
  play(() => {
    home = family()
    tell(home.maya, home.dad_id, "I need help")
    if is_open {
      home.maya.send(Server.answering.open(ask_with(home.mum, "Tea?", ["Yes", "No"])))
    }

    tab = home.maya.open_tab("/inbox")
    wait(1s)
    tab.key_down("right")
    home.dad.send(Server.messages.acknowledge(0, :seen))
    _ = joined("Gran")
    wait(2500ms)
    expect receipt(tab) == "Your message went to Dad: Seen"
    tab.key_up("right")
    expect heading(tab) == reached
  })
}
