// Making a message with her two buttons, played against the real server.
import calls { Edit }
import test_tabs { css }
import server/scenarios { checkpoint, set_peer, start, wait }
import ../share/pace { Pace }
import ../share/route { Side }
import ./answering
import ./asking
import ./helpers/household { family, id_of, invited, signed_in }
import ./helpers/questions { ask_with }
import ./helpers/screen { halves, heading, make_message, pick, press }
import ./helpers/telling { counts, heard_by, mails_to, teach_messages }
import ./main { play }
import ./people
import ./preferences

with scenarios, test_tabs

test "with nothing waiting, four presses and a wait tell Dad that she needs help" {
  play(() => {
    home = family()
    (tab, dads_tab, mums_tab) =
      (home.maya.open_tab("/"), home.dad.open_tab("/"), home.mum.open_tab("/"))
    (mums_screen, since) = (mums_tab.screen(), checkpoint())
    expect heading(tab) == "Nothing is waiting" and tab.is_visible("Either button starts it")
    press(tab, [each(Side.left, :right)])
    expect heading(tab) == "Who will you tell?" and halves(tab) == "Mum | Dad"
    expect pick(tab, "Dad") == 1 and heading(tab) == "What will you tell Dad?"
    expect pick(tab, "I need help") == 2 and heading(tab) == "Tell Dad “I need help”?"

    wait(7500ms)
    expect heard_by(home.dad).is_empty()
    wait(1s)
    expect tab.is_visible("Sent to Dad, and nobody else.") and not tab.screen().contains("help")
    expect dads_tab.texts(css(".phrase")) == ["I need help"] and dads_tab.title().starts_with("(1)")
    wait(3s)
    expect heading(tab) == "Nothing is waiting" and counts(home.maya) == "Dad 1, I need help 1"
    expect mails_to("dad", since) == 1 and mails_to("admin", since) == 0
    expect mums_tab.screen() == mums_screen and mums_tab.title() == "Ask Maya"
  })
}

test "beside one question, left starts a message and right opens the question" {
  play(() => {
    home = family()
    _ = ask_with(home.mum, "Dinner?", ["Soup", "Fish"])
    tab = home.maya.open_tab("/inbox")
    expect tab.texts(css(".from")) == ["1 press to start", "Mum · 1 press to open"]
    (side, reached) = each((Side.left, "Who will you tell?"), (Side.right, "Dinner?"))
    press(tab, [side])
    expect heading(tab) == reached

    // She leaves an open question first.
    expect tab.is_visible("Say something") == (side is :left)
  })
}

test "“Say something” is dealt as the oldest question, and stays while questions go" {
  (first, second, is_taken_back, reached) = each(
    (Side.left, Side.left, false, "Who will you tell?"),
    (Side.left, Side.right, false, "Film?"),
    (Side.right, Side.left, false, "Dinner?"),
    (Side.left, Side.left, true, "Who will you tell?"),
  )
  play(() => {
    home = family()
    ids = ["Dinner?", "Film?", "Drink?"].map(prompt => ask_with(home.mum, prompt, ["Yes", "No"]))
    tab = home.maya.open_tab("/inbox")
    expect halves(tab) == "Say something, Film? | Dinner?, Drink?"
    expect tab.texts(css(".from")).count(text => text.contains("2 presses to")) == 4
    press(tab, [first])
    if is_taken_back {
      home.mum.send(Server.asking.take_back(ids[1]))
      wait(115s)
      expect halves(tab) == "Say something | Film?"
    }

    press(tab, [second])
    expect heading(tab) == reached
  })
}

test "“Say something” isn't offered if there's nobody to tell" {
  play(() => {
    home = family()
    home.mum.send(Server.people.set_role(id_of(home.mum, "maya"), :organizer))
    tab = home.maya.open_tab("/inbox")
    for id in [copy home.mum_id, copy home.dad_id] {
      home.maya.send(Server.people.set_disabled(id, true))
    }

    wait(5s)
    tab.press("space")
    expect heading(tab) == "Nothing is waiting" and tab.count(css(".big")) == 0
  })
}

test "with one person to tell she goes straight to the phrases, and confirms who it's for" {
  play(() => {
    home = family()
    home.mum.send(Server.people.set_disabled(home.dad_id, true))
    tab = home.maya.open_tab("/inbox")
    press(tab, [:left])
    expect pick(tab, "I need help") == 2 and heading(tab) == "Tell Mum “I need help”?"
    press(tab, [:right])
    expect heard_by(home.mum) == ["I need help"]
  })
}

test "her buttons follow what she has sent" {
  play(() => {
    home = family()
    teach_messages(home)
    tab = home.maya.open_tab("/inbox")
    press(tab, [:left])
    expect halves(tab) == "Gran | Dad, Mum"
    expect tab.name_of(css(".big.right .tile:last-child .marks")) == "right, right"
    expect pick(tab, "Mum") == 2
    expect tab.name_of(css(".big.right .tile:first-child .marks")) == "right, left"
    expect pick(tab, "Come and talk") == 3
  })
}

test "nothing that others do moves her buttons, and she's told if the person has been disabled" {
  play(() => {
    home = family()
    tab = home.maya.open_tab("/inbox")
    press(tab, [:left])
    wait(1s)
    tab.key_down("right")
    gran_id = invited("Gran").1
    id = ask_with(home.mum, "Dinner?", ["Soup", "Fish"])
    _ = home.mum.send(Server.people.rename(home.dad_id, Edit.of("Dad", "Papa")))
    wait(2500ms)
    expect halves(tab) == "Mum | Dad"
    tab.key_up("right")
    _ = pick(tab, "I need help")
    wait(11s)
    expect heard_by(home.dad) == ["I need help"]

    make_message(tab, "Gran", "I'm in pain")
    home.mum.send(Server.people.set_disabled(gran_id, true))
    wait(5s)
    expect heading(tab) == "Tell Gran “I'm in pain”?"
    wait(4s)
    expect tab.is_visible("Nothing was sent, because Gran has been disabled.")
    home.mum.send(Server.people.set_disabled(gran_id, false))
    expect counts(home.maya) == "Papa 1, I need help 1" and heard_by(signed_in("gran")).is_empty()
    press(tab, [:right])
    expect home.maya.send(Server.answering.inbox()).open?.id == id
  })
}

test "after saying no she chooses again or drops it, and holding undoes one press" {
  play(() => {
    home = family()
    tab = home.maya.open_tab("/inbox")
    make_message(tab, "Mum", "I'm in pain")
    press(tab, [:left])
    expect tab.texts(css(".big")) == ["Choose again", "Never mind"]
    if each(true, false) {
      press(tab, [:right])
    } else {
      press(tab, [:left, :right])
      for undone in ["What will you tell Dad?", "Who will you tell?"] {
        expect heading(tab) == undone
        wait(1s)
        tab.key_down("space")
        wait(4s)
        tab.key_up("space")
      }
    }

    expect heading(tab) == "Nothing is waiting"
    wait(5m)
    expect heard_by(home.mum).is_empty() and counts(home.maya) == ""
  })
}

test "a tremor is one press, and nothing is sent while a button is down" {
  play(() => {
    home = family()
    tab = home.maya.open_tab("/inbox")
    press(tab, [:left])
    tab.press("left")
    expect heading(tab) == "Who will you tell?"
    for wanted in ["Mum", "I need help"] { _ = pick(tab, wanted) }
    tab.key_down("left")
    wait(30s)
    expect heard_by(home.mum).is_empty()
  })
}

test "an unsent message is dropped two minutes after her last press, or by a reload" {
  (presses, is_reloaded) = (each(1, 2, 4, 5), each(false, true))
  play(() => {
    home = family()
    _ = home.maya.send(Server.preferences.set_pace(Edit.of(Pace {}, Pace { sending: :by_press })))
    tab = home.maya.open_tab("/inbox")
    for _ in 0..presses {
      wait(100s)
      press(tab, [:left])
    }

    wait(119s)
    expect heading(tab) != "Nothing is waiting"
    if is_reloaded { tab.reload() } else { wait(2s) }
    expect heading(tab) == "Nothing is waiting"
    expect heard_by(home.mum).is_empty() and counts(home.maya) == ""
    press(tab, [:left])
    expect heading(tab) == "Who will you tell?"
  })
}

test "the same words sent four times are four messages, and two mails if the last finds the relay down" {
  play(() => {
    (home, since) = (family(), checkpoint())
    tab = home.maya.open_tab("/inbox")
    tab.set_network(:lost_reply(1))
    for sent, pause in [1m, 5m, 6m, 0s] {
      if sent == 2 { tab.reload() }
      if sent == 3 { set_peer("smtp", :down) }
      make_message(tab, "Dad", "Come and talk")
      press(tab, [:right])
      expect heard_by(home.dad).size == sent + 1
      wait(pause)
      expect counts(home.maya) == "Dad {sent + 1}, Come and talk {sent + 1}"
      expect mails_to("dad", since) == if sent < 2 { 1 } else { 2 }
    }
  })
}
