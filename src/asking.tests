import tasks
import test_tabs { css }
import server/scenarios { becomes_true, kill, start, wait }
import ../share/wording
import ./answering
import ./helpers/household { joined, signed_in }
import ./helpers/questions { ask_dinner, ask_with, fill_in, invisibles, reply_to }
import ./helpers/screen { halves }
import ./main { play }

with scenarios

test "a question is sent once whatever the network does, and outlasts a restart" with test_tabs {
  play(() => {
    mum = joined("mum")
    tab = mum.open_tab("/")
    fill_in(tab, "A drink?", ["Tea", "Juice"])
    tab.set_network(each(:lost_request(1), :lost_reply(1), :repeat(5s)))
    tab.click("Send question")
    wait(45s)
    expect tab.texts(css(".sent h3")) == ["A drink?"] and tab.value("Question") == ""
    kill()
    start([])
    expect mum.send(Server.asking.mine()).map(it => it.wording.choices.join("/")) == ["Tea/Juice"]
  })
}

test "a mistake in a question is explained, and what was typed stays" with test_tabs {
  play(() => {
    tab = joined("mum").open_tab("/")
    (choices, message) = each(
      ("Tea", "Give from 2 to 12 choices."),
      ("a/b/c/d/e/f/g/h/i/j/k/l/m", "Give from 2 to 12 choices."),
      ("Yes/\u{200b}", "Give from 2 to 12 choices."),  // The field skips that one by itself.
      ("Yes/\u{ad}", "One of the choices is empty."),
      ("Tea/tea!", "“tea!” is there twice."),
      ("Tea/none of these", "“None of these” is always added, so leave it out."),
      ("Tea/A very tall glass of very cold apple juice", "Give each choice 1 to 40 characters."),
    )
    fill_in(tab, "A drink?", choices.split('/').list())
    tab.click("Send question")
    expect tab.has_text(css("form"), message) and tab.value("Question") == "A drink?"
    expect tab.count(css(".sent h3")) == 0
  })
}

test "an asker follows a question to its answer, and asks it again" with test_tabs {
  play(() => {
    (maya, mum) = (signed_in("maya"), joined("mum"))
    id = ask_dinner(mum)
    tab = mum.open_tab("/")
    expect tab.texts(css(".sent .offered")) == ["Soup · Fish · Curry · Pasta"]
    expect tab.has_text(css(".sent .status"), "Waiting")
    maya.send(Server.answering.open(id))
    wait(5s)
    expect tab.has_text(css(".sent .status"), "Waiting")
    maya.send(Server.answering.answer(id, "Curry"))
    expect becomes_true(5s, () => tab.texts(css(".sent .reply")) == ["Curry"])
    tab.resize(390, 800)
    expect tab.texts(css(".latest")) == ["What's for dinner? Curry"]

    wait(1s)
    tab.click("Ask again: What's for dinner?")
    tab.type("How long can it wait?", "An hour")
    tab.click("Send question")
    expect tab.texts(css(".sent .offered")) == ["Soup · Fish · Curry · Pasta"; 2]
    wait(59m)
    expect tab.texts(css(".sent .status"))[0].starts_with("Waiting")
    wait(2m)
    expect tab.texts(css(".sent .status"))
      == ["Ran out of time. Asked 1 hour ago", "Answered 1 hour ago"]
  })
}

test "an asker can't see her open or leave a question, even as it runs out" with test_tabs {
  play(() => {
    (maya, dad) = (signed_in("maya"), joined("dad"))
    id = ask_with(dad, "Dinner?", ["Pasta", "Soup"], :hour)
    tab = dad.open_tab("/")
    wait(5s)
    (listed, shown, received) = (dad.send(Server.asking.mine()), tab.screen(), tab.received_text())
    for call in [Server.answering.open(id), Server.answering.leave(id), Server.answering.open(id)] {
      maya.send(call)
      wait(2s)
      expect dad.send(Server.asking.mine()) == listed
      expect tab.screen() == shown and tab.received_text() == received
    }

    tab.click("Take back Dinner?")
    expect tab.screen().contains("She's answering it now, so it can't be taken back.")
    wait(61m)
    expect tab.texts(css(".sent .status")) == ["Ran out of time. Asked 1 hour ago"]

    maya.send(Server.answering.answer(id, "Pasta"))
    expect dad.send(Server.asking.mine())[0].progress is :answered("Pasta", _)
    expect becomes_true(1s, () => tab.texts(css(".sent .reply")) == ["Pasta"])
  })
}

test "only its asker takes a question back, and only while it's waiting" with test_tabs {
  play(() => {
    (maya, mum) = (signed_in("maya"), joined("mum"))
    id = ask_dinner(mum)
    taking_back = Server.asking.take_back(id)
    expect signed_in(each("admin", "maya")).send(taking_back) fails e and e.kind is :not_found
    maya.send(Server.answering.open(id))
    expect mum.send(taking_back) fails e and e.message.starts_with("She's answering it now")
    maya.send(Server.answering.answer(id, "Soup"))
    expect mum.send(taking_back) fails e and e.message == "She has already answered it."

    second_id = ask_dinner(mum)
    mum.open_tab("/").click("Take back What's for dinner?")
    expect reply_to(maya, second_id, "Soup") fails e
      and e.message == "That question was taken back."
  })
}

test "if she opens a question just as it's taken back, exactly one of them succeeds" {
  play(() => {
    (maya, mum) = (signed_in("maya"), joined("mum"))
    id = ask_dinner(mum)
    simulate(only: [], () => {
      racers = [(copy maya, Server.answering.open(id)), (copy mum, Server.asking.take_back(id))]
      won = tasks.map_index(2, i => racers[i].0.post_call(racers[i].1).status() == 200)
      expect won[0] != won[1]
      expect (maya.send(Server.answering.inbox()).open is not none) == won[0]
    })
  })
}

test "nobody can crowd her inbox, and she can't ask herself" {
  play(() => {
    mum = joined("mum")
    for prompt in ["One?", "Two?", "Three?"] { _ = ask_with(mum, prompt, ["Yes", "No"], :hour) }
    expect ask_with(mum, "one", ["A", "B"]) fails e
      and e.message.starts_with("You've already asked")
    expect ask_dinner(mum) fails e and e.message.starts_with("You have 3 questions waiting.")
    _ = ask_dinner(joined("dad"))
    wait(1h)
    _ = ask_dinner(mum)
    expect ask_dinner(signed_in("maya")) fails e and e.kind is :forbidden
  })
}

test "an asker sees their latest 50 questions, and any older one that's still waiting" {
  play(() => {
    (maya, mum) = (signed_in("maya"), joined("mum"))
    oldest_id = ask_with(mum, "A party?", ["Yes", "No"], :week)
    for _ in 0..52 { reply_to(maya, ask_dinner(mum), "Soup") }
    listed = mum.send(Server.asking.mine())
    expect listed.size == 51 and listed[50].id == oldest_id
  })
}

test "an answer reaches its asker, even if they've asked 50 questions since" {
  play(() => {
    (maya, mum) = (signed_in("maya"), joined("mum"))
    party_id = ask_with(mum, "A party?", ["Yes", "No"], :week)
    for _ in 0..50 { reply_to(maya, ask_dinner(mum), "Soup") }
    reply_to(maya, party_id, "Yes")
    party = mum.send(Server.asking.mine()).first_where(it => it.id == party_id)
    expect party?.progress is some(:answered("Yes", _))
  })
}

type Fate = answered | ran_out

test "however long a question waited, its answer is listed until she has given 50 more" {
  set_time_limit(5m)
  (asked_since, their_fate, is_late) =
    (each(0, 49, 50, 60), each(Fate.answered, :ran_out), each(false, true))
  play(() => {
    (maya, mum) = (signed_in("maya"), joined("mum"))
    id = ask_with(mum, "A party?", ["Yes", "No"], :week)
    for _ in 0..asked_since {
      later_id = ask_with(mum, "Tea?", ["Yes", "No"], :hour)
      if their_fate is :answered { reply_to(maya, later_id, "No") } else { wait(1h) }
    }

    maya.send(Server.answering.open(id))
    if is_late { wait(24h * 20) }
    maya.send(Server.answering.answer(id, "Yes"))
    for _ in 0..49 { reply_to(maya, ask_dinner(mum), "Soup") }
    listed = mum.send(Server.asking.mine()).filter(it => it.id == id)
    expect listed is [party] and party.progress is :answered("Yes", _)
  })
}

test "no kind of space or apostrophe makes a new question, or a new choice" {
  set_time_limit(5m)
  var gaps = List<Text>()
  for code in 0..=0x3000 {
    if Char.of(code) is some(c) and c.is_space() { gaps.push("{c}") }
  }

  play(() => {
    mum = joined("mum")
    _ = ask_with(mum, "It's ice cream?", ["Yes", "No"])
    respelled = gaps.map(gap => "It's{gap}ice {gap}cream{gap}?")
      + ["‘", "’", "ʼ", "`", "´", ""].map(mark => "It{mark}s ice cream?")
    for text in respelled {
      expect ask_with(mum, text, ["Yes", "No"]) fails e and e.field == "prompt"
      expect ask_with(mum, "Pudding?", ["It's ice cream", text]) fails e and e.field == "choices"
    }
  })
}

test "the listed characters are dropped, and no others" {
  var dropped = List<Text>()
  for code in 0..=0x10ffff {
    if Char.of(code) is some(c) and wording.without_invisibles("a{c}b") != "a{c}b" {
      dropped.push("{c}")
    }
  }

  expect dropped == invisibles
}

test "an invisible character makes no question or choice, and no new one" {
  play(() => {
    mum = joined("mum")
    expect ask_with(mum, "Tea?", ["Yes", "\u{200b}"]) fails e
      and e.message == "One of the choices is empty."
    for mark in invisibles {
      blank = "{mark} \u{200b}"
      expect ask_with(mum, blank, ["Yes", "No"]) fails e and e.message == "That question is empty."
      expect ask_with(mum, "Tea?", ["Yes", blank]) fails e
        and e.message == "One of the choices is empty."
      expect ask_with(mum, "Tea?", ["Yes", "Y{mark}es"]) fails e
        and e.message == "“Yes” is there twice."
      expect ask_with(mum, "Tea?", ["Yes", "No{mark}ne of these"]) fails e and e.field == "choices"

      id = ask_with(mum, "T{mark}ea?{mark}", ["{mark}Yes", "No {mark} thanks"])
      expect mum.send(Server.asking.mine())[0].wording
        == Wording { prompt: "Tea?", choices: ["Yes", "No thanks"] }
      expect ask_with(mum, "Te{mark}a?", ["Yes", "No"]) fails e and e.field == "prompt"
      mum.send(Server.asking.take_back(id))
    }
  })
}

test "flags and joined emoji reach her buttons whole, and come back whole" with test_tabs {
  england = "🏴\u{e0067}\u{e0062}\u{e0065}\u{e006e}\u{e0067}\u{e007f}"
  scotland = "🏴\u{e0067}\u{e0062}\u{e0073}\u{e0063}\u{e0074}\u{e007f}"
  family = "👨\u{200d}👩\u{200d}👧"
  play(() => {
    (maya, mum) = (signed_in("maya"), joined("mum"))
    tab = mum.open_tab("/")
    fill_in(tab, "Who will win?", [england, scotland, family])
    tab.click("Send question")
    id = copy mum.send(Server.asking.mine())[0].id
    maya.send(Server.answering.open(id))
    expect halves(maya.open_tab("/inbox")) == "{england}, {scotland} | {family}, None of these"
    maya.send(Server.answering.answer(id, scotland))
    expect becomes_true(5s, () => tab.texts(css(".sent .reply")) == [scotland])
  })
}
