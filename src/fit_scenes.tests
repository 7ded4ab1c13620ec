// She can't scroll, so a choice that doesn't fit on its button is as good as missing.
import calls { Edit }
import test_tabs { BrowserTab, css }
import server/scenarios { TestClient, wait }
import ../share/wording { Choices, Label, Prompt }
import ./answering
import ./helpers/household { family, id_of, invited, joined, signed_in }
import ./helpers/questions { ask_dinner, ask_with, reply_to }
import ./helpers/screen { heading, press }
import ./helpers/telling { tell }
import ./main { play }
import ./messages
import ./people

const screens = [(390, 800), (844, 390), (768, 1024), (1024, 700), (1280, 800)]

const long_prompt = "Granny and Grandad are coming over on Saturday evening, so what would you like us all to eat then?"

const long_choices: Choices = [
  "Spaghetti with meatballs and parmesan",
  "Chicken tikka masala with pilau rice",
  "Fish fingers and chips and mushy peas",
  "Jacket potato with cheese and beans",
  "Vegetable stir fry with egg noodles",
  "Tomato soup with a cheese toastie",
  "Sausages and mash with onion gravy",
  "Margherita pizza with garlic bread",
  "Macaroni cheese with crispy bacon",
  "Shepherd's pie with green beans",
  "Falafel wraps with hummus and salad",
  "Scrambled eggs on wholemeal toast",
]

// Leaves 13 questions waiting. The oldest has one favorite, and 12 replies on the other button.
fn crowd_inbox(maya: TestClient, mum: TestClient) {
  reply_to(maya, ask_with(mum, long_prompt, long_choices), long_choices[3])
  _ = ask_with(mum, long_prompt, long_choices)
  for name in ["Priya", "Dad", "Robert", "Sam"] {
    asker = joined(name)
    _ = ask_dinner(asker)
    _ = ask_with(asker, "Shall we go out this afternoon?", ["Yes", "No"])
    _ = ask_with(asker, long_prompt, long_choices)
  }
}

fn expect_all_in_view(tab: BrowserTab, window_height: Int) {
  contents = tab.bounding_boxes(css(".face > span"))
  for i, button in tab.bounding_boxes(css(".big")) {
    expect button.y <= contents[i].y
    expect contents[i].y + contents[i].height <= button.y + button.height <= F64(window_height)
    expect not tab.bounding_box(css("h1")).overlaps(button)
  }

  above = tab.bounding_boxes(css("header, .receipt"))
  expect not above.any(box => box.overlaps(tab.bounding_box(css(".heading p"))))
  expect not tab.overflows_horizontally(css("html"))
}

test "a crowded inbox and the longest question fit on a phone, a tablet and a laptop"
    with scenarios, test_tabs {
  set_time_limit(5m)
  (width, height) = screens[each(0..5)]
  play(() => {
    maya = signed_in("maya")
    crowd_inbox(maya, joined("mum"))
    tab = maya.open_tab("/inbox")
    tab.resize(width, height)
    expect tab.texts(css(".aside")) == ["and 1 more", "and 1 more"]
    for step in 0..8 {
      expect_all_in_view(tab, height)
      press(tab, [if 1 <= step < 4 { :left } else { :right }])
    }

    expect heading(tab).starts_with("Tell mum")
    expect_all_in_view(tab, height)
  })
}

// Repeats the sample until it's this many characters long. A closing space would be tidied away.
fn filled_with(sample: Str, length: Size) -> Text {
  text = sample.repeat(length).chars.list()[..length].map(c => "{c}").join("")
  if text.strip_suffix(" ") is some(start) { "{start}W" } else { text }
}

// The longest question that's allowed, with the most and longest choices.
fn largest_wording(sample: Str) -> (Prompt, Choices) {
  choices = List<Label>.filled_by(12, i => filled_with("{i.zero_pad(2)} {sample.repeat(40)}", 40))
  (filled_with(sample, 100), choices)
}

test "“None of these” is still in view below twelve choices in emoji" with scenarios, test_tabs {
  set_time_limit(5m)
  play(() => {
    (maya, mum, (prompt, choices)) = (signed_in("maya"), joined("mum"), largest_wording("🍕🍝"))
    reply_to(maya, ask_with(mum, prompt, choices), choices[0])
    _ = ask_with(mum, prompt, choices)
    tab = maya.open_tab("/inbox")
    tab.resize(768, 1024)
    press(tab, [:right])
    expect_all_in_view(tab, 1024)
  })
}

test "a few of the longest choices fit on a button, where they're in one column"
    with scenarios, test_tabs {
  set_time_limit(5m)
  count = each(4, 5)
  play(() => {
    (maya, mum) = (signed_in("maya"), joined("mum"))
    choices: Choices = largest_wording("wholemeal ham and mushroom ").1[..count]
    reply_to(maya, ask_with(mum, "Dinner?", choices), choices[0])
    maya.send(Server.answering.open(ask_with(mum, "Dinner?", choices)))
    tab = maya.open_tab("/inbox")
    expect tab.count(css(".big.right b")) == count
    for (width, height) in screens {
      tab.resize(width, height)
      expect_all_in_view(tab, height)
    }
  })
}

test "the longest names, questions and choices fit on each screen, however wide their letters"
    with scenarios, test_tabs {
  set_time_limit(5m)
  sample = each(
    "wholemeal ham and mushroom ",
    "WHOLEMEAL HAM AND MUSHROOM ",
    "ШОКОЛАДНОЕ МОРОЖЕНОЕ ",
    "🍕🍝",
  )
  play(() => {
    (maya, organizer, (prompt, choices)) =
      (signed_in("maya"), signed_in("admin"), largest_wording(sample))
    for index in 0..13 {
      (asker, id) = invited("asker{index}")
      name = filled_with("{Char('A' + u8(index))}{sample.repeat(30)}", 30)
      _ = organizer.send(Server.people.rename(id, Edit.of("asker{index}", name)))
      if index == 0 { reply_to(maya, ask_with(asker, prompt, choices), choices[0]) }
      _ = ask_with(asker, prompt, choices)
    }

    tab = maya.open_tab("/inbox")
    for step in 0..9 {
      for (width, height) in screens {
        tab.resize(width, height)
        expect_all_in_view(tab, height)
      }

      if step == 8 { expect heading(tab).starts_with("Tell ") }
      press(tab, [if 1 <= step < 4 or step == 7 { :left } else { :right }])
    }
  })
}

test "the notice of an outage doesn't lie over her buttons" with scenarios, test_tabs {
  set_time_limit(5m)
  play(() => {
    _ = ask_dinner(joined("mum"))
    tab = signed_in("maya").open_tab("/inbox")
    tab.resize(844, 390)
    tab.set_network(:offline)
    wait(1m)
    expect not tab.bounding_box("Dismiss").overlaps(tab.bounding_box(css(".big.right")))
  })
}

test "on each screen, a notice lies clear of the question, her buttons and the countdown"
    with scenarios, test_tabs {
  set_time_limit(5m)
  play(() => {
    maya = signed_in("maya")
    maya.send(Server.answering.open(ask_with(joined("mum"), long_prompt, ["Yes", "No"])))
    tab = maya.open_tab("/inbox")
    tab.set_network(:offline)
    wait(1m)
    press(tab, [:right])
    for notice in ["Dismiss", css(".notices")] {
      for (width, height) in screens {
        tab.resize(width, height)
        needed = tab.bounding_boxes(css(".heading, .big, .countdown"))
        expect not needed.any(box => box.overlaps(tab.bounding_box(notice)))
      }
    }
  })
}

test "twelve of the longest names fit on a button, and the rest come into view as she presses"
    with scenarios, test_tabs {
  set_time_limit(5m)
  sample = each("wholemeal ham and mushroom ", "WHOLEMEAL HAM AND MUSHROOM ", "🍕🍝")
  play(() => {
    (maya, organizer) = (signed_in("maya"), signed_in("admin"))
    names = List.filled_by(15, i => filled_with("{Char('A' + u8(i))}{sample.repeat(30)}", 30))
    for index, name in names {
      id = invited("asker{index}").1
      _ = organizer.send(Server.people.rename(id, Edit.of("asker{index}", name)))
      if index == 0 { tell(maya, id, "I need help") }
    }

    tab = maya.open_tab("/inbox")
    press(tab, [:left])
    expect tab.count(css(".big.right b")) == 12 and tab.texts(css(".aside")) == ["and 3 more"]
    expect not tab.is_visible(names[14])
    for step in 0..8 {
      if step > 0 { press(tab, [:right]) }
      if step == 1 {
        expect tab.count(css(".big b")) == 15 and tab.is_visible(names[14])
      }

      for (width, height) in screens {
        tab.resize(width, height)
        expect_all_in_view(tab, height)
      }
    }

    expect heading(tab).starts_with("Tell ")
  })
}

test "on each screen, news of her message and changes to her account move neither button"
    with scenarios, test_tabs {
  set_time_limit(5m)
  (width, height) = if each(true, false) { screens[each(0..5)] } else { (780, 1040) }
  play(() => {
    home = family()
    tab = home.maya.open_tab("/inbox")
    tab.resize(width, height)
    press(tab, [:left])
    buttons = tab.bounding_boxes(css(".big"))

    her_id = id_of(home.mum, "maya")
    tell(home.maya, home.dad_id, "I need help")
    home.dad.send(Server.messages.acknowledge(0, :on_my_way))
    _ = home.mum.send(Server.people.rename(home.dad_id, Edit.of("Dad", filled_with("🍕🍝", 30))))
    _ = home.mum.send(Server.people.rename(her_id, Edit.of("Maya", filled_with("WM ", 30))))
    home.mum.send(Server.people.set_role(her_id, :organizer))
    wait(3s)
    expect tab.bounding_boxes(css(".big")) == buttons
    expect_all_in_view(tab, height)

    badge = tab.bounding_box(css(".receipt .badge"))
    expect badge.x + badge.width <= F64(width)
    expect not tab.bounding_boxes(css("header, .heading")).any(box => box.overlaps(badge))
  })
}

test "on a tablet or a laptop, that news is large and clear of the top bar, and moves no button"
    with scenarios, test_tabs {
  set_time_limit(5m)
  (width, height) = each((600, 960), (768, 1024), (1024, 500), (1024, 700), (1280, 800))
  play(() => {
    home = family()
    tab = home.maya.open_tab("/inbox")
    tab.resize(width, height)
    buttons = tab.bounding_boxes(css(".big"))

    tell(home.maya, home.dad_id, "I need help")
    home.dad.send(Server.messages.acknowledge(0, :on_my_way))
    wait(3s)
    expect tab.texts(css(".receipt > *")) == ["Your message went to Dad", "On my way"]
    expect tab.texts(css(".heading p")) == ["New questions appear here by themselves."]
    expect tab.bounding_boxes(css(".big")) == buttons

    // Both lines are 1.2 times as high as their letters.
    (bar, small_line) = (tab.bounding_box(css("header")), tab.bounding_box(css(".heading p")))
    for words in tab.bounding_boxes(css(".receipt > *")) {
      expect words.height >= small_line.height and words.y >= bar.y + bar.height + 10.0
      expect not words.overlaps(tab.bounding_box(css(".heading")))
    }

    tab.hide()
    wait(1h)
    tab.show()
    wait(3s)
    expect tab.count(css(".receipt > *")) == 0 and tab.bounding_boxes(css(".big")) == buttons
  })
}
