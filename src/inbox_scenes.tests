// Her screen, played against the real server.
import test_tabs { css }
import server/scenarios { start, wait }
import ../share/route { Side }
import ../share/wording { Choices, replies_to }
import ./answering
import ./asking
import ./helpers/household { joined, signed_in }
import ./helpers/questions { ask_dinner, ask_with, latest_reply, reply_to, teach_dinner }
import ./helpers/screen { halves, heading, press }
import ./main { play }

with scenarios, test_tabs

test "each reply arrives by the presses that are drawn beside it" {
  play(() => {
    (maya, mum) = (signed_in("maya"), joined("mum"))
    teach_dinner(maya, mum)
    _ = ask_dinner(mum)
    tab = maya.open_tab("/")
    press(tab, [:right])
    expect halves(tab) == "Pasta | Curry, Soup, Fish, None of these"

    (reply, marks) = each(
      ("Pasta", "left"),
      ("Curry", "right, left"),
      ("Soup", "right, right, left"),
      ("Fish", "right, right, right, left"),
      ("None of these", "right, right, right, right"),
    )
    if reply != "Pasta" {
      expect tab.count(css(".replies [aria-label='{marks}']")) == 1
    }

    press(tab, marks.split_text(", ").list().filter_map(name => Side.from_name(name)))
    expect heading(tab) == "Tell mum “{reply}”?" and latest_reply(mum) is none
    press(tab, [:right])
    expect tab.is_visible("Sent to mum, and nobody else.") and latest_reply(mum) == reply
    wait(3s)
    expect heading(tab) == "Nothing is waiting"
  })
}

const months: Choices = [
  "Jan", "Feb", "Mar", "Apr", "May", "Jun", "Jul", "Aug", "Sep", "Oct", "Nov", "Dec",
]

test "each of 13 replies is sent by the buttons that show it, within the effort that she was told" {
  set_time_limit(5m)
  wanted = copy replies_to(months)[each(0..13)]
  play(() => {
    (maya, mum) = (signed_in("maya"), joined("mum"))
    for reply in ["Oct", "Oct", "Oct", "May"] {
      reply_to(maya, ask_with(mum, "When?", months), reply)
    }

    _ = ask_with(mum, "When?", months)
    tab = maya.open_tab("/inbox")
    expect tab.texts(css(".effort")) == ["1 press for Oct, 6 at most"]
    press(tab, [:right])

    var presses = 0
    while heading(tab) == "When?" {
      sides = Side.all.filter(side => tab.texts(css(".big.{side.name} b")).has(wanted))
      presses += 1
      expect sides.size == 1 and presses <= 6
      press(tab, sides)
    }

    press(tab, [:right])
    expect latest_reply(mum) == wanted and (presses == 1) == (wanted == "Oct")
  })
}

test "she sees the effort of each waiting question, and picks one" {
  play(() => {
    (maya, mum, dad) = (signed_in("maya"), joined("mum"), joined("dad"))
    teach_dinner(maya, mum)
    _ = ask_dinner(dad)
    _ = ask_with(mum, "Walk?", ["Yes", "No"])
    _ = ask_with(mum, "Film?", ["Up", "Coco", "Soul"])
    tab = maya.open_tab("/inbox")
    expect tab.is_visible("3 questions are waiting")
    expect halves(tab) == "Say something, Walk? | What's for dinner?, Film?"
    expect tab.texts(css(".from")) == [
      "2 presses to start",
      "mum · 2 presses to open",
      "dad · 2 presses to open",
      "mum · 2 presses to open",
    ]
    expect tab.texts(css(".effort"))
      == ["1 to 2 presses to answer", "1 press for Pasta, 4 at most", "2 presses to answer"]
    expect tab.count(css(".right .dots span")) == 4 + 2
      and tab.count(css(".right .dots .full")) == 1 + 2
    press(tab, [:right, :right])
    expect heading(tab) == "Film?"
      and tab.is_visible("mum asks")
      and tab.is_visible("2 more waiting")
  })
}

test "questions that come and go don't move her buttons once she has begun" {
  play(() => {
    (maya, mum) = (signed_in("maya"), joined("mum"))
    ids = ["One?", "Two?", "Three?"].map(prompt => ask_with(mum, prompt, ["Yes", "No"]))
    tab = maya.open_tab("/inbox")
    press(tab, [:right])
    mum.send(Server.asking.take_back(ids[0]))
    _ = ask_dinner(mum)
    wait(5s)
    expect halves(tab) == "One? | Three?"
    press(tab, [:left])
    expect tab.is_visible("That question was taken back.")
    expect halves(tab) == "Say something, Three? | Two?, What's for dinner?"

    press(tab, [:left, :right, :left])
    mum.send(Server.asking.take_back(ids[1]))
    wait(5s)
    expect heading(tab) == "Three?" and halves(tab) == "No | None of these"
  })
}

test "after a wrong press she chooses again, or leaves the question for later" {
  play(() => {
    mum = joined("mum")
    _ = ask_with(mum, "Film?", ["Up", "Coco", "Soul"])
    tab = signed_in("maya").open_tab("/inbox")
    press(tab, [:right, :left, :right, :left])
    expect heading(tab) == "Nothing was sent"
    expect tab.texts(css(".big")) == ["Choose again", "Leave it for later"]
    press(tab, [:left])
    expect halves(tab) == "Up, Coco | Soul, None of these"
    press(tab, [:right, :right])
    expect tab.texts(css(".big")) == ["No, not that", "Send it"]
    press(tab, [:left, :right])
    expect tab.is_visible("1 question is waiting") and latest_reply(mum) is none
  })
}

test "her second device drops its presses when the first answers" {
  play(() => {
    (maya, mum) = (signed_in("maya"), joined("mum"))
    id = ask_with(mum, "Film?", ["Up", "Coco", "Soul"])
    tab = maya.open_tab("/inbox")
    press(tab, [:right, :left])
    reply_to(maya, id, "Soul")
    maya.send(Server.answering.open(ask_with(mum, "Fruit?", ["Fig", "Pear", "Plum"])))
    wait(5s)
    expect halves(tab) == "Fig, Pear | Plum, None of these"
  })
}

test "her old presses don't come back when another device reopens the question" {
  play(() => {
    (maya, mum) = (signed_in("maya"), joined("mum"))
    id = ask_with(mum, "Film?", ["Up", "Coco", "Soul"])
    tab = maya.open_tab("/inbox")
    press(tab, [:right, :left, :left])
    maya.send(Server.answering.leave(id))
    wait(3s)
    maya.send(Server.answering.open(id))
    wait(1m)
    expect halves(tab) == "Up, Coco | Soul, None of these" and latest_reply(mum) is none
  })
}

test "partway, the marks show the presses that she has made and those that are left" {
  play(() => {
    _ = ask_with(joined("mum"), "Day?", ["Mon", "Tue", "Wed", "Thu", "Fri", "Sat", "Sun"])
    tab = signed_in("maya").open_tab("/inbox")
    press(tab, [:right, :right, :left])
    expect halves(tab) == "Fri | Sat" and tab.name_of(css("footer .marks")) == "right, left"
    tab.click("Back")
    expect tab.name_of(css(".big.left .tile:last-child .marks")) == "left, right"
  })
}
