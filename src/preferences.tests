import test_tabs { css }
import server/scenarios { wait }
import ./answering
import ./helpers/household { family, joined, make_her_an_organizer, signed_in }
import ./helpers/questions { ask_dinner, ask_with, latest_reply, reply_to, teach_dinner }
import ./helpers/telling { counts, heard_by, people_presses, teach_messages, tell }
import ./main { play }
import ./people

with scenarios

test "she sees what the app has learned, and can have it forget" with test_tabs {
  play(() => {
    (maya, mum) = (signed_in("maya"), joined("mum"))
    expect maya.open_tab("/favorites")
      .is_visible("Once you've answered a question, it appears here.")
    reply_to(maya, ask_with(mum, "A walk?", ["Yes", "No"]), "No")
    teach_dinner(maya, mum)
    tab = maya.open_tab("/favorites")
    expect tab.texts(css(".for-answers article h2")) == ["What's for dinner?", "A walk?"]
    expect tab.texts(css(".for-answers article:first-child li"))
      == ["Pasta 4 times", "Curry 2 times", "Soup 1 time", "Fish", "None of these"]
    soup = ".for-answers article:first-child li:nth-child(3)"
    expect tab.name_of(css("{soup} .marks")) == "right, right, left"
    expect (tab.attribute(css("{soup} .bar"), "style") else "").contains("25%")

    tab.click("Start afresh: What's for dinner?")
    tab.click("Forget them")
    expect tab.texts(css(".for-answers article h2")) == ["A walk?"] and latest_reply(mum) == "Pasta"
    _ = ask_dinner(mum)
    expect maya.send(Server.answering.inbox()).waiting[0].slots.all(slot => slot.times == 0)
  })
}

test "she sees both arrangements of a message, and starts either afresh" with test_tabs {
  (title, left) = each(
    ("What you say", "Gran 10, Dad 5"),
    ("Who you tell", "I'd like a drink 8, I need the toilet 4, Come and talk 2, I need help 1"),
  )
  play(() => {
    home = family()
    teach_messages(home)
    tab = home.maya.open_tab("/favorites")
    expect tab.texts(css(".for-messages li")) == [
      "Gran 10 times",
      "Dad 5 times",
      "Mum",
      "I'd like a drink 8 times",
      "I need the toilet 4 times",
      "Come and talk 2 times",
      "I need help 1 time",
      "I'm in pain",
      "I picked the wrong answer",
    ]
    expect tab.name_of(css(".for-messages article:first-child li:nth-child(2) .marks"))
      == "right, left"

    tab.click("Start afresh: {title}")
    tab.click("Forget them")
    expect counts(home.maya) == left and heard_by(home.dad).size == 5
    expect people_presses(home.maya)
      .starts_with(if title == "What you say" { "Gran 1" } else { "Mum 1" })
  })
}

test "Favorites says when there's nobody to tell, and her counts are kept meanwhile"
    with test_tabs {
  play(() => {
    home = family()
    tell(home.maya, home.dad_id, "I need help")
    make_her_an_organizer()
    for id in [copy home.mum_id, copy home.dad_id] {
      home.maya.send(Server.people.set_disabled(id, true))
    }

    tab = home.maya.open_tab("/favorites")
    (people, phrases) = (".for-messages article:first-child", ".for-messages article:last-child")
    expect tab.texts(css("{people} :is(h2, p, li)")) == ["Who you tell", "There's nobody to tell."]
    expect tab.texts(css("{phrases} li"))[0] == "I need help 1 time"

    home.maya.send(Server.people.set_disabled(home.dad_id, false))
    wait(2s)
    expect tab.texts(css("{people} :is(h2, p, li)")) == ["Who you tell", "Dad 1 time"]
  })
}

test "forgetting doesn't move the question that she has open" {
  play(() => {
    (maya, mum) = (signed_in("maya"), joined("mum"))
    teach_dinner(maya, mum)
    maya.send(Server.answering.open(ask_dinner(mum)))
    as_opened = maya.send(Server.answering.inbox())
    maya.send(Server.preferences.forget("What's for dinner?"))
    expect maya.send(Server.answering.inbox()) == as_opened
  })
}

test "even an organizer is turned away from her screens" with test_tabs {
  play(() => {
    tab = signed_in("admin").open_tab(each("/inbox", "/favorites", "/phrases", "/buttons"))
    expect tab.is_visible("That's only for the person who answers.")
  })
}
