import test_tabs { css }
import server/scenarios
import ./account { joined, signed_in }
import ./answering { ask_dinner, reply_to }
import ./asking { ask_with }
import ./inbox_scenes { latest_reply, teach_dinner }
import ./main { play }

with scenarios

test "she sees what the app has learned, and can have it forget" with test_tabs {
  play(() => {
    (maya, mum) = (signed_in("maya"), joined("mum"))
    expect maya.open_tab("/favorites")
      .is_visible("Once you've answered a question, it appears here.")
    reply_to(maya, ask_with(mum, "A walk?", ["Yes", "No"]), "No")
    teach_dinner(maya, mum)
    tab = maya.open_tab("/favorites")
    expect tab.texts(css("article h2")) == ["What's for dinner?", "A walk?"]
    expect tab.texts(css("article:first-child li"))
      == ["Pasta 4 times", "Curry 2 times", "Soup 1 time", "Fish", "None of these"]
    soup = "article:first-child li:nth-child(3)"
    expect tab.name_of(css("{soup} .marks")) == "right, right, left"
    expect (tab.attribute(css("{soup} .bar"), "style") else "").contains("25%")

    tab.click("Start afresh: What's for dinner?")
    tab.click("Forget them")
    expect tab.texts(css("article h2")) == ["A walk?"] and latest_reply(mum) == "Pasta"
    _ = ask_dinner(mum)
    expect maya.send(Server.answering.inbox()).waiting[0].slots.all(slot => slot.times == 0)
  })
}

test "forgetting doesn't move the question that she has open" {
  play(() => {
    (maya, mum) = (signed_in("maya"), joined("mum"))
    teach_dinner(maya, mum)
    maya.send(Server.answering.open(ask_dinner(mum)))
    as_opened = maya.send(Server.answering.inbox())
    maya.send(Server.preferences.forget("What's for dinner?"))
    expect maya.send(Server.answering.inbox()) == as_opened
  })
}

test "even an organizer is turned away from her screens" with test_tabs {
  play(() => {
    tab = signed_in("admin").open_tab(each("/inbox", "/favorites", "/phrases", "/buttons"))
    expect tab.is_visible("That's only for the person who answers.")
  })
}
