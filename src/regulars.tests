import test_tabs { css }
import server/scenarios
import ./account { joined, signed_in }
import ./asking { ask_with, fill_in }
import ./main { play }

with scenarios, test_tabs

test "a question is offered to the others only if its asker shares it" {
  play(() => {
    (mum, dad) = (joined("mum"), joined("dad"))
    _ = ask_with(mum, "A secret?", ["Yes", "No"])
    hers = mum.open_tab("/")
    fill_in(hers, "whats for dinner", ["Tacos", "Ramen"])
    hers.click("Share the wording as a regular question")
    hers.click("Send question")
    expect not hers.is_checked("Share the wording as a regular question")

    his = dad.open_tab("/")
    expect his.texts(css(".regular"))
      == ["whats for dinner", "Something to drink?", "Are you comfortable?"]
    his.click("whats for dinner")
    his.click("Send question")
    expect his.texts(css(".sent .offered")) == ["Tacos · Ramen"]
  })
}

test "only its author changes a regular question, though an organizer can remove it" {
  play(() => {
    (mum, dad) = (joined("mum"), joined("dad"))
    walk = Wording { prompt: "A walk?", choices: ["Yes", "No"] }
    _ = mum.send(Server.asking.ask(walk, :day, true))
    _ = dad.send(Server.asking.ask(Wording { ..walk, choices: ["Park", "Shops"] }, :day, true))
    expect dad.send(Server.regulars.list()) == [ListedRegular { wording: walk, may_remove: false }]
    expect dad.send(Server.regulars.remove("A walk?")) fails e and e.kind is :forbidden

    signed_in(each("mum", "admin")).open_tab("/").click("Stop sharing A walk?")
    expect dad.send(Server.regulars.list()).is_empty()
  })
}
