import tasks
import test_tabs { css }
import server/scenarios { TestClient }
import ./asking
import ./helpers/household { joined, signed_in }
import ./helpers/questions { ask_with, fill_in }
import ./main { play }

with scenarios, test_tabs

test "a question is offered to the others only if its asker shares it" {
  play(() => {
    (mum, dad) = (joined("mum"), joined("dad"))
    _ = ask_with(mum, "A secret?", ["Yes", "No"])
    hers = mum.open_tab("/")
    fill_in(hers, "whats for dinner", ["Tacos", "Ramen"])
    hers.click("Share the wording as a regular question")
    hers.click("Send question")
    expect not hers.is_checked("Share the wording as a regular question")

    his = dad.open_tab("/")
    expect his.texts(css(".regular"))
      == ["whats for dinner", "Something to drink?", "Are you comfortable?"]
    his.click("whats for dinner")
    his.click("Send question")
    expect his.texts(css(".sent .offered")) == ["Tacos · Ramen"]
  })
}

test "only its author changes a regular question, though an organizer can remove it" {
  play(() => {
    (mum, dad) = (joined("mum"), joined("dad"))
    walk = Wording { prompt: "A walk?", choices: ["Yes", "No"] }
    _ = mum.send(Server.asking.ask(walk, :day, true))
    _ = dad.send(Server.asking.ask(Wording { ..walk, choices: ["Park", "Shops"] }, :day, true))
    expect dad.send(Server.regulars.list()) == [ListedRegular { wording: walk, may_remove: false }]
    expect dad.send(Server.regulars.remove("A walk?")) fails e and e.kind is :forbidden

    signed_in(each("mum", "admin")).open_tab("/").click("Stop sharing A walk?")
    expect dad.send(Server.regulars.list()).is_empty()
  })
}

fn yes_or_no(prompt: Prompt) -> Wording { Wording { prompt, choices: ["Yes", "No"] } }

// Takes the question back, so that it doesn't use up one of their three places.
fn share_by_asking(asker: TestClient, wording: Wording) {
  asker.send(Server.asking.take_back(asker.send(Server.asking.ask(wording, :day, true))))
}

test "each person may share 50 wordings" {
  play(() => {
    (mum, dad) = (joined("mum"), joined("dad"))
    for number in 1..=50 { share_by_asking(mum, yes_or_no("Number {number}?")) }

    tab = mum.open_tab("/")
    fill_in(tab, "One more?", ["Yes", "No"])
    tab.click("Share the wording as a regular question")
    tab.click("Send question")
    expect tab.has_text(css("form"), "You can share up to 50 wordings.")
    expect mum.send(Server.asking.mine()).is_empty()
    tab.click("Share the wording as a regular question")
    tab.click("Send question")
    expect tab.texts(css(".sent h3")) == ["One more?"]

    replacement = Wording { prompt: "number 7", choices: ["Odd", "Even"] }
    share_by_asking(mum, replacement)
    share_by_asking(dad, yes_or_no("His first?"))
    share_by_asking(mum, yes_or_no("His first?"))
    listed = mum.send(Server.regulars.list())
    expect listed.size == 51 and listed.any(it => it.wording == replacement)

    mum.send(Server.regulars.remove("Number 1?"))
    share_by_asking(mum, yes_or_no("Another?"))
    expect share_by_asking(mum, yes_or_no("And another?")) fails e and e.field == "is_shared"
  })
}

test "if two calls want someone's last place at once, just one gets it" {
  set_time_limit(5m)
  play(() => {
    mum = joined("mum")
    for number in 1..=49 { share_by_asking(mum, yes_or_no("Number {number}?")) }
    simulate(only: [], () => {
      won = tasks.map_index(
        2,
        i => mum.post_call(Server.asking.ask(yes_or_no("Last {i}?"), :day, true)).status() == 200,
      )
      expect won[0] != won[1]
      expect mum.send(Server.regulars.list()).size == 50
        and mum.send(Server.asking.mine()).size == 1
    })
  })
}
