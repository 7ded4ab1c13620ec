// The steps under "Try it" in README.md, with what it says that each shows.
import test_tabs { css, open_tab }
import server/scenarios { checkpoint, wait }
import ./helpers/household { mailed_code, sign_in_by_form }
import ./helpers/questions { fill_in }
import ./helpers/screen { halves, heading }
import ./main { play_on_new_server }

with scenarios, test_tabs

test "a new household gets from nothing to her first answer, as README.md says" {
  play_on_new_server(() => {
    (mum, since) = (open_tab("/", browser: "mum"), checkpoint())
    sign_in_by_form(mum, "admin", "a-password")
    for control in ["Set up the household", "Rename Organizer"] { mum.click(control) }
    mum.type("Name", "Mum")
    mum.click("Save")
    mum.type("Their name", "Maya")
    mum.type("Their email", "maya@example.com")
    mum.type("They will", "Answer questions with two buttons")
    mum.click("Invite")

    maya = open_tab("/reset#{mailed_code("Maya", since)}", browser: "maya")
    maya.type("Password", "a-password")
    for control in ["Set password", "Sign in with it"] { maya.click(control) }
    sign_in_by_form(maya, "maya", "a-password")
    expect heading(maya) == "Nothing is waiting"

    mum.click("Questions")
    fill_in(mum, "What's for dinner?", ["Soup", "Pasta", "Curry"])
    mum.click("Send question")
    wait(1s)
    for (key, shown) in [
      ("enter", "Soup, Pasta | Curry, None of these"),
      ("space", "Soup | Pasta"),
    ] {
      maya.press(key)
      wait(1s)
      expect halves(maya) == shown
    }

    maya.press("enter")
    expect heading(maya) == "Tell Mum “Pasta”?"
    wait(9s)
    expect mum.texts(css(".sent .reply")) == ["Pasta"]

    for control in ["Ask again: What's for dinner?", "Send question"] { mum.click(control) }
    wait(2s)
    expect maya.texts(css(".effort")) == ["1 press for Pasta, 3 at most"]
  })
}
