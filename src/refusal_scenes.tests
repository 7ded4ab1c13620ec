// Once she has said no to a reply, waiting doesn't send it unless she picks it again.
import test_tabs { BrowserTab, css }
import server/scenarios { wait }
import ./helpers/household { family }
import ./helpers/questions { ask_with, latest_reply }
import ./helpers/screen { heading, make_message, press }
import ./helpers/telling { counts, heard_by }
import ./main { play }

with scenarios, test_tabs

type WayBack = hold_left | hold_right | click | escape

fn go_back(tab: BrowserTab, way: WayBack) {
  wait(1s)
  match way {
    :click => tab.click("Back")
    :escape => tab.press("escape")
    :hold_left | :hold_right => {
      key = if way is :hold_left { "space" } else { "enter" }
      tab.key_down(key)
      wait(3200ms)
      tab.key_up(key)
    }
  }
}

test "going back to a message that she has refused starts no countdown, and a press sends it" {
  (way, is_pressed) = (WayBack.all[each(0..4)], each(true, false))
  play(() => {
    home = family()
    tab = home.maya.open_tab("/inbox")
    make_message(tab, "Dad", "I need help")
    press(tab, [:left])
    go_back(tab, way)
    expect heading(tab) == "Tell Dad “I need help”?" and not tab.is_visible(css(".countdown"))
    wait(1m)
    expect heading(tab) == "Tell Dad “I need help”?" and heard_by(home.dad).is_empty()

    if is_pressed { press(tab, [:right]) }
    wait(61s)
    expect heading(tab) == "Nothing is waiting"
    expect heard_by(home.dad).size == if is_pressed { 1 } else { 0 }
    expect counts(home.maya) == if is_pressed { "Dad 1, I need help 1" } else { "" }
  })
}

test "going back to an answer that she has refused starts no countdown, until she picks it afresh" {
  (way, chooses_again) = (WayBack.all[each(0..4)], each(true, false))
  play(() => {
    home = family()
    _ = ask_with(home.mum, "Bath?", ["Yes", "No"])
    tab = home.maya.open_tab("/inbox")
    press(tab, [:right, :right, :left])
    go_back(tab, way)
    wait(10m)
    expect heading(tab) == "Tell Mum “Yes”?" and latest_reply(home.mum) is none

    if chooses_again { press(tab, [:left, :left]) } else { go_back(tab, way) }
    press(tab, [:right])
    wait(7900ms)
    expect tab.is_visible(css(".countdown")) and latest_reply(home.mum) is none
    wait(200ms)
    expect latest_reply(home.mum) == "Yes"
  })
}
