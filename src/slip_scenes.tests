// Whatever a mouse or a finger does on her inbox, her switches go on working.
import test_tabs { BrowserTab, css }
import server/scenarios { wait }
import ./helpers/household { family }
import ./helpers/screen { halves, heading, make_message, open_film_question }
import ./helpers/telling { heard_by }
import ./main { play }

with scenarios, test_tabs

test "a stray touch on the top bar doesn't cut off her switches" {
  play(() => {
    (_, tab) = open_film_question()
    tab.click(each("Inbox", "Fewest Presses"))
    wait(1s)
    tab.press("enter")
    expect halves(tab) == "Soul | None of these"
  })
}

fn slide_mouse_off(tab: BrowserTab, target: Str) {
  tab.point_at(target, 10.0, 10.0)
  tab.pointer_down()
  tab.point_at(target, 10.0, 70.0)
  tab.pointer_up()
}

test "after the mouse slips on the top bar, she can still say no, and Enter follows no link" {
  set_time_limit(5m)
  (link, is_right_click) = (each("Favorites", "Fewest Presses", "Your account"), each(false, true))
  play(() => {
    home = family()
    tab = home.maya.open_tab("/inbox")
    make_message(tab, "Dad", "I need help")
    if is_right_click { tab.right_click(link) } else { slide_mouse_off(tab, link) }
    wait(1s)
    tab.press("space")
    expect heading(tab) == "Nothing was sent"

    if is_right_click { tab.right_click(link) } else { slide_mouse_off(tab, link) }
    wait(1s)
    tab.press("enter")
    wait(20s)
    expect tab.address() == "/inbox" and heading(tab) == "Nothing is waiting"
    expect heard_by(home.dad).is_empty()
  })
}

test "a link that's held up by an outage doesn't take her switches" {
  link = each("Favorites", "Phrases", "Fewest Presses")
  play(() => {
    home = family()
    tab = home.maya.open_tab("/inbox")
    make_message(tab, "Dad", "I need help")
    tab.set_network(:offline)
    tab.click(link)
    wait(1s)
    expect heading(tab) == "Tell Dad “I need help”?"
    tab.press("space")
    expect heading(tab) == "Nothing was sent"
    wait(10s)
    expect tab.address() == "/inbox" and heading(tab) == "Nothing was sent"
  })
}

const parts: List<Text> = [
  ".brand",
  "nav a:nth-child(2)",
  ".account-link",
  "header",
  "h1",
  ".big.left",
  "footer button",
]

// None of these is a whole click, which would be meant. The slides end on "Send it".
type Slip = mouse_slides | mouse_stays | right_click | finger_slides | touch_is_canceled

fn make(tab: BrowserTab, slip: Slip, target: Str) {
  match slip {
    :mouse_slides | :mouse_stays => {
      tab.point_at(target, 10.0, 10.0)
      tab.pointer_down()
      tab.point_at(css(".big.right"), 50.0, 50.0)
      if slip is :mouse_slides { tab.pointer_up() }
    }
    :right_click => tab.right_click(target)
    :finger_slides | :touch_is_canceled => {
      tab.finger_down(target, 10.0, 10.0)
      tab.finger_move(css(".big.right"), 50.0, 50.0)
      if slip is :finger_slides { tab.finger_up() } else { tab.cancel_touch() }
    }
  }
}

test "after any slip on any part of her inbox, a switch works, even one that she had begun to press" {
  set_time_limit(5m)
  slip = Slip.all[each(0..Slip.all.size)]
  play(() => {
    home = family()
    tab = home.maya.open_tab("/inbox")
    make_message(tab, "Dad", "I need help")
    for part in parts {
      for is_pressing in [false, true] {
        // What lands on her button is a press of its own, unless she's already on it.
        if part == ".big.left" and (not is_pressing or slip is :mouse_stays) { continue }

        // A helper has been at the keyboard.
        wait(400ms)
        tab.press("shift+tab")
        if is_pressing {
          tab.click(css("h1"))
          tab.key_down("space")
        }

        make(tab, slip, css(part))
        if not is_pressing { tab.key_down("space") }
        tab.key_up("space")
        expect tab.address() == "/inbox" and heading(tab) == "Nothing was sent"
        if slip is :mouse_stays { tab.pointer_up() }

        for key in ["space", "enter", "enter", "space"] {
          wait(400ms)
          tab.press(key)
        }

        expect heading(tab) == "Tell Dad “I need help”?"
      }
    }
  })
}
