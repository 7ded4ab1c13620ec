// Whatever a mouse or a finger does on her inbox, her switches go on working.
import test_tabs { BrowserTab, css }
import server/scenarios { wait }
import ./inbox_scenes { heading }
import ./main { play }
import ./message_scenes { make_message }
import ./messages { heard_by }
import ./speaking { family }

with scenarios, test_tabs

fn slide_mouse_off(tab: BrowserTab, target: Str) {
  tab.point_at(target, 10.0, 10.0)
  tab.pointer_down()
  tab.point_at(target, 10.0, 70.0)
  tab.pointer_up()
}

test "after the mouse slips on the top bar, she can still say no, and Enter follows no link" {
  set_time_limit(5m)
  (link, is_right_click) = (each("Favorites", "Fewest Presses", "Your account"), each(false, true))
  play(() => {
    home = family()
    tab = home.maya.open_tab("/inbox")
    make_message(tab, "Dad", "I need help")
    if is_right_click { tab.right_click(link) } else { slide_mouse_off(tab, link) }
    wait(1s)
    tab.press("space")
    expect heading(tab) == "Nothing was sent"

    if is_right_click { tab.right_click(link) } else { slide_mouse_off(tab, link) }
    wait(1s)
    tab.press("enter")
    wait(20s)
    expect tab.address() == "/inbox" and heading(tab) == "Nothing is waiting"
    expect heard_by(home.dad).is_empty()
  })
}

test "nor does a link that's held up by an outage take her switches" {
  link = each("Favorites", "Phrases", "Fewest Presses")
  play(() => {
    home = family()
    tab = home.maya.open_tab("/inbox")
    make_message(tab, "Dad", "I need help")
    tab.set_network(:offline)
    tab.click(link)
    wait(1s)
    expect heading(tab) == "Tell Dad “I need help”?"
    tab.press("space")
    expect heading(tab) == "Nothing was sent"
    wait(10s)
    expect tab.address() == "/inbox" and heading(tab) == "Nothing was sent"
  })
}

test "a helper still reaches the top bar by Tab" {
  play(() => {
    tab = family().maya.open_tab("/inbox")
    key = each("tab", "shift+tab")
    for _ in 0..20 {
      if not tab.is_focused("Favorites") { tab.press(key) }
    }

    tab.press("enter")
    expect tab.address() == "/favorites"
  })
}
