// Which keys count as her switches, and who else may have them.
import test_tabs { css }
import server/scenarios { wait }
import ./helpers/hands { Hand }
import ./helpers/household { family, id_of, signed_in }
import ./helpers/screen { halves, heading, help_or_pain, open_at_help_or_pain, press, tab_to }
import ./helpers/telling { heard_by }
import ./main { play }
import ./people

with scenarios, test_tabs

test "a switch's key is no press with Ctrl, Alt or Meta" {
  play(() => {
    tab = open_at_help_or_pain(family())
    for shortcut in ["ctrl+enter", "ctrl+space", "alt+enter", "meta+enter"] {
      tab.press(shortcut)
      wait(1s)
      expect halves(tab) == help_or_pain
    }

    tab.press("space")
    expect heading(tab) == "Tell Dad “I need help”?"
  })
}

test "a helper who holds Escape until it repeats takes her back just one press" {
  play(() => {
    home = family()
    tab = open_at_help_or_pain(home)
    press(tab, [:left])
    tab.key_down("escape")
    for _ in 0..10 {
      wait(500ms)
      tab.key_repeat("escape")
    }

    tab.key_up("escape")
    wait(10s)
    expect halves(tab) == help_or_pain and heard_by(home.dad).is_empty()
  })
}

test "a key that's down as her window loses the focus is let go, with no press and no hold" {
  next_key = each("space", "1")
  play(() => {
    home = family()
    tab = open_at_help_or_pain(home)
    tab.key_down("space")
    wait(1s)
    tab.hide()
    wait(10s)
    tab.show()

    // A test can't press a key that it still holds, so only with "1" is Space never heard to lift.
    if next_key == "space" { tab.key_up("space") }
    expect halves(tab) == help_or_pain
    tab.press(next_key)
    wait(7900ms)
    expect heading(tab) == "Tell Dad “I need help”?" and heard_by(home.dad).is_empty()
    wait(200ms)
    expect heard_by(home.dad) == ["I need help"]
  })
}

test "a helper who has tabbed to the top bar has the keys, until the page is touched" {
  set_time_limit(5m)
  play(() => {
    tab = open_at_help_or_pain(family())
    tab_to(tab, "Favorites")
    for key in ["1", "escape"] { tab.press(key) }
    expect halves(tab) == help_or_pain and tab.is_focused("Favorites")

    tab.right_click("Favorites")
    wait(1s)
    tab.press("1")
    expect heading(tab) == "Tell Dad “I need help”?"
  })
}

test "after a Tab on Buttons, her switches only lead back from its button, or after a touch" {
  is_touched = each(false, true)
  play(() => {
    tab = signed_in("maya").open_tab("/buttons")
    tab_to(tab, "Save", key: "shift+tab")
    tab.press("1")
    expect tab.address() == "/buttons"

    if is_touched { tab.click("After 3 seconds") } else { tab_to(tab, "Back to my inbox") }
    tab.press("1")
    expect tab.address() == "/inbox"
  })
}

test "a key is heard to lift even if Shift has changed its name" {
  play(() => {
    tab = open_at_help_or_pain(family())
    Hand.one.land(tab)
    tab.key_down("shift")
    Hand.one.lift(tab)
    tab.key_up("shift")
    expect heading(tab) == "Tell Dad “I need help”?" and tab.is_visible(css(".countdown"))
  })
}

test "a helper still reaches the top bar by Tab" {
  play(() => {
    tab = family().maya.open_tab("/inbox")
    tab_to(tab, "Favorites", key: each("tab", "shift+tab"))
    tab.press("enter")
    expect tab.address() == "/favorites"
  })
}

test "if her session ends on her inbox, the keys go to the form that signs her in" {
  play(() => {
    home = family()
    tab = home.maya.open_tab("/inbox")
    home.mum.send(Server.people.set_disabled(id_of(home.mum, "maya"), true))
    wait(10s)
    tab.type("Password", "")
    for key in ["1", "space", "2"] { tab.press(key) }
    expect tab.value("Password") == "1 2"
  })
}
