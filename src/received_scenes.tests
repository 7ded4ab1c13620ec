// What the person she has told sees.
import test_tabs { css }
import server/scenarios { becomes_true, wait }
import ./helpers/household { family }
import ./helpers/telling { tell }
import ./main { play }

with scenarios, test_tabs

test "messages appear by themselves, and stand out until they're acknowledged" {
  play(() => {
    home = family()
    (tab, mums_tab) = (home.dad.open_tab("/"), home.mum.open_tab("/"))
    mums_screen = mums_tab.screen()
    expect tab.is_visible("She hasn't sent you any yet.")

    tell(home.maya, home.dad_id, "I need help")
    expect becomes_true(1s, () => tab.texts(css(".phrase")) == ["I need help"])
    expect tab.title() == "(1) New from Maya"
    wait(10m)
    tell(home.maya, home.dad_id, "Come and talk")
    wait(2m)
    expect tab.texts(css(".phrase")) == ["Come and talk", "I need help"]
    expect tab.title() == "(2) New from Maya"
    expect tab.texts(css(".messages time")) == ["2 minutes ago", "12 minutes ago"]

    tab.click("On my way: I need help")
    expect tab.texts(css(".phrase")) == ["Come and talk"] and tab.title() == "(1) New from Maya"
    expect tab.texts(css(".messages .badge")) == ["New", "On my way"]
    wait(1s)
    tab.click("Seen: Come and talk")
    expect tab.count(css(".phrase")) == 0 and tab.title() == "Ask Maya"
    expect tab.texts(css(".messages b")) == ["Come and talk", "I need help"]
    expect tab.texts(css(".messages .badge")) == ["Seen", "On my way"]
    expect mums_tab.screen() == mums_screen and mums_tab.title() == "Ask Maya"
  })
}

test "the title counts them on any screen, even in a hidden tab" {
  address = each("/", "/account", "/people")
  play(() => {
    home = family()
    tab = home.mum.open_tab(address)
    tab.hide()
    wait(2m)
    tell(home.maya, home.mum_id, "I need help")
    expect becomes_true(11s, () => tab.title() == "(1) New from Maya")
  })
}

test "on a phone, a new message and its buttons are in view with no scrolling" {
  set_time_limit(5m)
  play(() => {
    home = family()
    tell(home.maya, home.dad_id, "I picked the wrong answer")
    tab = home.dad.open_tab("/")
    tab.resize(390, 800)
    card = tab.bounding_box(css(".new-messages article"))
    expect 0.0 < card.y and card.y + card.height < tab.bounding_box(css("h1")).y < 400.0
    expect not tab.overflows_horizontally(css("html"))
  })
}
