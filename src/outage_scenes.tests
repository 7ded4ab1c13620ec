// What she sends outlasts trouble with the network or the server, and costs her no more presses.
import test_server { every_time }
import test_tabs { css }
import server/scenarios { becomes_true, wait }
import ./helpers/household { family, joined, signed_in }
import ./helpers/questions { ask_with, latest_reply }
import ./helpers/screen { heading, make_message, press }
import ./helpers/telling { counts, heard_by }
import ./helpers/trouble { Trouble }
import ./main { play }
import ./preferences

with scenarios, test_tabs

test "a bad connection costs her no extra presses" {
  play(() => {
    mum = joined("mum")
    _ = ask_with(mum, "Film?", ["Up", "Coco", "Soul"])
    tab = signed_in("maya").open_tab("/inbox")
    press(tab, [:right, :left, :right])
    tab.set_network(each(:offline, :lost_reply(1), :lost_request(1)))
    press(tab, [:right])
    wait(2m)
    tab.set_network(:ok)
    wait(1m)
    expect latest_reply(mum) == "Coco" and heading(tab) == "Nothing is waiting"
  })
}

test "an answer whose fate isn't known is sent again by itself" {
  play(() => {
    mum = joined("mum")
    _ = ask_with(mum, "Film?", ["Up", "Coco", "Soul"])
    tab = signed_in("maya").open_tab("/inbox")
    press(tab, [:right, :left, :right])
    tab.set_network(:lost_request(every_time))
    press(tab, [:right])
    wait(2m)
    tab.set_network(:ok)
    wait(1m)
    expect latest_reply(mum) == "Coco" and heading(tab) == "Nothing is waiting"
  })
}

test "after any trouble of any length, her answer arrives and is counted once" {
  set_time_limit(5m)
  (trouble, length) = (Trouble.all[each(0..5)], each(10s, 45s, 5m))
  play(() => {
    (maya, mum) = (signed_in("maya"), joined("mum"))
    _ = ask_with(mum, "Film?", ["Up", "Coco", "Soul"])
    tab = maya.open_tab("/inbox")
    press(tab, [:right, :left, :right])
    trouble.sit_out(tab, length)
    expect latest_reply(mum) == "Coco" and heading(tab) == "Nothing is waiting"
    expect maya.send(Server.preferences.favorites())[0].slots.sum(slot => slot.times) == 1
  })
}

test "after any trouble of any length, her message arrives and is counted once" {
  set_time_limit(5m)
  (trouble, length) = (Trouble.all[each(0..5)], each(10s, 45s, 5m))
  play(() => {
    home = family()
    tab = home.maya.open_tab("/inbox")
    make_message(tab, "Dad", "Come and talk")
    trouble.sit_out(tab, length)
    expect heard_by(home.dad) == ["Come and talk"] and heading(tab) == "Nothing is waiting"
    expect counts(home.maya) == "Dad 1, Come and talk 1" and not tab.is_visible(css(".problem"))
  })
}

test "a stray touch on the top bar doesn't lose a message that's waiting for a connection" {
  set_time_limit(5m)
  (trouble, pause) =
    (each(test_server.NetworkMode.offline, :lost_request(every_time)), each(10s, 45s))
  play(() => {
    home = family()
    tab = home.maya.open_tab("/inbox")
    make_message(tab, "Dad", "Come and talk")
    tab.set_network(trouble)
    wait(pause)
    tab.click("Favorites")
    wait(5m)
    tab.set_network(:ok)
    wait(1m)
    expect heard_by(home.dad) == ["Come and talk"]
  })
}

test "once trouble at any step is over, its warning goes with no press of hers" {
  set_time_limit(5m)
  step = each(0..3)
  trouble =
    each(test_server.NetworkMode.offline, :lost_request(every_time), :lost_reply(every_time))
  play(() => {
    _ = ask_with(joined("mum"), "Tea?", ["Yes", "No"])
    tab = signed_in("maya").open_tab("/inbox")
    if step > 0 { press(tab, [:right]) }
    if step > 1 { press(tab, [:right]) }

    // She opens the question, leaves it or answers it.
    tab.set_network(trouble)
    if step == 1 { tab.press("escape") } else { press(tab, [:right]) }
    expect becomes_true(2m, () => tab.is_visible(css(".problem")))
    tab.set_network(:ok)
    wait(2m)
    expect not tab.is_visible(css(".problem"))
  })
}
