// The line on her inbox mustn't let her take an earlier message's news for a later one's.
import test_tabs { BrowserTab }
import server/scenarios { becomes_true, wait }
import ./inbox_scenes { heading, press }
import ./main { play }
import ./message_scenes { make_message, receipt }
import ./messages { heard_by }
import ./people
import ./speaking { Family, family }

with scenarios, test_tabs

fn send(tab: BrowserTab, name: Str, phrase: Str) {
  make_message(tab, name, phrase)
  press(tab, [:right])
  wait(3s)
}

fn open_with_dad_on_his_way(home: Family) -> BrowserTab {
  tab = home.maya.open_tab("/inbox")
  send(tab, "Dad", "I need help")
  home.dad.send(Server.messages.acknowledge(0, :on_my_way))
  expect becomes_true(3s, () => receipt(tab) == "Your message went to Dad: On my way")
  tab
}

test "the line goes once she confirms another message, and comes back for that one" {
  is_by_waiting = each(false, true)
  play(() => {
    home = family()
    tab = open_with_dad_on_his_way(home)
    make_message(tab, "Dad", "Come and talk")
    press(tab, [:left, :right])
    tab.set_network(:offline)
    make_message(tab, "Dad", "I'm in pain")
    expect receipt(tab) == "Your message went to Dad: On my way"

    if is_by_waiting { wait(8s) } else { press(tab, [:right]) }
    for pause in [100ms, 2m] {
      wait(pause)
      expect tab.is_visible("Sending to Dad…") and receipt(tab) == ""
    }

    tab.set_network(:ok)
    wait(1m)
    expect receipt(tab) == "Your message went to Dad" and heard_by(home.dad).size == 2
    home.dad.send(Server.messages.acknowledge(1, :on_my_way))
    expect becomes_true(3s, () => receipt(tab) == "Your message went to Dad: On my way")
  })
}

test "it stays away after a reload has lost the new message" {
  play(() => {
    home = family()
    tab = open_with_dad_on_his_way(home)
    tab.set_network(:offline)
    send(tab, "Dad", "I'm in pain")
    tab.reload()
    tab.set_network(:ok)
    for pause in [5s, 10m] {
      wait(pause)
      expect heading(tab) == "Nothing is waiting" and receipt(tab) == ""
    }

    expect heard_by(home.dad) == ["I need help"]
    send(tab, "Mum", "Come and talk")
    expect receipt(tab) == "Your message went to Mum"
  })
}

test "and after the new one is refused, though the earlier one is then acknowledged" {
  play(() => {
    home = family()
    tab = home.maya.open_tab("/inbox")
    send(tab, "Mum", "I need help")
    make_message(tab, "Dad", "I'm in pain")
    home.mum.send(Server.people.set_disabled(home.dad_id, true))
    press(tab, [:right])
    expect tab.is_visible("Nothing was sent, because Dad has been disabled.") and receipt(tab) == ""

    home.mum.send(Server.messages.acknowledge(0, :on_my_way))
    wait(5s)
    expect receipt(tab) == ""
    for link in ["Favorites", "Inbox"] { tab.click(link) }
    expect heading(tab) == "Nothing is waiting" and receipt(tab) == ""
  })
}
