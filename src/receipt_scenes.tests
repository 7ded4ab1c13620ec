// The line on her inbox about her message, which mustn't let her take an earlier message's news for
// a later one's.
import test_server { every_time }
import test_tabs { BrowserTab }
import server/scenarios { becomes_true, wait }
import ./helpers/household { Family, family, invited, sign_in_by_form }
import ./helpers/screen { heading, make_message, pick, press, receipt }
import ./helpers/telling { heard_by, tell }
import ./main { play }
import ./messages
import ./people

with scenarios, test_tabs

fn send(tab: BrowserTab, name: Str, phrase: Str) {
  make_message(tab, name, phrase)
  press(tab, [:right])
  wait(3s)
}

fn open_with_dad_on_his_way(home: Family) -> BrowserTab {
  tab = home.maya.open_tab("/inbox")
  send(tab, "Dad", "I need help")
  home.dad.send(Server.messages.acknowledge(0, :on_my_way))
  expect becomes_true(3s, () => receipt(tab) == "Your message went to Dad: On my way")
  tab
}

test "for an hour her inbox shows where her latest message went and what came of it, but not its words" {
  set_time_limit(5m)
  play(() => {
    home = family()
    tell(home.maya, home.mum_id, "I'm in pain")
    tell(home.maya, home.dad_id, "I need help")
    (tab, dads_tab) = (home.maya.open_tab("/inbox"), home.dad.open_tab("/"))
    home.mum.send(Server.messages.acknowledge(0, :seen))
    wait(10s)
    expect receipt(tab) == "Your message went to Dad"

    dads_tab.click("On my way: I need help")
    expect becomes_true(3s, () => receipt(tab) == "Your message went to Dad: On my way")
    expect not tab.screen().contains("help")
    dads_tab.close()
    home.dad.send(Server.messages.acknowledge(0, :seen))
    wait(59m + 40s)
    expect receipt(tab) == "Your message went to Dad: On my way"
    wait(15s)
    expect receipt(tab) == ""
  })
}

test "the line goes once she confirms another message, and comes back for that one" {
  is_by_waiting = each(false, true)
  play(() => {
    home = family()
    tab = open_with_dad_on_his_way(home)
    make_message(tab, "Dad", "Come and talk")
    press(tab, [:left, :right])
    tab.set_network(:offline)
    make_message(tab, "Dad", "I'm in pain")
    expect receipt(tab) == "Your message went to Dad: On my way"

    if is_by_waiting { wait(8s) } else { press(tab, [:right]) }
    for pause in [100ms, 2m] {
      wait(pause)
      expect tab.is_visible("Sending to Dad…") and receipt(tab) == ""
    }

    tab.set_network(:ok)
    wait(1m)
    expect receipt(tab) == "Your message went to Dad" and heard_by(home.dad).size == 2
    home.dad.send(Server.messages.acknowledge(1, :on_my_way))
    expect becomes_true(3s, () => receipt(tab) == "Your message went to Dad: On my way")
  })
}

test "an earlier message's line stays away after a reload has lost the new one" {
  play(() => {
    home = family()
    tab = open_with_dad_on_his_way(home)
    tab.set_network(:offline)
    send(tab, "Dad", "I'm in pain")
    tab.reload()
    tab.set_network(:ok)
    for pause in [5s, 10m] {
      wait(pause)
      expect heading(tab) == "Nothing is waiting" and receipt(tab) == ""
    }

    expect heard_by(home.dad) == ["I need help"]
    send(tab, "Mum", "Come and talk")
    expect receipt(tab) == "Your message went to Mum"
  })
}

test "an earlier message's line stays away after the new one is refused, even if it's acknowledged" {
  play(() => {
    home = family()
    tab = home.maya.open_tab("/inbox")
    send(tab, "Mum", "I need help")
    make_message(tab, "Dad", "I'm in pain")
    home.mum.send(Server.people.set_disabled(home.dad_id, true))
    press(tab, [:right])
    expect tab.is_visible("Nothing was sent, because Dad has been disabled.") and receipt(tab) == ""

    home.mum.send(Server.messages.acknowledge(0, :on_my_way))
    wait(5s)
    expect receipt(tab) == ""
    for link in ["Favorites", "Inbox"] { tab.click(link) }
    expect heading(tab) == "Nothing is waiting" and receipt(tab) == ""
  })
}

type Fate = arrives | lost | reply_lost | sent_elsewhere

test "whatever becomes of each message, the line is about that one or nothing" {
  set_time_limit(5m)
  fates = List.filled_by(3, _ => Fate.all[each(0..Fate.all.size)])
  play(() => {
    home = family()
    told = [("Mum", copy home.mum_id), ("Dad", copy home.dad_id), ("Gran", invited("Gran").1)]
    tab = home.maya.open_tab("/inbox")
    for i, fate in fates {
      (name, id) = told[i]
      line = "Your message went to {name}"
      if fate is :sent_elsewhere {
        tell(home.maya, id, "I need help")
      } else {
        make_message(tab, name, "I need help")
        tab.set_network(match fate {
          :lost => :offline
          :reply_lost => :lost_reply(1)
          else => :ok
        })

        press(tab, [:right])
        expect receipt(tab) == "" or receipt(tab) == line
        if fate is not :arrives { tab.reload() }
        tab.set_network(:ok)
      }

      // A reloaded page asks after its lost save within 10 seconds, which would use up the next
      // fault.
      for pause in [3s, 8s] {
        wait(pause)
        expect receipt(tab) == if fate is :lost { "" } else { line }
      }
    }
  })
}

test "an earlier message that reaches the server last doesn't take the line, in any of her tabs" {
  set_time_limit(5m)
  is_refused = each(false, true)
  play(() => {
    home = family()
    (first, second) = (home.maya.open_tab("/inbox"), home.maya.open_tab("/inbox"))
    first.set_network(:lost_request(every_time), only: "Come and talk")
    send(first, "Mum", "Come and talk")
    make_message(second, "Dad", "I need help")
    if is_refused { home.mum.send(Server.people.set_disabled(home.dad_id, true)) }
    press(second, [:right])
    wait(3s)
    expect heard_by(home.mum).is_empty()

    first.set_network(:ok)
    wait(1m)
    expect heard_by(home.mum) == ["Come and talk"]
    for tab in [first, second] {
      expect receipt(tab) == if is_refused { "" } else { "Your message went to Dad" }
    }
  })
}

test "signing her out and in doesn't bring an earlier message's line back" {
  play(() => {
    home = family()
    tab = open_with_dad_on_his_way(home)
    make_message(tab, "Dad", "I'm in pain")
    home.mum.send(Server.people.set_disabled(home.dad_id, true))
    press(tab, [:right])
    tab.click("Your account")
    tab.type("Password, to sign out", "a-password")
    tab.click("Sign out")
    sign_in_by_form(tab, "maya", "a-password")
    wait(3s)
    expect heading(tab) == "Nothing is waiting" and receipt(tab) == ""
  })
}

test "a device that can't store anything still takes the line away, and gives no notice" {
  play(() => {
    home = family()
    tab = open_with_dad_on_his_way(home)
    tab.set_storage_full(true)
    make_message(tab, "Dad", "I'm in pain")
    home.mum.send(Server.people.set_disabled(home.dad_id, true))
    press(tab, [:right])
    wait(3s)
    expect receipt(tab) == "" and not tab.is_visible("Dismiss")
    for wanted in ["Say something", "Come and talk"] { _ = pick(tab, wanted) }
    wait(12s)
    expect receipt(tab) == "Your message went to Mum"
  })
}
