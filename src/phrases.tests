import test_tabs { BrowserTab, css }
import server/scenarios { wait }
import ./helpers/household { family, signed_in }
import ./helpers/screen { heading, make_message, press }
import ./helpers/telling { counts, heard_by, phrase_presses, save_phrases, tell }
import ./main { play }

with scenarios

fn numbered(count: Size) -> List<Text> { List.filled_by(count, i => "Phrase {i}") }

test "a list that breaks a rule of choices is refused with the reason" {
  play(() => {
    maya = signed_in("maya")
    saved = maya.send(Server.phrases.list())
    refusals: List<(List<Text>, Text)> = [
      (numbered(1), "Give from 2 to 12 phrases."),
      (numbered(13), "Give from 2 to 12 phrases."),
      (["I'm cold", "im cold!"], "“im cold!” is there twice."),
      (["I'm cold", "I‘m\u{a0}co\u{200b}ld"], "“I'm cold” is there twice."),
      (["I'm cold", "\u{200b}"], "Give from 2 to 12 phrases."),
      (["I'm cold", "é".repeat(41)], "Give each phrase 1 to 40 characters."),
      (["I'm cold", "é".repeat(40) + "\u{200b}"], "Give each phrase 1 to 40 characters."),
    ]
    for (phrases, reason) in refusals {
      expect save_phrases(maya, phrases) fails e and e.message == reason
    }

    expect save_phrases(maya, numbered(2), "a-wrong-one") fails e
      and e.message == "That isn't your password."
    expect maya.send(Server.phrases.list()) == saved

    for phrases in [numbered(12), ["é".repeat(40), "None of these"]] {
      save_phrases(maya, phrases)
      expect maya.send(Server.phrases.list()) == phrases.join("\n")
    }
  })
}

test "nobody else reads or changes her phrases, even with their own password" {
  play(() => {
    home = family()
    change = Edit.of(home.maya.send(Server.phrases.list()), "Hot\nCold")
    for other in [copy home.mum, copy home.dad] {
      expect other.send(Server.phrases.list()) fails e and e.kind is :forbidden
      expect other.send(Server.phrases.save(change, "a-password")) fails e and e.kind is :forbidden
    }
  })
}

test "a phrase that's removed and put back keeps its count" {
  play(() => {
    home = family()
    tell(home.maya, home.dad_id, "Come and talk")
    save_phrases(home.maya, ["Hot", "Cold"])
    expect counts(home.maya) == "Dad 1"
    save_phrases(home.maya, ["Hot", "Cold", "come and talk!"])
    expect phrase_presses(home.maya) == "come and talk! 1, Hot 2, Cold 2"
  })
}

test "a phrase that's removed while she confirms it isn't sent, but one that's respelled is"
    with test_tabs {
  (replacement, is_sent) = each(("Cold", false), ("COME AND TALK!", true))
  play(() => {
    home = family()
    tab = home.maya.open_tab("/inbox")
    make_message(tab, "Dad", "Come and talk")
    save_phrases(home.maya, ["Hot", replacement])
    wait(9s)
    expect tab.is_visible("Nothing was sent, because that phrase has been removed.") != is_sent
    expect heard_by(home.dad).join("") == if is_sent { "Come and talk" } else { "" }
    expect counts(home.maya).is_empty() != is_sent
  })
}

const list_field = "Phrases, one on each line"

fn save_with(tab: BrowserTab, password: Str) {
  tab.type("Password, to save", password)
  tab.click("Save")
}

test "a phrase that's saved with her password is offered in her next message" with test_tabs {
  play(() => {
    home = family()
    tab = home.maya.open_tab("/inbox")
    tab.click("Phrases")
    expect tab.is_visible(
      "The phrase that you put first takes at most four presses, from your next message on."
    )
    expect tab.attribute("Password, to save", "autocomplete") == "new-password"
    expect tab.value(list_field).starts_with("I need help\nI'm in pain\n")
    tab.type(list_field, "I'm cold\nim cold!")
    save_with(tab, "a-password")
    expect tab.is_visible("“im cold!” is there twice.")

    tab.type(list_field, "Yes,  please\n\n I’m cold\n")
    save_with(tab, "a-wrong-one")
    expect tab.has_text(css("form"), "That isn't your password.")
    save_with(tab, "a-password")
    expect tab.is_visible("Your phrases have been saved.") and tab.value("Password, to save") == ""
    expect tab.value(list_field) == "Yes, please\nI'm cold"

    tab.click("Back to my inbox")
    make_message(tab, "Dad", "I'm cold")
    press(tab, [:right])
    expect heard_by(home.dad) == ["I'm cold"]
  })
}

test "a minute after a stray touch there, she's back at her inbox with her phrases unchanged"
    with test_tabs {
  set_time_limit(5m)
  target = each(list_field, "Password, to save", "Save")
  last_key = each("1", "enter")
  play(() => {
    maya = signed_in("maya")
    (saved, tab) = (maya.send(Server.phrases.list()), maya.open_tab("/inbox"))
    tab.click("Phrases")
    tab.click(target)
    for key in ["1", "space", "2", "enter", "2", last_key] {
      wait(5s)
      tab.press(key)
    }

    wait(29s)
    expect tab.address() == "/phrases"
    wait(2s)
    expect heading(tab) == "Nothing is waiting" and not tab.is_visible("Dismiss")
    expect maya.send(Server.phrases.list()) == saved

    tab.click("Phrases")
    expect tab.value(list_field) == saved
    expect not tab.is_visible("Dismiss")
  })
}

test "leaving by a touch with an edit unsaved puts no notice on her inbox" with test_tabs {
  way = each("Back to my inbox", "Inbox")
  play(() => {
    tab = signed_in("maya").open_tab("/phrases")
    tab.type(list_field, "2 1")
    tab.click(way)
    wait(1s)
    expect heading(tab) == "Nothing is waiting" and not tab.is_visible("Dismiss")
  })
}
