// A stray touch can take her off her inbox, and she may have only her switches to get back with.
import test_tabs { BrowserTab, css }
import server/scenarios { wait }
import ../share/pace { Pace }
import ./account
import ./helpers/household { id_of, joined, make_her_an_organizer, signed_in }
import ./helpers/questions { ask_dinner, reply_to }
import ./helpers/screen { all_films, halves, heading, open_film_question, press, tab_to }
import ./main { play }
import ./people
import ./preferences

with scenarios, test_tabs

fn open_with_a_favorite(address: Str) -> BrowserTab {
  maya = signed_in("maya")
  reply_to(maya, ask_dinner(joined("mum")), "Soup")
  maya.open_tab(address)
}

test "either switch brings her back from another screen" {
  play(() => {
    (_, tab) = open_film_question()
    tab.click("Buttons")
    tab.click(each("Your account", "Buttons", css("h1")))
    tab.press(each("space", "enter", "left", "2"))
    expect tab.address() == "/inbox" and halves(tab) == all_films
  })
}

test "a switch brings her back after a touch on one of her favorites" {
  play(() => {
    tab = open_with_a_favorite("/favorites")
    tab.click(css(".for-answers article h2"))
    tab.press("space")
    expect tab.address() == "/inbox"
  })
}

test "whatever she has touched on Favorites or Buttons, any switch brings her back and changes nothing" {
  set_time_limit(5m)
  (address, target) = each(
    ("/favorites", css(".for-answers article li:first-child")),
    ("/favorites", "Start afresh: What's for dinner?"),
    ("/buttons", css("kbd", text: "Space")),
    ("/buttons", "After 3 seconds"),
    ("/buttons", "Save"),
  )
  key = each("space", "enter", "1", "2", "left", "right")
  play(() => {
    tab = open_with_a_favorite(address)
    tab.click(target)
    wait(1s)
    tab.press(key)
    expect tab.address() == "/inbox"

    maya = signed_in("maya")
    expect maya.send(Server.preferences.favorites()).size == 1
    expect maya.send(Server.preferences.pace()) == Pace {}
  })
}

test "a helper can still work those screens by keyboard, and type her password" {
  play(() => {
    tab = open_with_a_favorite("/favorites")
    start_afresh = "Start afresh: What's for dinner?"
    if each(true, false) {
      tab_to(tab, start_afresh)
      tab.press("enter")
    } else {
      tab.click(start_afresh)
    }

    for key in ["tab", "enter"] { tab.press(key) }
    expect tab.is_visible("Once you've answered a question, it appears here.")

    tab.click("Your account")
    tab.type("New password", "1 2 buckle my shoe")
    expect tab.value("New password") == "1 2 buckle my shoe"
  })
}

test "if her session ends on one of those screens, the keys go to the form that signs her in" {
  play(() => {
    (tab, organizer) = (open_with_a_favorite("/favorites"), signed_in("admin"))
    her = organizer.send(Server.people.list()).first_where(it => it.is_answerer)
      else panic("she's listed")
    organizer.send(Server.people.set_disabled(her.id, true))
    wait(10s)
    tab.type("Password", "")
    for key in ["1", "space", "2"] { tab.press(key) }
    expect tab.value("Password") == "1 2"
  })
}

test "she's back a minute after touching a password field, where her switches only type" {
  play(() => {
    _ = ask_dinner(joined("mum"))
    tab = signed_in("maya").open_tab("/inbox")
    tab.tap("Your account")
    wait(20s)
    tab.tap("New password")
    for key in ["space", "1", "2", "enter", "1", "left", "right", "2", "enter", "space", "enter"] {
      wait(5s)
      tab.press(key)
    }

    wait(4500ms)
    expect tab.address() == "/account"
    wait(1s)
    expect tab.address() == "/inbox"

    wait(1s)
    tab.press("enter")
    expect heading(tab) == "What's for dinner?"
    expect signed_in("maya").send(Server.account.me()).is_answerer
  })
}

test "a stray touch on “Sign out” leaves her signed in" {
  play(() => {
    tab = signed_in("maya").open_tab("/inbox")
    tab.tap("Your account")
    tab.tap("Sign out")
    tab.visit("/inbox")
    expect heading(tab) == "Nothing is waiting"
  })
}

// `screen` writes a button or a link as [Name] or [Name: text], and a field as <Name: "text">.
fn controls_on(tab: BrowserTab) -> List<Text> {
  var names = List<Text>()
  for part in tab.screen().replace("<", "[").replace(">", "]").split('[') {
    (written, some(_)) = part.cut(']') else continue
    name = written.cut_last(':').0.cut(',').0
    if tab.count(name) == 1 { names.push(name) }
  }

  names
}

table Switch | key: Str {
  space      | "space"
  enter      | "enter"
  one        | "1"
  two        | "2"
  left       | "left"
  right      | "right"
}

table Screen | address: Str | has_fields: Bool {
  account    | "/account"   | true
  people     | "/people"    | true
  phrases    | "/phrases"   | true
  favorites  | "/favorites" | false
  buttons    | "/buttons"   | false
}

// A touch picks its control by counting from the end of the screen.
type Stray = touch(u8) | press(Switch)
type Strays = List<Stray> where 1 <= it.size <= 8

test "whatever she touches, she stays signed in, and gets back by waiting or with a switch" (
  first: Screen,
  strays: Strays,
  switch: Switch,
) {
  set_time_limit(5m)
  play(() => {
    make_her_an_organizer()
    tab = open_with_a_favorite(first.address)
    for stray in strays {
      wait(1s)
      match stray {
        :touch(number) => {
          controls = controls_on(tab).reversed()
          tab.click(controls[number % controls.size])
        }
        :press(pressed) => tab.press(pressed.key)
      }
    }

    wait(61s)
    if Screen.all.any(it => it.address == tab.address() and not it.has_fields) {
      tab.press(switch.key)
    }

    // Her strays may have started a message, which goes by itself.
    expect tab.address() == "/inbox"
    if tab.is_visible("Back") { wait(1m) }
    expect heading(tab) == "Nothing is waiting"
  })
}

test "a helper who keeps typing or touching isn't sent away, and what they leave is dropped" {
  set_time_limit(5m)
  (address, field) =
    each(("/account", "New password"), ("/people", "Their name"), ("/phrases", "Password, to save"))
  by_touch = each(false, true)
  play(() => {
    make_her_an_organizer()
    tab = signed_in("maya").open_tab(address)
    tab.type(field, "a")
    for _ in 0..6 {
      wait(30s)
      if by_touch { tab.click(css("h1")) } else { tab.press("a") }
    }

    wait(59s)
    expect tab.address() == address and tab.value(field) == if by_touch { "a" } else { "aaaaaaa" }
    wait(2s)
    expect tab.address() == "/inbox" and not tab.is_visible("Dismiss")

    if each(true, false) { tab.back() } else { tab.visit(address) }
    expect tab.value(field) == "" and not tab.is_visible("Dismiss")
  })
}

test "a rename that's left half typed is dropped too" {
  play(() => {
    make_her_an_organizer()
    tab = signed_in("maya").open_tab("/people")
    tab.click("Rename Organizer")
    tab.type("Name", "Grandad")
    wait(61s)
    expect tab.address() == "/inbox"
    tab.click("People")
    expect not tab.screen().contains("Grandad")
    tab.click("Rename Organizer")
    expect tab.value("Name") == "Organizer"
  })
}

test "waiting sends nobody else away, nor her from a screen where her switches work" {
  (name, address) = each(("admin", "/account"), ("admin", "/people"), ("maya", "/buttons"))
  play(() => {
    tab = signed_in(name).open_tab(address)
    wait(5m)
    expect tab.address() == address
  })
}

test "waiting doesn't send away a helper who is signing her in again" {
  play(() => {
    (tab, organizer) = (signed_in("maya").open_tab("/account"), signed_in("admin"))
    organizer.send(Server.people.set_disabled(id_of(organizer, "maya"), true))
    wait(10s)
    tab.type("Email", "maya@example.com")
    wait(5m)
    expect tab.address() == "/account" and tab.value("Email") == "maya@example.com"
  })
}

test "if her minute runs out in an outage, her switches work once that's over" {
  play(() => {
    _ = ask_dinner(joined("mum"))
    tab = signed_in("maya").open_tab("/account")
    tab.click("New password")
    tab.set_network(:offline)
    wait(3m)
    tab.set_network(:ok)
    wait(1m)
    tab.press("enter")
    expect tab.address() == "/inbox" and heading(tab) == "What's for dinner?"
  })
}
