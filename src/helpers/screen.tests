// Reading her screen, and working it.
import test_tabs { BrowserTab, css }
import server/scenarios { TestClient, wait }
import ../../share/route { Side }
import ../answering
import ./household { Family, joined, signed_in }
import ./questions { ask_with }

pub fn heading(tab: BrowserTab) -> Text { tab.texts(css("h1")).join("") }

// The questions or replies on the two buttons.
pub fn halves(tab: BrowserTab) -> Text {
  Side.all.map(side => tab.texts(css(".big.{side.name} b")).join(", ")).join(" | ")
}

pub fn receipt(tab: BrowserTab) -> Text { tab.texts(css(".receipt > *")).join(": ") }

// Presses each button in turn, with a second's rest before each.
pub fn press(tab: BrowserTab, sides: [Side]) {
  for side in sides {
    wait(1s)
    tab.click(css(".big.{side.name}"))
  }
}

// Presses whichever button shows it until it's picked, and returns how many presses that took.
pub fn pick(tab: BrowserTab, wanted: Str) -> Int {
  var presses = 0
  began_at = heading(tab)
  while heading(tab) == began_at {
    sides = Side.all.filter(side => tab.texts(css(".big.{side.name} b")).has(wanted))
    presses += 1
    expect sides.size == 1 and presses <= 12
    press(tab, sides)
  }

  presses
}

// Leaves her at the question of whether to send it.
pub fn make_message(tab: BrowserTab, name: Str, phrase: Str) {
  for wanted in ["Say something", name, phrase] { _ = pick(tab, wanted) }
  expect heading(tab) == "Tell {name} “{phrase}”?"
}

// Moves the focus to a control, as someone at a keyboard would.
pub fn tab_to(tab: BrowserTab, target: Str, key: Str = "tab") {
  for _ in 0..20 {
    if not tab.is_focused(target) { tab.press(key) }
  }
}

// Returns the asker, and her page with their question open.
pub fn open_film_question() -> (TestClient, BrowserTab) {
  (maya, mum) = (signed_in("maya"), joined("mum"))
  maya.send(Server.answering.open(ask_with(mum, "Film?", ["Up", "Coco", "Soul"])))
  tab = maya.open_tab("/inbox")
  wait(1s)
  (mum, tab)
}

// What her buttons show as that question opens.
pub const all_films = "Up, Coco | Soul, None of these"

// Returns her page at the last step of a message to Dad.
pub fn open_at_help_or_pain(home: Family) -> BrowserTab {
  tab = home.maya.open_tab("/inbox")
  for wanted in ["Say something", "Dad"] { _ = pick(tab, wanted) }
  press(tab, [:right])
  expect halves(tab) == help_or_pain
  wait(1s)
  tab
}

pub const help_or_pain = "I need help | I'm in pain"
