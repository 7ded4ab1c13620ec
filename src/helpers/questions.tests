// Asking her a question, and answering it without her screen.
import test_tabs { BrowserTab }
import server/scenarios { TestClient }
import ../../share/patience { Patience }
import ../../share/wording { Choices, Label, Prompt, Wording }
import ../answering
import ../asking

pub fn ask_with(
  asker: TestClient,
  prompt: Prompt,
  choices: Choices,
  patience: Patience = :day,
) -> Text {
  asker.send(Server.asking.ask(Wording { prompt, choices }, patience, false))
}

pub fn ask_dinner(asker: TestClient) -> Text {
  ask_with(asker, "What's for dinner?", ["Soup", "Fish", "Curry", "Pasta"])
}

pub fn fill_in(tab: BrowserTab, prompt: Str, choices: [Str]) {
  tab.type("Question", prompt)
  for choice in choices {
    tab.type("Choices", choice)
    tab.press("enter")
  }
}

pub fn reply_to(maya: TestClient, id: Str, reply: Label) {
  maya.send(Server.answering.open(id))
  maya.send(Server.answering.answer(id, reply))
}

pub fn latest_reply(asker: TestClient) -> Text? {
  sent = asker.send(Server.asking.mine())
  if sent[0].progress is :answered(reply, _) { reply } else { none }
}

// After this, Pasta is one press, Curry two, Soup three, and the other two are four.
pub fn teach_dinner(maya: TestClient, asker: TestClient) {
  for reply in ["Pasta", "Curry", "Pasta", "Soup", "Pasta", "Curry", "Pasta"] {
    reply_to(maya, ask_dinner(asker), reply)
  }
}

// These are dropped from a new question, choice or name.
pub const invisibles: List<Text> = [
  "\u{ad}", "\u{200b}", "\u{200e}", "\u{200f}", "\u{202a}", "\u{202b}", "\u{202c}", "\u{202d}",
  "\u{202e}", "\u{2060}", "\u{2066}", "\u{2067}", "\u{2068}", "\u{2069}", "\u{feff}",
]
