import test_tabs { BrowserTab, css }
import server/scenarios { TestClient, kill, start, wait }
import ../share/wording { Choices, Prompt }
import ./account { joined }
import ./main { play }

with scenarios

pub fn ask_with(
  asker: TestClient,
  prompt: Prompt,
  choices: Choices,
  patience: Patience = :day,
) -> Text {
  asker.send(Server.asking.ask(Wording { prompt, choices }, patience))
}

fn fill_in(tab: BrowserTab, prompt: Str, choices: [Str]) {
  tab.type("Question", prompt)
  for choice in choices {
    tab.type("Choices", choice)
    tab.press("enter")
  }
}

test "a question is sent once whatever the network does, and outlasts a restart" with test_tabs {
  play(() => {
    mum = joined("mum")
    tab = mum.open_tab("/")
    fill_in(tab, "A drink?", ["Tea", "Juice"])
    tab.set_network(each(:lost_request(1), :lost_reply(1), :repeat(5s)))
    tab.click("Send question")
    wait(45s)
    expect tab.texts(css(".sent h3")) == ["A drink?"] and tab.value("Question") == ""
    kill()
    start([])
    expect mum.send(Server.asking.mine()).map(it => it.wording.choices.join("/")) == ["Tea/Juice"]
  })
}

test "a mistake in a question is explained, and what was typed stays" with test_tabs {
  play(() => {
    tab = joined("mum").open_tab("/")
    (choices, message) = each(
      ("Tea", "Give from 2 to 12 choices."),
      ("a/b/c/d/e/f/g/h/i/j/k/l/m", "Give from 2 to 12 choices."),
      ("Tea/tea!", "“tea!” is there twice."),
      ("Tea/none of these", "“None of these” is always added, so leave it out."),
      ("Tea/A very tall glass of very cold apple juice", "Give each choice 1 to 40 characters."),
    )
    fill_in(tab, "A drink?", choices.split('/').list())
    tab.click("Send question")
    expect tab.has_text(css("form"), message) and tab.value("Question") == "A drink?"
    expect tab.count(css(".sent h3")) == 0
  })
}
