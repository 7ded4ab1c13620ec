// She can't reload her page, so after a deploy it has to do that itself. A scene's server always
// matches its page, and never fails for no reason, so these tests use a fake one.
import test_server { TestRequest, TestResponse }
import test_tabs { BrowserTab, css, open_tab, wait }

// The real server sends this, with 400, for a call that a deploy has changed.
const outdated = "This page is out of date. Please reload it."

const tea = """
  \{"id": "1", "asker": "Mum", "prompt": "Tea?", "slots": [
    \{"reply": "Yes", "times": 0, "route": ["left"]},
    \{"reply": "No", "times": 0, "route": ["right", "left"]},
    \{"reply": "None of these", "times": 0, "route": ["right", "right"]}]}
  """

const menu = """
  \{"people": [\{"id": "m", "slot": \{"reply": "Mum", "times": 0, "route": []}}], "phrases": [
    \{"reply": "Help", "times": 0, "route": ["left"]},
    \{"reply": "Drink", "times": 0, "route": ["right"]}]}
  """

type Tea = unasked | waiting | open

// It can't tell a new page from an old one, so it refuses the `changed` call from both.
type FakeServer {
  tea: Tea,
  changed: Text = "",
  answers: List<Text> = [],
  messages: List<Text> = [],
}

FakeServer is Server {
  fn handle(edit self, request: TestRequest) -> TestResponse? {
    call = request.path.cut('?').0
    if call == "/_calls/{@changed}" {
      return json(400, "\{\"kind\": \"out_of_date\", \"message\": \"{outdated}\"}")
    }

    match call {
      "/_calls/account/me" =>
        json(200, `{"name": "Maya", "is_organizer": false, "is_answerer": true}`)
      "/_calls/preferences/pace" => json(
        200,
        `{"easier": "left", "settling": "off", "sending": "by_press", "holding": "medium"}`,
      )
      "/_calls/speaking/menu" => json(200, menu)
      "/_calls/speaking/latest" => json(200, "null")
      "/_calls/answering/inbox" => {
        open = if @tea is :open { tea } else { "null" }
        waiting = if @tea is :unasked { "" } else { tea }
        json(200, "\{\"open\": {open}, \"waiting\": [{waiting}]}")
      }
      "/_calls/answering/answer" => {
        @answers.push(request.body)
        @tea = :unasked
        json(200, "null")
      }
      "/_calls/speaking/send" => {
        @messages.push(request.body)
        if @messages.size == 1 { TestResponse { status: 403 } } else { json(200, "null") }
      }
      else => TestResponse { status: 404 }
    }
  }
}

pub fn json(status: Int, body: Str) -> TestResponse {
  TestResponse { status, body, headers: [("content-type", "application/json")] }
}

fn heading(tab: BrowserTab) -> Text { tab.texts(css("h1")).join("") }

// An old page keeps its last result on the screen. A new one has only the refusal to show.
fn has_reloaded(tab: BrowserTab) -> Bool { heading(tab) == outdated }

test "an empty inbox reloads when one of its queries has changed"
    with test_tabs, Server = FakeServer { tea: :unasked } {
  tab = open_tab("/inbox")
  Server.changed =
    each("answering/inbox", "preferences/pace", "account/me", "speaking/menu", "speaking/latest")
  wait(10s)
  expect has_reloaded(tab)

  (Server.changed, Server.tea) = ("", :open)
  wait(30s)
  tab.press("space")
  expect heading(tab) == "Tell Mum “Yes”?"
}

test "a press whose call has changed reloads the page, and her switches still work"
    with test_tabs, Server = FakeServer { tea: :open } {
  (changed, keys) = each(("answer", "1 2"), ("leave", "1 1 2"))
  tab = open_tab("/inbox")
  Server.changed = "answering/{changed}"
  for key in keys.split(' ') { tab.press(key) }
  wait(1s)
  expect heading(tab) == "Tea?" and not tab.is_visible(outdated)
  expect tab.browser_messages().is_empty()

  Server.changed = ""
  for key in ["1", "2"] { tab.press(key) }
  expect Server.answers == [`{"id":"1","reply":"Yes"}`]
}

test "a press that opens a question reloads the page if that call has changed"
    with test_tabs, Server = FakeServer { tea: :waiting, changed: "answering/open" } {
  tab = open_tab("/inbox")
  tab.press("2")
  wait(1s)
  expect tab.received_text().contains(outdated) and not tab.is_visible(outdated)
  expect heading(tab) == "What will you take on?"
}

test "a reload waits for the answer that she has begun"
    with test_tabs, Server = FakeServer { tea: :open } {
  tab = open_tab("/inbox")
  tab.press("2")
  Server.changed = "answering/inbox"
  wait(30s)
  for key in ["1", "2"] { tab.press(key) }
  expect Server.answers == [`{"id":"1","reply":"No"}`]
  expect tab.is_visible("Sent to Mum, and nobody else.")
  wait(3s)
  expect has_reloaded(tab)
}

test "a reload waits for the message that she has started"
    with test_tabs, Server = FakeServer { tea: :unasked } {
  tab = open_tab("/inbox")
  tab.press("2")
  Server.changed = "answering/inbox"
  wait(119s)
  expect heading(tab) == "What will you tell Mum?"
  wait(3s)
  expect has_reloaded(tab)
}

test "a reload waits for an answer that she sent while the server was down"
    with test_tabs, Server = FakeServer { tea: :open } {
  tab = open_tab("/inbox")
  tab.set_network(:offline)
  for key in ["1", "2"] { tab.press(key) }
  wait(each(10s, 32s, 2m))
  Server.changed = "answering/inbox"
  tab.set_network(:ok)
  wait(1m)
  expect Server.answers == [`{"id":"1","reply":"Yes"}`] and has_reloaded(tab)
}

test "the page reloads if her inbox is refused as she comes back from another screen"
    with test_tabs, Server = FakeServer { tea: :unasked, changed: "answering/inbox" } {
  tab = open_tab("/buttons")
  tab.press("1")
  tab.focus("Go to the questions")
  wait(10s)
  expect not tab.is_focused("Go to the questions")
}

// The browser would put its own error in place of a page that's reloaded then.
test "an outage doesn't reload the page" with test_tabs, Server = FakeServer { tea: :open } {
  tab = open_tab("/inbox")
  tab.set_network(:offline)
  wait(5m)
  expect heading(tab) == "Tea?"
}

test "a message that she sends again after a failure is marked as the same one, and her next isn't"
    with test_tabs, Server = FakeServer { tea: :unasked } {
  tab = open_tab("/inbox")
  for key in ["2", "1", "2", "2", "2", "1", "2"] {
    tab.press(key)
    wait(3s)
  }

  expect Server.messages is [failed, again, next] and again == failed and next != failed
}
