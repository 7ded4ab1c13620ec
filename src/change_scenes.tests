// What's on her buttons can change without her. A press that she meant for one thing must never be
// taken for another.
import test_tabs { BrowserTab, css }
import server/scenarios { TestClient, wait }
import ./account { joined, signed_in }
import ./answering
import ./asking { ask_with }
import ./inbox_scenes { halves, heading, latest_reply, press }
import ./main { play }

with scenarios, test_tabs

test "pressing again for a question that's slow to open doesn't answer it" {
  play(() => {
    mum = joined("mum")
    _ = ask_with(mum, "Tea?", ["Yes", "No"])
    tab = signed_in("maya").open_tab("/inbox")
    tab.set_network(:offline)
    press(tab, [:right])
    wait(3s)
    expect heading(tab) == "What will you take on?"

    tab.key_down("right")
    tab.set_network(:ok)
    wait(2500ms)
    tab.key_up("right")
    wait(1m)
    expect latest_reply(mum) is none and heading(tab) == "Tea?"
  })
}
