// A stray touch can take her off her inbox, and she may have only her switches to get back with.
import test_tabs { BrowserTab, css }
import server/scenarios { wait }
import ./account { joined, signed_in }
import ./answering { ask_dinner, reply_to }
import ./main { play }

with scenarios, test_tabs

fn open_with_a_favorite(address: Str) -> BrowserTab {
  maya = signed_in("maya")
  reply_to(maya, ask_dinner(joined("mum")), "Soup")
  maya.open_tab(address)
}

test "a switch brings her back after a touch on one of her favorites" {
  play(() => {
    tab = open_with_a_favorite("/favorites")
    tab.click(css("article h2"))
    tab.press("space")
    expect tab.address() == "/inbox"
  })
}
