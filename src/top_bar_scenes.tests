// The links at the top of each screen, which are at the bottom on a phone.
import test_tabs { css }
import server/scenarios { wait }
import ./helpers/household { family, id_of, signed_in }
import ./helpers/screen { tab_to }
import ./helpers/telling { tell }
import ./main { play }
import ./people

with scenarios, test_tabs

type Means = mouse | keyboard | touch

test "“Questions” leads to her messages, by mouse, keyboard or touch" {
  set_time_limit(5m)
  (address, means) = (each("/account", "/people"), Means.all[each(0..3)])
  play(() => {
    home = family()
    (asker, id) = if address == "/people" {
      (copy home.mum, copy home.mum_id)
    } else {
      (copy home.dad, copy home.dad_id)
    }

    tab = asker.open_tab(address)
    if means is :touch { tab.resize(390, 800) }
    tell(home.maya, id, "I need help")
    wait(2s)
    match means {
      :mouse => tab.click("Questions")
      :touch => tab.tap("Questions")
      :keyboard => {
        tab_to(tab, "Questions")
        tab.press("enter")
      }
    }

    expect tab.address() == "/" and tab.texts(css(".phrase")) == ["I need help"]
  })
}

const screens = [
  ("Questions", "/"),
  ("Inbox", "/inbox"),
  ("Favorites", "/favorites"),
  ("Phrases", "/phrases"),
  ("Buttons", "/buttons"),
  ("People", "/people"),
]

test "whoever is signed in, each link that they're shown leads to its screen, and is marked there" {
  name = each("maya", "dad", "admin")
  play(() => {
    home = family()
    home.mum.send(Server.people.set_role(id_of(home.mum, "maya"), :organizer))
    tab = signed_in(name).open_tab("/account")
    labels = tab.texts(css("nav a"))
    expect not labels.is_empty()
    for label in labels {
      tab.click(label)
      expect screens.any(screen => screen.0 == label and screen.1 == tab.address())
      expect tab.texts(css("nav [aria-current]")) == [copy label]
      tab.click("Your account")
      expect tab.address() == "/account" and tab.count(css("nav [aria-current]")) == 0
    }
  })
}
