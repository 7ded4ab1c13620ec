// The links at the top of each screen, which are at the bottom on a phone.
import test_tabs { css }
import server/scenarios { wait }
import ./main { play }
import ./speaking { family, tell }

with scenarios, test_tabs

type Means = mouse | keyboard | touch

test "“Questions” leads to her messages, by mouse, keyboard or touch" {
  set_time_limit(5m)
  (address, means) = (each("/account", "/people"), Means.all[each(0..3)])
  play(() => {
    home = family()
    (asker, id) = if address == "/people" {
      (copy home.mum, copy home.mum_id)
    } else {
      (copy home.dad, copy home.dad_id)
    }

    tab = asker.open_tab(address)
    if means is :touch { tab.resize(390, 800) }
    tell(home.maya, id, "I need help")
    wait(2s)
    match means {
      :mouse => tab.click("Questions")
      :touch => tab.tap("Questions")
      :keyboard => {
        for _ in 0..20 {
          if not tab.is_focused("Questions") { tab.press("tab") }
        }

        tab.press("enter")
      }
    }

    expect tab.address() == "/" and tab.texts(css(".phrase")) == ["I need help"]
  })
}
