import test_tabs { css, open_tab }
import server/scenarios
import ./helpers/household { joined, sign_in_by_form, signed_in }
import ./main { play }

test "signing in takes the right password, which its owner can change" with scenarios, test_tabs {
  play(() => {
    (_, tab) = (joined("ann"), open_tab("/"))
    sign_in_by_form(tab, "ann", "a-wrong-one")
    expect tab.is_visible("Those details don't match an account.")
    sign_in_by_form(tab, "ann", "a-password")
    tab.visit("/account")
    tab.type("Current password", "a-password")
    tab.type("New password", "another-password")
    tab.click("Change password")
    expect tab.is_visible("Your password has been changed.")
  })
}

test "signing her out takes her password" with scenarios, test_tabs {
  play(() => {
    maya = signed_in("maya")
    tab = maya.open_tab("/account")
    for _ in 0..12 {
      for button in ["Sign out", "Change password"] { tab.click(button) }
    }

    tab.type("Password, to sign out", "a-wrong-one")
    tab.click("Sign out")
    expect tab.has_text(css("form:last-of-type"), "That isn't your password.")
    expect maya.send(Server.account.me()).is_answerer

    tab.type("Password, to sign out", "a-password")
    tab.click("Sign out")
    expect tab.is_visible("Forgot your password?")
    expect maya.send(Server.account.me()) fails e and e.kind is :signed_out
  })
}

test "no field on her account's screen asks for her saved password" with scenarios, test_tabs {
  play(() => {
    tab = signed_in("maya").open_tab("/account")
    expect tab.count(css("input")) == 3 and tab.count(css("[autocomplete=new-password]")) == 3
  })
}

test "an asker signs out with one click" with scenarios, test_tabs {
  play(() => {
    mum = joined("mum")
    mum.open_tab("/account").click("Sign out")
    expect mum.send(Server.account.me()) fails e and e.kind is :signed_out
  })
}
