import test_tabs { open_tab }
import server/scenarios { anonymous, checkpoint }
import ./account
import ./helpers/household { joined, mailed_code, sign_in_by_form, signed_in }
import ./main { play }

test "a mailed link replaces a forgotten password, and works once" with scenarios, test_tabs {
  play(() => {
    (old_session, tab, since) = (joined("ann"), open_tab("/"), checkpoint())
    tab.click("Forgot your password?")
    tab.type("Email", "ann@example.com")
    tab.click("Send a link")
    code = mailed_code("ann", since)

    tab.visit("/reset#{code}")
    tab.type("Password", "another-password")
    tab.click("Set password")
    tab.click("Sign in with it")
    sign_in_by_form(tab, "ann", "another-password")
    expect tab.is_visible("Your account")
    expect old_session.send(Server.account.me()) fails e and e.kind is :signed_out
    expect anonymous().send(Server.reset.set_password(code, "a-third-password")) fails _
  })
}

test "a link that's opened where someone is signed in signs out anyone but her"
    with scenarios, test_tabs {
  (holder, owner) = each(("maya", "ann"), ("maya", "maya"), ("admin", "ann"))
  play(() => {
    (_, client, since) = (joined("ann"), signed_in(holder), checkpoint())
    anonymous().send(Server.reset.send_link("{owner}@example.com"))
    tab = client.open_tab("/reset#{mailed_code(owner, since)}")
    tab.type("Password", "another-password")
    tab.click("Set password")
    tab.press("enter")

    // Her own link has ended her sessions, so there's nothing left to keep.
    if holder == "maya" and owner != "maya" {
      expect tab.address() == "/account" and client.send(Server.account.me()).is_answerer
    } else {
      sign_in_by_form(tab, owner, "another-password")
      expect tab.is_visible("Your account")
    }
  })
}
