import test_tabs { BrowserTab, css, open_tab }
import server/scenarios { Checkpoint, TestClient, anonymous, as_user, becomes_true, last_as_reply }
import ./main { play }
import ./people { invited }

// Returns someone who has been invited to ask questions, and has signed in.
pub fn joined(name: Str) -> TestClient { invited(name).0 }

// Returns the code in the newest mail to them, which starts with a link that ends in it.
pub fn mailed_code(name: Str, since: Checkpoint) -> Text {
  to_them: Text = "MAIL {name.lower_ascii()}@example.com"
  expect becomes_true(20s, () => not since.outgoing_calls(to_them).is_empty())
  line = copy last_as_reply(since.outgoing_calls(to_them)).body.lines()[0]
  Text(line.cut('#').1 else line)
}

// The settings in `play` add an organizer, who is `signed_in("admin")`.
pub fn signed_in(name: Str) -> TestClient {
  signing_in = Server.account.sign_in("{name}@example.com", "a-password")
  as_user(name).with_login(anonymous().post_call(signing_in))
}

pub fn sign_in_by_form(tab: BrowserTab, name: Str, password: Str) {
  tab.type("Email", "{name}@example.com")
  tab.type("Password", password)
  tab.click("Sign in")
}

test "signing in takes the right password, which its owner can change" with scenarios, test_tabs {
  play(() => {
    (_, tab) = (joined("ann"), open_tab("/"))
    sign_in_by_form(tab, "ann", "a-wrong-one")
    expect tab.is_visible("Those details don't match an account.")
    sign_in_by_form(tab, "ann", "a-password")
    tab.visit("/account")
    tab.type("Current password", "a-password")
    tab.type("New password", "another-password")
    tab.click("Change password")
    expect tab.is_visible("Your password has been changed.")
  })
}

test "signing her out takes her password" with scenarios, test_tabs {
  play(() => {
    maya = signed_in("maya")
    tab = maya.open_tab("/account")
    for _ in 0..12 {
      for button in ["Sign out", "Change password"] { tab.click(button) }
    }

    tab.type("Password, to sign out", "a-wrong-one")
    tab.click("Sign out")
    expect tab.has_text(css("form:last-of-type"), "That isn't your password.")
    expect maya.send(Server.account.me()).is_answerer

    tab.type("Password, to sign out", "a-password")
    tab.click("Sign out")
    expect tab.is_visible("Forgot your password?")
    expect maya.send(Server.account.me()) fails e and e.kind is :signed_out
  })
}

test "no field on her account's screen asks for her saved password" with scenarios, test_tabs {
  play(() => {
    tab = signed_in("maya").open_tab("/account")
    expect tab.count(css("input")) == 3 and tab.count(css("[autocomplete=new-password]")) == 3
  })
}

test "an asker signs out with one click" with scenarios, test_tabs {
  play(() => {
    mum = joined("mum")
    mum.open_tab("/account").click("Sign out")
    expect mum.send(Server.account.me()) fails e and e.kind is :signed_out
  })
}
