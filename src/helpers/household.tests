// The people in a scene, and how they join and sign in.
import calls { Edit }
import test_tabs { BrowserTab }
import server/scenarios {
  Checkpoint, TestClient, anonymous, as_user, becomes_true, checkpoint, last_as_reply,
}
import ../account
import ../people { Purpose }
import ../reset

pub data Family { maya: TestClient, mum: TestClient, dad: TestClient, mum_id: Text, dad_id: Text }

// Mum is the organizer, and Dad was invited after her.
pub fn family() -> Family {
  mum = signed_in("admin")
  (mum_id, (dad, dad_id)) = (id_of(mum, "admin"), invited("Dad"))
  _ = mum.send(Server.people.rename(mum_id, Edit.of("Organizer", "Mum")))
  Family { maya: signed_in("maya"), mum, dad, mum_id, dad_id }
}

// Returns someone who has been invited to ask questions, and has signed in.
pub fn joined(name: Str) -> TestClient { invited(name).0 }

// Returns someone whom the first organizer has invited, and their account's id.
pub fn invited(name: Str, purpose: Purpose = :ask) -> (TestClient, Text) {
  (organizer, since) = (signed_in("admin"), checkpoint())
  organizer.send(Server.people.invite(name, "{name.lower_ascii()}@example.com", purpose))
  anonymous().send(Server.reset.set_password(mailed_code(name, since), "a-password"))
  (signed_in(name), id_of(organizer, name))
}

pub fn id_of(organizer: TestClient, name: Str) -> Text {
  everyone = organizer.send(Server.people.list())
  copy (everyone.first_where(it => it.email == "{name.lower_ascii()}@example.com")
    else panic("not listed")).id
}

// Returns the code in the newest mail to them, which starts with a link that ends in it.
pub fn mailed_code(name: Str, since: Checkpoint) -> Text {
  to_them: Text = "MAIL {name.lower_ascii()}@example.com"
  expect becomes_true(20s, () => not since.outgoing_calls(to_them).is_empty())
  line = copy last_as_reply(since.outgoing_calls(to_them)).body.lines()[0]
  Text(line.cut('#').1 else line)
}

// The settings in `play` add an organizer, who is `signed_in("admin")`.
pub fn signed_in(name: Str) -> TestClient {
  signing_in = Server.account.sign_in("{name}@example.com", "a-password")
  as_user(name).with_login(anonymous().post_call(signing_in))
}

pub fn sign_in_by_form(tab: BrowserTab, name: Str, password: Str) {
  tab.type("Email", "{name}@example.com")
  tab.type("Password", password)
  tab.click("Sign in")
}

pub fn make_her_an_organizer() {
  organizer = signed_in("admin")
  organizer.send(Server.people.set_role(id_of(organizer, "maya"), :organizer))
}
