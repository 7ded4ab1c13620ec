// She goes by a name to know who will hear an answer.
import calls { Edit }
import tasks
import test_tabs { css }
import server/saved_state
import server/scenarios { TestClient, checkpoint, start }
import ./helpers/household { id_of, invited, joined, mailed_code, signed_in }
import ./helpers/questions { invisibles }
import ./main { play }
import ./people

with scenarios

test "an organizer can't take the name of someone who asks her questions" {
  play(() => {
    (_, organizer) = (joined("dad"), signed_in("admin"))
    renaming = Server.people.rename(id_of(organizer, "admin"), Edit.of("Organizer", "dad"))
    expect organizer.send(renaming) fails e and e.kind is :invalid
  })
}

test "two people can't be invited under one name" {
  play(() => {
    organizer = signed_in("admin")
    organizer.send(Server.people.invite("Jo", "jo@example.com", :ask))
    expect organizer.send(Server.people.invite("Jo", "joanna@example.com", :ask)) fails e
      and e.kind is :invalid
  })
}

fn rename(organizer: TestClient, id: Str, from: UserName, to: UserName) {
  _ = organizer.send(Server.people.rename(id, Edit.of(from, to)))
}

fn expect_refused_for_others(organizer: TestClient, name: UserName, shown_as: Str? = none) {
  reason = "“{shown_as else name}” is, or used to be, someone else's name."
  expect organizer.send(Server.people.invite(name, "new@example.com", :ask)) fails e
    and e.message.starts_with(reason)
  expect rename(organizer, id_of(organizer, "admin"), "Organizer", name) fails e
    and e.message.starts_with(reason)
}

test "Sam's names stay Sam's, through a rename, being disabled and a restart" {
  play(() => {
    ((_, sam_id), organizer) = (invited("Sam"), signed_in("admin"))
    for name in ["sam.", "SAM"] { expect_refused_for_others(organizer, name) }
    rename(organizer, sam_id, "Sam", "Samira")
    organizer.send(Server.people.set_disabled(sam_id, true))
    start([])
    for name in ["Sam", "Samira"] { expect_refused_for_others(organizer, name) }
    rename(organizer, sam_id, "Samira", "Sam")
    expect_refused_for_others(organizer, "Samira")
  })
}

test "an invisible character makes no name, and no new one" {
  play(() => {
    ((_, sam_id), organizer) = (invited("Sam"), signed_in("admin"))
    for mark in invisibles {
      for name in ["Sam{mark}", "S{mark}am"] { expect_refused_for_others(organizer, name, "Sam") }
      blank = "{mark} \u{200b}"
      expect organizer.send(Server.people.invite(blank, "jo@example.com", :ask)) fails e
        and e.message == "That name is empty."
      expect rename(organizer, sam_id, "Sam", blank) fails e and e.message == "That name is empty."
    }

    rename(organizer, sam_id, "Sam", "Sa\u{ad}mi\u{202e}ra")
    organizer.send(Server.people.invite("J\u{feff}o", "jo@example.com", :ask))
    expect organizer.send(Server.people.list()).map(it => copy it.name)
      == ["Organizer", "Maya", "Samira", "Jo"]
  })
}

test "an invitation holds its name, and can be sent again, until it's withdrawn" {
  play(() => {
    organizer = signed_in("admin")
    var codes = Set<Text>()
    for _ in 0..2 {
      since = checkpoint()
      organizer.send(Server.people.invite("Jo", "jo@example.com", :ask))
      expect codes.add(mailed_code("jo", since))
    }

    expect_refused_for_others(organizer, "Jo")
    organizer.send(Server.people.withdraw(id_of(organizer, "jo")))
    organizer.send(Server.people.invite("Jo", "joanna@example.com", :ask))
  })
}

test "a name that someone lost before joining is free" {
  play(() => {
    organizer = signed_in("admin")
    organizer.send(Server.people.invite("Jo", "jo@example.com", :ask))
    organizer.send(Server.people.invite("Joe", "jo@example.com", :ask))
    rename(organizer, id_of(organizer, "jo"), "Joe", "Joseph")
    for name in ["Jo", "Joe"] {
      organizer.send(Server.people.invite(name, "{name}2@example.com", :ask))
    }
  })
}

test "an organizer added at startup gets the first name that's free" {
  play(() => {
    organizer = signed_in("admin")
    rename(organizer, id_of(organizer, "admin"), "Organizer", "Mum")
    organizer.send(Server.people.invite("organizer 3", "jo@example.com", :ask))
    for address in ["second", "third"] { start(["ADMIN_EMAIL={address}@example.com"]) }
    expect organizer.send(Server.people.list()).map(it => copy it.name)
      == ["Mum", "Maya", "organizer 3", "Organizer 2", "Organizer 4"]
  })
}

test "if two calls give out one name at once, just one succeeds" {
  play(() => {
    ((_, sam_id), organizer) = (invited("Sam"), signed_in("admin"))
    simulate(only: [], () => {
      won = tasks.map_index(2, i => {
        reply = if i == 0 {
          organizer.post_call(Server.people.invite("Jo", "jo@example.com", :ask))
        } else {
          organizer.post_call(Server.people.rename(sam_id, Edit.of("Sam", "Jo")))
        }

        reply.status() == 200
      })

      expect won[0] != won[1]
      expect organizer.send(Server.people.list()).count(it => it.name == "Jo") == 1
    })
  })
}

test "the People screen says why a name is refused" with test_tabs {
  play(() => {
    tab = signed_in("admin").open_tab("/people")
    tab.type("Their name", "maya")
    tab.type("Their email", "jo@example.com")
    tab.click("Invite")
    expect tab.has_text(css("form.card"), "“maya” is, or used to be, someone else's name.")

    tab.click("Rename Organizer")
    tab.type("Name", "MAYA")
    tab.click("Save")
    expect tab.has_text(css(".people form"), "“MAYA” is, or used to be, someone else's name.")
  })
}

test "people who already share a name keep it, and nobody gets it back once they've given it up" {
  var db = State {}
  db.names.insert("dad", "dad")
  db.names.insert("mum", "D\u{200b}ad.")
  accounts = saved_state.fake_tx("mum", Moment.epoch()).members
  expect is_shared(db, "dad") and is_shared(db, "Dad.")
  expect give(edit db, accounts, "dad", "dad") == "dad"
  expect give(edit db, accounts, "mum", "Dad") fails _

  _ = give(edit db, accounts, "mum", "Mum")
  expect not is_shared(db, "dad") and not is_free_for(db, "mum", "dad")
  expect give(edit db, accounts, "dad", "Dad") == "Dad"

  // She has known them both by it.
  _ = give(edit db, accounts, "dad", "Papa")
  expect not is_free_for(db, each("dad", "mum", "aide"), "Dad")
}
