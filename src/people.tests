import test_tabs { css }
import server/scenarios { anonymous, checkpoint }
import ./account
import ./answering
import ./asking
import ./helpers/household { id_of, invited, joined, mailed_code, signed_in }
import ./helpers/questions { ask_dinner, ask_with, reply_to }
import ./main { play, play_on_new_server }
import ./people
import ./reset

test "an organizer invites someone, promotes, demotes and disables them" with scenarios, test_tabs {
  play(() => {
    (tab, since) = (signed_in("admin").open_tab("/people"), checkpoint())
    tab.type("Their name", "ann")
    tab.type("Their email", "ann@example.com")
    tab.click("Invite")
    anonymous().send(Server.reset.set_password(mailed_code("ann", since), "a-password"))
    ann = signed_in("ann")
    tab.reload()

    tab.click("Make ann an organizer")
    expect ann.send(Server.people.list()).size == 3
    tab.click("Stop ann organizing")
    expect ann.send(Server.people.list()) fails e and e.kind is :forbidden
    tab.click("Disable ann")
    expect ann.send(Server.people.list()) fails e and e.kind is :signed_out
  })
}

test "the first organizer gives themselves a name" with scenarios, test_tabs {
  play(() => {
    tab = signed_in("admin").open_tab("/people")
    tab.click("Rename Organizer")
    tab.type("Name", "Mum")
    tab.click("Save")
    expect tab.texts(css(".people strong")) == ["Mum", "Maya"]
  })
}

test "a member can't invite, rename, promote or disable anyone" with scenarios {
  play(() => {
    (ann, ann_id) = invited("ann")
    expect ann.send(Server.people.invite("cy", "cy@example.com", :ask)) fails e
      and e.kind is :forbidden
    for id in [ann_id, id_of(signed_in("admin"), "admin")] {
      expect ann.send(Server.people.rename(id, Edit.of("ann", "Mum"))) fails e
        and e.kind is :forbidden
      expect ann.send(Server.people.set_role(id, :organizer)) fails e and e.kind is :forbidden
      expect ann.send(Server.people.set_disabled(id, true)) fails e and e.kind is :forbidden
    }
  })
}

test "an organizer can disable another, even the first, but not themselves" with scenarios {
  play(() => {
    ((ann, ann_id), first) = (invited("ann"), signed_in("admin"))
    first.send(Server.people.set_role(ann_id, :organizer))
    ann.send(Server.people.set_disabled(id_of(ann, "admin"), true))
    expect first.send(Server.people.list()) fails e and e.kind is :signed_out
    expect ann.send(Server.people.set_disabled(ann_id, true)) fails e and e.kind is :forbidden
  })
}

test "a mistyped invitation to the answerer can be put right" with scenarios, test_tabs {
  play_on_new_server(() => {
    organizer = signed_in("admin")
    tab = organizer.open_tab("/")
    tab.click("Set up the household")
    tab.type("Their name", "Maya")
    tab.type("Their email", "mya@example.com")
    tab.type("They will", "Answer questions with two buttons")
    tab.click("Invite")
    expect tab.texts(css(".people .badge")) == ["Organizer", "Answers", "Invited"]

    tab.click("Uninvite Maya")
    expect ask_with(organizer, "Tea?", ["Yes", "No"]) fails e
      and e.message == "Nobody has been invited to answer yet."
    expect invited("Maya", :answer).0.send(Server.account.me()).is_answerer
  })
}

test "once she has accepted, an organizer can't put anyone in her place" with scenarios {
  play(() => {
    organizer = signed_in("admin")
    expect organizer.send(Server.people.invite("Eve", "eve@example.com", :answer)) fails e
      and e.message == "Only one person answers, and that's Maya."
    expect organizer.send(Server.people.withdraw(id_of(organizer, "maya"))) fails _
    expect organizer.send(Server.people.invite("Maya", "maya@example.com", :answer)) fails _
    expect signed_in("maya").send(Server.account.me()).is_answerer
  })
}

test "disabling someone takes back their questions, apart from one that she has open"
    with scenarios {
  play(() => {
    (maya, (aide, aide_id)) = (signed_in("maya"), invited("aide"))
    reply_to(maya, ask_dinner(aide), "Soup")
    (open_id, mums_id) = (ask_dinner(aide), ask_dinner(joined("mum")))
    _ = ask_with(aide, "Tea?", ["Yes", "No"])
    maya.send(Server.answering.open(open_id))
    signed_in("admin").send(Server.people.set_disabled(aide_id, true))
    expect maya.send(Server.answering.inbox()).waiting.map(it => copy it.id) == [open_id, mums_id]
  })
}

test "someone who is enabled again can't tell that she had their question open" with scenarios {
  (is_opened, is_left) = each((false, false), (true, false), (true, true))
  play(() => {
    (maya, organizer, (aide, aide_id)) = (signed_in("maya"), signed_in("admin"), invited("aide"))
    id = ask_dinner(aide)
    if is_opened { maya.send(Server.answering.open(id)) }
    for is_disabled in [true, false] {
      organizer.send(Server.people.set_disabled(aide_id, is_disabled))
    }

    if is_left { maya.send(Server.answering.leave(id)) }

    back = signed_in("aide")
    expect back.send(Server.asking.mine()).is_empty()
    expect back.send(Server.asking.take_back(id)) fails e and e.kind is :not_found
    for prompt in ["What's for dinner?", "Tea?", "Toast?"] {
      _ = ask_with(back, prompt, ["Yes", "No"])
    }

    if is_opened {
      reply_to(maya, id, "Soup")
      expect back.send(Server.asking.mine()).last()?.progress is some(:answered("Soup", _))
    }
  })
}
