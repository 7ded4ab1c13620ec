// These call the server directly, as anyone could.
import tasks
import server/scenarios { anonymous, checkpoint, kill, start }
import ./answering
import ./helpers/household { family, id_of, joined, mailed_code, signed_in }
import ./helpers/questions { ask_with, reply_to }
import ./helpers/telling { counts, heard_by, people_presses, phrase_presses, teach_messages, tell }
import ./main { play }
import ./people
import ./reset

with scenarios

test "she starts with six phrases, and the earlier ones take fewer presses" {
  play(() => {
    expect phrase_presses(signed_in("maya"))
      == "I need help 2, I'm in pain 2, I need the toilet 3, I'd like a drink 3, Come and talk 3, I picked the wrong answer 3"
  })
}

test "she can tell anyone who has joined and isn't disabled, and ties go by who was invited first" {
  play(() => {
    (maya, organizer, since) = (signed_in("maya"), signed_in("admin"), checkpoint())
    organizer.send(Server.people.invite("Zed", "zed@example.com", :ask))
    expect people_presses(maya) == "Organizer 0"

    _ = joined("Abe")
    expect people_presses(maya) == "Organizer 1, Abe 1"
    anonymous().send(Server.reset.set_password(mailed_code("Zed", since), "a-password"))
    expect people_presses(maya) == "Organizer 1, Zed 2, Abe 2"

    organizer.send(Server.people.set_role(id_of(organizer, "maya"), :organizer))
    maya.send(Server.people.set_disabled(id_of(maya, "admin"), true))
    expect people_presses(maya) == "Zed 1, Abe 1"
    for name in ["zed", "abe"] {
      maya.send(Server.people.set_disabled(id_of(maya, name), true))
    }

    expect people_presses(maya) == ""
  })
}

test "the people and phrases that she uses most take the fewest presses, and no question learns it" {
  play(() => {
    home = family()
    teach_messages(home)
    if each(false, true) {
      kill()
      start([])
    }

    expect people_presses(home.maya) == "Gran 1, Dad 2, Mum 2"
    expect phrase_presses(home.maya)
      == "I'd like a drink 1, I need the toilet 2, Come and talk 3, I need help 4, I'm in pain 5, I picked the wrong answer 5"

    learned = counts(home.maya)
    id = ask_with(home.mum, "What is it?", ["I need help", "Come and talk", "I'd like a drink"])
    expect home.maya.send(Server.answering.inbox()).waiting[0].slots.all(slot => slot.times == 0)
    reply_to(home.maya, id, "I need help")
    expect counts(home.maya) == learned
  })
}

test "nobody else can see her menu or send a message" {
  play(() => {
    home = family()
    for other in [copy home.mum, copy home.dad] {
      expect other.send(Server.speaking.menu()) fails e and e.kind is :forbidden
      expect other.send(Server.speaking.latest()) fails e and e.kind is :forbidden
      expect other.send(Server.speaking.track(0)) fails e and e.kind is :forbidden
      expect other.send(Server.speaking.forget(:people)) fails e and e.kind is :forbidden
      expect tell(other, home.dad_id, "I need help") fails e and e.kind is :forbidden
    }

    expect heard_by(home.dad).is_empty()
  })
}

test "a message for anyone or anything that isn't on her menu is refused, and isn't counted" {
  play(() => {
    home = family()
    home.mum.send(Server.people.invite("Gran", "gran@example.com", :ask))
    expect tell(home.maya, id_of(home.mum, "gran"), "I need help") fails e
      and e.message == "Nothing was sent, because Gran can't be sent messages."
    expect tell(home.maya, id_of(home.mum, "maya"), "I need help") fails e and e.kind is :invalid
    expect tell(home.maya, "nobody", "I need help") fails e and e.kind is :not_found
    expect tell(home.maya, home.dad_id, "I'm cold") fails e
      and e.message == "Nothing was sent, because that phrase has been removed."

    home.mum.send(Server.people.set_disabled(home.dad_id, true))
    expect tell(home.maya, home.dad_id, "I need help") fails e
      and e.message == "Nothing was sent, because Dad has been disabled."
    home.mum.send(Server.people.set_disabled(home.dad_id, false))
    expect counts(home.maya) == "" and heard_by(signed_in("dad")).is_empty()
  })
}

test "a second try isn't refused because the person has gone since the first" {
  play(() => {
    home = family()
    for is_disabled in [true, false] {
      home.maya.send(Server.speaking.send(7, home.dad_id, "I need help"))
      home.mum.send(Server.people.set_disabled(home.dad_id, is_disabled))
    }

    expect counts(home.maya) == "Dad 1, I need help 1"
  })
}

test "a message arrives and is counted once, even if the server crashes or its disk fails" {
  play(() => {
    home = family()
    sending = Server.speaking.send(7, home.dad_id, "I need help")
    _ = simulate(() => home.maya.post_call(sending))
    home.maya.send(sending)
    expect heard_by(home.dad) == ["I need help"] and counts(home.maya) == "Dad 1, I need help 1"
  })
}

test "if her devices send at once, each message arrives once" {
  play(() => {
    home = family()
    simulate(only: [], () => {
      phrases: List<Label> = ["I need help", "Come and talk"]
      statuses = tasks.map_index(4, i => {
        home.maya.post_call(Server.speaking.send(i % 2, home.dad_id, phrases[i % 2])).status()
      })

      expect statuses == [200, 200, 200, 200]
      expect heard_by(home.dad).sorted() == ["Come and talk", "I need help"]
      expect counts(home.maya) == "Dad 2, I need help 1, Come and talk 1"
    })
  })
}
