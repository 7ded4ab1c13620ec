// These call the server directly, as anyone could.
import calls { Edit }
import server/scenarios { TestClient, anonymous, checkpoint }
import ./account { joined, mailed_code, signed_in }
import ./main { play }
import ./people { id_of, invited }
import ./reset

with scenarios

pub data Family { maya: TestClient, mum: TestClient, dad: TestClient, mum_id: Text, dad_id: Text }

// Mum is the organizer, and Dad was invited after her.
pub fn family() -> Family {
  mum = signed_in("admin")
  (mum_id, (dad, dad_id)) = (id_of(mum, "admin"), invited("Dad"))
  _ = mum.send(Server.people.rename(mum_id, Edit.of("Organizer", "Mum")))
  Family { maya: signed_in("maya"), mum, dad, mum_id, dad_id }
}

fn presses(slots: [Slot]) -> Text {
  slots.map(slot => "{slot.reply} {slot.route.size}").join(", ")
}

pub fn people_presses(maya: TestClient) -> Text {
  presses(maya.send(Server.speaking.menu()).people.map(contact => copy contact.slot))
}

pub fn phrase_presses(maya: TestClient) -> Text {
  presses(maya.send(Server.speaking.menu()).phrases)
}

test "she starts with six phrases, and the earlier ones take fewer presses" {
  play(() => {
    expect phrase_presses(signed_in("maya"))
      == "I need help 2, I'm in pain 2, I need the toilet 3, I'd like a drink 3, Come and talk 3, I picked the wrong answer 3"
  })
}

test "she can tell anyone who has joined and isn't disabled, and ties go by who was invited first" {
  play(() => {
    (maya, organizer, since) = (signed_in("maya"), signed_in("admin"), checkpoint())
    organizer.send(Server.people.invite("Zed", "zed@example.com", :ask))
    expect people_presses(maya) == "Organizer 0"

    _ = joined("Abe")
    expect people_presses(maya) == "Organizer 1, Abe 1"
    anonymous().send(Server.reset.set_password(mailed_code("Zed", since), "a-password"))
    expect people_presses(maya) == "Organizer 1, Zed 2, Abe 2"

    organizer.send(Server.people.set_role(id_of(organizer, "maya"), :organizer))
    maya.send(Server.people.set_disabled(id_of(maya, "admin"), true))
    expect people_presses(maya) == "Zed 1, Abe 1"
    for name in ["zed", "abe"] {
      maya.send(Server.people.set_disabled(id_of(maya, name), true))
    }

    expect people_presses(maya) == ""
  })
}
