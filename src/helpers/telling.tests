// Sending her messages without her screen, and reading back what came of them.
import calls { Edit }
import server/scenarios { Checkpoint, TestClient }
import ../../share/arrangement { Slot }
import ../../share/wording { Label }
import ../messages
import ../phrases
import ../speaking
import ./household { Family, invited }

pub fn tell(maya: TestClient, to: Str, phrase: Label) {
  maya.send(Server.speaking.send(Random.below(1 << 50), to, phrase))
}

// Gran joins, and is sent ten messages to Dad's five.
pub fn teach_messages(home: Family) {
  gran_id = invited("Gran").1
  phrases = List<Label>.filled(8, "I'd like a drink")
    + List<Label>.filled(4, "I need the toilet")
    + List<Label>.filled(2, "Come and talk")
    + List<Label>.filled(1, "I need help")
  for i, phrase in phrases {
    tell(home.maya, if i % 3 == 0 { home.dad_id } else { gran_id }, phrase)
  }
}

pub fn save_phrases(maya: TestClient, phrases: List<Text>, password: Str = "a-password") {
  change = Edit.of(maya.send(Server.phrases.list()), phrases.join("\n"))
  _ = maya.send(Server.phrases.save(change, password))
}

pub fn heard_by(person: TestClient) -> List<Text> {
  person.send(Server.messages.mine()).map(message => copy message.phrase)
}

pub fn mails_to(name: Str, since: Checkpoint) -> Size {
  since.outgoing_calls("MAIL {name}@example.com").size
}

// How often she has picked each person, and then each phrase, that she has picked at all.
pub fn counts(maya: TestClient) -> Text {
  offered = maya.send(Server.speaking.menu())
  slots = offered.people.map(contact => copy contact.slot) + offered.phrases
  slots.filter(slot => slot.times > 0).map(slot => "{slot.label} {slot.times}").join(", ")
}

pub fn people_presses(maya: TestClient) -> Text {
  presses(maya.send(Server.speaking.menu()).people.map(contact => copy contact.slot))
}

pub fn phrase_presses(maya: TestClient) -> Text {
  presses(maya.send(Server.speaking.menu()).phrases)
}

fn presses(slots: [Slot]) -> Text {
  slots.map(slot => "{slot.label} {slot.route.size}").join(", ")
}
