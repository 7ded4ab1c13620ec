// Where her presses have led in a message. They follow a person's route, and then a phrase's.
import ../../share/arrangement { Slot, behind, reached }
import ../../share/route { Side }
import ../../share/wording { Label }
import ../../src/speaking { Contact, Menu }

pub type MessageStage =
  | choosing_person
  | choosing_phrase(to: Contact)
  | checking(to: Contact, phrase: Label)  // Left says no, and right sends it.
  | reconsidering                         // Left chooses again, and right drops it.

// Someone who is alone on the menu has an empty route, so she starts at the phrases.
fn person_at(menu: Menu, presses: [Side]) -> Contact? {
  copy (try menu.people.first_where(contact => presses.starts_with(contact.slot.route)))
}

pub fn message_stage(menu: Menu, presses: [Side]) -> MessageStage {
  claim if result is :checking(to, phrase) {
    menu.people.has(to) and any slot in menu.phrases {
      slot.reply == phrase and presses == to.slot.route + slot.route
    }
  }

  to = person_at(menu, presses) else return :choosing_person
  rest = presses[to.slot.route.size..]
  if reached(menu.phrases, rest) is some(phrase) { return :checking(to, phrase) }
  is_past_phrase = menu.phrases.any(slot => rest.starts_with(slot.route))
  if is_past_phrase { :reconsidering } else { :choosing_phrase(to) }
}

// The people or phrases on a button, each with the presses that are left to reach it.
pub fn offered_on(menu: Menu, presses: [Side], side: Side) -> List<Slot> {
  if person_at(menu, presses) is some(to) {
    return ahead(menu.phrases, presses[to.slot.route.size..], side)
  }

  ahead(menu.people.map(contact => copy contact.slot), presses, side)
}

fn ahead(slots: [Slot], presses: [Side], side: Side) -> List<Slot> {
  behind(slots, presses + [side]).map(slot => Slot { ..slot, route: slot.route[presses.size..] })
}
