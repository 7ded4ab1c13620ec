// Where her presses have led in a message. They follow a person's route, and then a phrase's.
import ../../share/arrangement { Slot, behind, is_reachable, reached }
import ../../share/route { Side }
import ../../share/wording { Label }
import ../../src/speaking { Contact, Menu }

pub type MessageStage =
  | choosing_person
  | choosing_phrase(to: Contact)
  | checking(to: Contact, phrase: Label)  // Left says no, and right sends it.
  | reconsidering                         // Left chooses again, and right drops it.

// Someone who is alone on the menu has an empty route, so she starts at the phrases.
fn person_at(menu: Menu, presses: [Side]) -> Contact? {
  copy (try menu.people.first_where(contact => presses.starts_with(contact.slot.route)))
}

pub fn message_stage(menu: Menu, presses: [Side]) -> MessageStage {
  claim if result is :checking(to, phrase) {
    menu.people.has(to) and any slot in menu.phrases {
      slot.reply == phrase and presses == to.slot.route + slot.route
    }
  }

  to = person_at(menu, presses) else return :choosing_person
  rest = presses[to.slot.route.size..]
  if reached(menu.phrases, rest) is some(phrase) { return :checking(to, phrase) }
  is_past_phrase = menu.phrases.any(slot => rest.starts_with(slot.route))
  if is_past_phrase { :reconsidering } else { :choosing_phrase(to) }
}

// The people or phrases on a button, each with the presses that are left to reach it.
pub fn offered_on(menu: Menu, presses: [Side], side: Side) -> List<Slot> {
  if person_at(menu, presses) is some(to) {
    return ahead(menu.phrases, presses[to.slot.route.size..], side)
  }

  ahead(menu.people.map(contact => copy contact.slot), presses, side)
}

fn ahead(slots: [Slot], presses: [Side], side: Side) -> List<Slot> {
  behind(slots, presses + [side]).map(slot => Slot { ..slot, route: slot.route[presses.size..] })
}

// Partway along a person's route, they're on the next button. At its end she's at their phrases.
pub proof fn following_a_person_picks_them(menu: Menu, index: Size, pressed: Size) {
  require is_reachable(menu.people.map(contact => contact.slot)), index < menu.people.size

  spec to = menu.people[index]

  require pressed < to.slot.route.size

  spec presses = to.slot.route[..pressed]
  claim message_stage(menu, presses) == :choosing_person
  claim offered_on(menu, presses, to.slot.route[pressed]).any(slot => slot.reply == to.slot.reply)
}

// The same for a phrase, at the end of which she's asked to confirm it for that person.
pub proof fn following_a_phrase_picks_it(menu: Menu, person: Size, index: Size, presses: [Side]) {
  require is_reachable(menu.people.map(contact => contact.slot)), person < menu.people.size
  require is_reachable(menu.phrases), index < menu.phrases.size

  spec to = menu.people[person]
  spec wanted = menu.phrases[index]

  require presses.starts_with(to.slot.route),
    wanted.route.starts_with(presses[to.slot.route.size..])

  claim if wanted.route.get(presses.size - to.slot.route.size) is some(next) {
    message_stage(menu, presses) == :choosing_phrase(to)
      and offered_on(menu, presses, next).any(slot => slot.reply == wanted.reply)
  } else {
    message_stage(menu, presses) == :checking(to, wanted.reply)
  }
}
