// The people and phrases that she can pick for a message, arranged by how often she has.
import server/backend { User }
import server/members { Member }
import ../share/arrangement { Slot, is_fair, is_reachable }
import ../share/route { has_no_dead_end }
import ../share/wording { Label }
import ./access
import ./account
import ./first_phrase
import ./rows { Speech }
import ./state { State }

// The slot's label is their name, which two people may share.
pub data Contact { key id: Text, slot: Slot }

// Each has the likeliest first.
pub data Menu { people: List<Contact>, phrases: List<Slot> }

// `accounts` are in the order that they were invited.
pub fn menu_among(accounts: [Member], user: User, db: State) -> Menu {
  claim succeeds == (db.answerer_id == user.id)

  // She's offered everyone else who has joined and isn't disabled, by their own name, and no other.
  claim every member in accounts {
    if succeeds and can_hear(member, user) {
      any contact in result.people { contact.id == member.id }
    }
  }

  claim if succeeds {
    every contact in result.people {
      (any member in accounts { member.id == contact.id and can_hear(member, user) })
        and (if db.names.row(contact.id) is some(name) { contact.slot.label == name })
        and contact.slot.times == speech_of(db, user).people.times(contact.id)
    }
  }

  claim if succeeds {
    (every phrase in speech_of(db, user).phrases {
      any slot in result.phrases { slot.label == phrase }
    })
      and every slot in result.phrases {
        speech_of(db, user).phrases.has(slot.label)
          and slot.times == speech_of(db, user).said.times(slot.label)
      }
  }

  claim if succeeds { is_well_arranged(result.people.map(contact => contact.slot)) }
  claim if succeeds { is_well_arranged(result.phrases) }

  // Whatever she has sent, her first phrase is within four presses.
  claim if succeeds {
    any slot in result.phrases {
      slot.label == speech_of(db, user).phrases[0] and slot.route.size <= 4
    }
  }

  her = access.answerer(db, user)
  speech = access.speech(db, her)
  ids = accounts
    .filter(member => access.may_tell(her, member))
    .map(member => Label.of(member.id) else panic("an id has 33 characters"))

  by_id = speech.people.arrange_by_counts(ids, db.pace.easier)
  people = by_id.map(slot => Contact {
    id: slot.label,
    slot: Slot { ..slot, label: account.name_of(db, slot.label) },
  })

  prove every member in accounts {
    if can_hear(member, user) { ids.any(id => id == member.id) }
  }

  prove every id in ids {
    any member in accounts { member.id == id and can_hear(member, user) }
  }

  prove every i, slot in by_id { people[i].id == slot.label }
  prove every id in ids {
    any contact in people { contact.id == id }
  }

  prove every member in accounts {
    if can_hear(member, user) {
      any contact in people { contact.id == member.id }
    }
  }

  prove people.map(contact => contact.slot).map(slot => slot.route) == by_id.map(slot => slot.route)
  prove is_well_arranged(people.map(contact => contact.slot))
  Menu { people, phrases: first_phrase.keep_close(speech.said, speech.phrases, db.pace.easier) }
}

// ## The words that the claims above use

pub spec fn can_hear(member: Member, her: User) -> Bool {
  member.id != her.id and not member.invited and not member.disabled
}

pub spec fn speech_of(db: State, her: User) -> Speech {
  if db.speech.row(her.id) is some(stored) and access.own(her, stored) is some(speech) {
    speech
  } else {
    Speech {}
  }
}

spec fn is_well_arranged(slots: [Slot]) -> Bool {
  is_reachable(slots) and is_fair(slots) and has_no_dead_end(slots.map(slot => slot.route))
}
