// The messages that she starts herself.
//
// Her page keeps the menu as it was when she started, so the server hears nothing of a message
// until it's sent.
import calls
import server/backend { Now, Tx, User }
import server/members { Member }
import server/private_rows { Private }
import ../share/acknowledgment { Acknowledgment }
import ../share/arrangement { Slot, is_fair, is_reachable }
import ../share/route { has_no_dead_end }
import ../share/wording { Label, key_of }
import ./access
import ./account
import ./first_phrase
import ./habit { Habit }
import ./message_mail
import ./rows { Message, Speech, Words }
import ./rules
import ./state { database, State }

// The slot's reply is their name, which two people may share.
pub data Contact { key id: Text, slot: Slot }

// Each has the likeliest first.
pub data Menu { people: List<Contact>, phrases: List<Slot> }

export query menu(user: User) -> Menu {
  menu_among(database.members().list().items, user, database.state())
}

// `accounts` are in the order that they were invited.
pub fn menu_among(accounts: [Member], user: User, db: State) -> Menu {
  claim succeeds == (db.answerer_id == user.id)

  // She's offered everyone else who has joined and isn't disabled, by their own name, and no other.
  claim every member in accounts {
    if succeeds and can_hear(member, user) {
      any contact in result.people { contact.id == member.id }
    }
  }

  claim if succeeds {
    every contact in result.people {
      (any member in accounts { member.id == contact.id and can_hear(member, user) })
        and (if db.names.row(contact.id) is some(name) { contact.slot.reply == name })
        and contact.slot.times == speech_of(db, user).people.times(contact.id)
    }
  }

  claim if succeeds {
    (every phrase in speech_of(db, user).phrases {
      any slot in result.phrases { slot.reply == phrase }
    })
      and every slot in result.phrases {
        speech_of(db, user).phrases.has(slot.reply)
          and slot.times == speech_of(db, user).said.times(slot.reply)
      }
  }

  claim if succeeds { is_well_arranged(result.people.map(contact => contact.slot)) }
  claim if succeeds { is_well_arranged(result.phrases) }

  // Whatever she has sent, her first phrase is within four presses.
  claim if succeeds {
    any slot in result.phrases {
      slot.reply == speech_of(db, user).phrases[0] and slot.route.size <= 4
    }
  }

  her = access.answerer(db, user)
  speech = access.speech(db, her)
  ids = accounts
    .filter(member => access.may_tell(her, member))
    .map(member => Label.of(member.id) else panic("an id has 33 characters"))

  by_id = speech.people.arrange_just(ids, db.pace.easier)
  people = by_id.map(slot => Contact {
    id: slot.reply,
    slot: Slot { ..slot, reply: account.name_of(db, slot.reply) },
  })

  prove every member in accounts {
    if can_hear(member, user) { ids.any(id => id == member.id) }
  }

  prove every id in ids {
    any member in accounts { member.id == id and can_hear(member, user) }
  }

  prove every i, slot in by_id { people[i].id == slot.reply }
  prove every id in ids {
    any contact in people { contact.id == id }
  }

  prove every member in accounts {
    if can_hear(member, user) {
      any contact in people { contact.id == member.id }
    }
  }

  prove people.map(contact => contact.slot).map(slot => slot.route) == by_id.map(slot => slot.route)
  prove is_well_arranged(people.map(contact => contact.slot))
  Menu { people, phrases: first_phrase.keep_close(speech.said, speech.phrases, db.pace.easier) }
}

// The page sends the person and the words that she saw, and not her presses. A second try succeeds
// even if they've gone since the first, or she'd be told that a message which arrived wasn't sent.
export mutation send(user: User, edit db: State, edit tx: Tx, token: Int, to: Text, phrase: Label) {
  spec is_repeat = (old db).messages.count_by(it => it.token, token) > 0
  spec position = (old db).messages.count_under(to)
  claim succeeds
    == ((old db).answerer_id == user.id
      and (is_repeat
        or ((old tx).members.get(to) is some(member)
          and can_hear(member, user)
          and speech_of(old db, user).phrases.any(listed => key_of(listed) == key_of(phrase)))))
  claim if fails or is_repeat {
    identical(db, old db)
  } else {
    db.messages.row((to, position))
        == Message { token, words: Private(to, Words { phrase }), sent_at: tx.now }
      and db.messages.differs_only_at((old db).messages, (to, position))
      and speech_of(db, user).phrases == speech_of(old db, user).phrases
  }

  claim every other: Text {
    if other != to {
      db.messages.count_in(:under(other)) == (old db).messages.count_in(:under(other))
    }
  }

  claim if succeeds and not is_repeat {
    hers = private_rows.read_as(user.id)
    rules.adds_one(rules.saved_speech(old db, hers).people, rules.saved_speech(db, hers).people, to)
      and rules.adds_one(
        rules.saved_speech(old db, hers).said,
        rules.saved_speech(db, hers).said,
        phrase,
      )
  }

  // It leaves her questions and her answers' counts alone.
  claim identical(db.topics, old db.topics) and identical(db.arrangements, old db.arrangements)

  her = access.answerer(db, user)
  if db.messages.count_by(it => it.token, token) > 0 { return }

  member = tx.members.get(to) else fail calls.not_found("There's no such person.")
  if not access.may_tell(her, member) {
    reason = if member.disabled { "has been disabled" } else { "can't be sent messages" }
    fail calls.invalid("Nothing was sent, because {account.name_of(db, to)} {reason}.")
  }

  var speech = access.speech(db, her)
  prove speech.phrases == speech_of(db, user).phrases
  if not speech.offers(phrase) {
    fail calls.invalid("Nothing was sent, because that phrase has been removed.")
  }

  key = (copy to, db.messages.count_under(to))
  db.messages.insert(key, Message { token, words: Private(to, Words { phrase }), sent_at: tx.now })

  spec earlier = speech
  speech.people.record(to)
  speech.said.record(phrase)
  prove rules.adds_one(earlier.people, speech.people, to)
  prove rules.adds_one(earlier.said, speech.said, phrase)
  speech.latest = key
  db.speech.put(her.id, Private(her.id, speech))
  prove speech_of(db, user).phrases == earlier.phrases
  message_mail.notify(db, edit tx, to)
}

// It doesn't have the words, since others may see her screen.
pub data Receipt { token: Int, to: Text, sent_at: Moment, acknowledgment: Acknowledgment? }

const receipt_time = 1h

fn receipt_for(db: State, found: (Text, Message)?, now: Moment) -> Receipt? {
  (to, Message { token, sent_at, acknowledgment, .. }) = try found
  if sent_at + receipt_time <= now { return none }
  Receipt { token, to: account.name_of(db, to), sent_at, acknowledgment }
}

export query latest(user: User, db: State, now: Now) -> Receipt? {
  receipt_for(db, access.latest_message(db, access.answerer(db, user)), now)
}

// What has become of a message that she confirmed. The `cutoff` is when it arrived, or if it
// hasn't, when her latest did.
pub data Tracking { token: Int, receipt: Receipt?, cutoff: Moment }

export query track(user: User, db: State, now: Now, token: Int) -> Tracking {
  her = access.answerer(db, user)
  found = access.message_with_token(db, her, token)
  cutoff = found?.1.sent_at else access.latest_message(db, her)?.1.sent_at else Moment.from_ms(0)
  Tracking { token, receipt: receipt_for(db, found, now), cutoff }
}

pub type MessageStep = people | phrases

// Starting the phrases afresh also forgets those that have been removed.
export mutation forget(user: User, edit db: State, step: MessageStep) {
  spec earlier = speech_of(old db, user)
  claim if succeeds {
    speech_of(db, user) == match step {
      :people => Speech { ..earlier, people: Habit {} }
      :phrases => Speech { ..earlier, said: Habit {} }
    }
  }

  claim identical(db.topics, old db.topics) and identical(db.arrangements, old db.arrangements)

  her = access.answerer(db, user)
  var speech = access.speech(db, her)
  match step {
    :people => speech.people = Habit {}
    :phrases => speech.said = Habit {}
  }

  db.speech.put(her.id, Private(her.id, speech))
}

// ## The words that the claims above use

spec fn can_hear(member: Member, her: User) -> Bool {
  member.id != her.id and not member.invited and not member.disabled
}

pub spec fn speech_of(db: State, her: User) -> Speech {
  if db.speech.row(her.id) is some(stored) and access.own(her, stored) is some(speech) {
    speech
  } else {
    Speech {}
  }
}

spec fn is_well_arranged(slots: [Slot]) -> Bool {
  is_reachable(slots) and is_fair(slots) and has_no_dead_end(slots.map(slot => slot.route))
}
