// Sending the messages that she starts herself. Her page keeps the menu as it was when she started,
// so the server hears nothing of a message until it's sent.
//
// message_menu.stet and receipts.stet answer the queries. Those are exported here because a call's
// address has its file's name, and a page that's already open would be refused at any other.
import calls
import server/backend { Now, Tx, User }
import server/private_rows { Private }
import ../share/wording { Label, key_of }
import ./access
import ./account
import ./habit { Habit }
import ./message_mail
import ./message_menu { Menu, can_hear, menu_among, speech_of }
import ./receipts { Receipt, ReceiptLookup }
import ./rows { Message, Speech, Words }
import ./rules
import ./state { database, State }

export query menu(user: User) -> Menu {
  menu_among(database.members().list().items, user, database.state())
}

export query latest(user: User, db: State, now: Now) -> Receipt? {
  receipts.latest(db, access.answerer(db, user), now)
}

export query track(user: User, db: State, now: Now, token: Int) -> ReceiptLookup {
  receipts.look_up(db, access.answerer(db, user), now, token)
}

// The page sends the person and the words that she saw, and not her presses. A second try succeeds
// even if they've gone since the first, or she'd be told that a message which arrived wasn't sent.
export mutation send(user: User, edit db: State, edit tx: Tx, token: Int, to: Text, phrase: Label) {
  spec is_repeat = (old db).messages.count_by(it => it.token, token) > 0
  spec position = (old db).messages.count_under(to)
  claim succeeds
    == ((old db).answerer_id == user.id
      and (is_repeat
        or ((old tx).members.get(to) is some(member)
          and can_hear(member, user)
          and speech_of(old db, user).phrases.any(listed => key_of(listed) == key_of(phrase)))))
  claim if fails or is_repeat {
    identical(db, old db)
  } else {
    db.messages.row((to, position))
        == Message { token, words: Private(to, Words { phrase }), sent_at: tx.now }
      and db.messages.differs_only_at((old db).messages, (to, position))
      and speech_of(db, user).phrases == speech_of(old db, user).phrases
  }

  claim every other: Text {
    if other != to {
      db.messages.count_in(:under(other)) == (old db).messages.count_in(:under(other))
    }
  }

  claim if succeeds and not is_repeat {
    hers = private_rows.read_as(user.id)
    rules.adds_one(rules.saved_speech(old db, hers).people, rules.saved_speech(db, hers).people, to)
      and rules.adds_one(
        rules.saved_speech(old db, hers).said,
        rules.saved_speech(db, hers).said,
        phrase,
      )
  }

  // It leaves her questions and her answers' counts alone.
  claim identical(db.topics, old db.topics) and identical(db.arrangements, old db.arrangements)

  her = access.answerer(db, user)
  if db.messages.count_by(it => it.token, token) > 0 { return }

  member = tx.members.get(to) else fail calls.not_found("There's no such person.")
  if not access.may_tell(her, member) {
    reason = if member.disabled { "has been disabled" } else { "can't be sent messages" }
    fail calls.invalid("Nothing was sent, because {account.name_of(db, to)} {reason}.")
  }

  var speech = access.speech(db, her)
  prove speech.phrases == speech_of(db, user).phrases
  if not speech.offers(phrase) {
    fail calls.invalid("Nothing was sent, because that phrase has been removed.")
  }

  key = (copy to, db.messages.count_under(to))
  db.messages.insert(key, Message { token, words: Private(to, Words { phrase }), sent_at: tx.now })

  spec earlier = speech
  speech.people.record(to)
  speech.said.record(phrase)
  prove rules.adds_one(earlier.people, speech.people, to)
  prove rules.adds_one(earlier.said, speech.said, phrase)
  speech.latest = key
  db.speech.put(her.id, Private(her.id, speech))
  prove speech_of(db, user).phrases == earlier.phrases
  message_mail.notify(db, edit tx, to)
}

pub type MessageStep = people | phrases

// Starting the phrases afresh also forgets those that have been removed.
export mutation forget(user: User, edit db: State, step: MessageStep) {
  spec earlier = speech_of(old db, user)
  claim if succeeds {
    speech_of(db, user) == match step {
      :people => Speech { ..earlier, people: Habit {} }
      :phrases => Speech { ..earlier, said: Habit {} }
    }
  }

  claim identical(db.topics, old db.topics) and identical(db.arrangements, old db.arrangements)

  her = access.answerer(db, user)
  var speech = access.speech(db, her)
  match step {
    :people => speech.people = Habit {}
    :phrases => speech.said = Habit {}
  }

  db.speech.put(her.id, Private(her.id, speech))
}
