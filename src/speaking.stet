// The messages that she starts herself.
//
// Her page keeps the menu as it was when she started, so the server hears nothing of a message
// until it's sent.
import calls
import server/backend { Now, Tx, User }
import server/members { Member }
import server/private_rows { Private }
import ../share/acknowledgment { Acknowledgment }
import ../share/arrangement { Slot }
import ../share/wording { Label }
import ./access
import ./account
import ./habit { Habit }
import ./message_mail
import ./rows { Message, Words }
import ./state { database, State }

// The slot's reply is their name, which two people may share.
pub data Contact { key id: Text, slot: Slot }

// Each has the likeliest first.
pub data Menu { people: List<Contact>, phrases: List<Slot> }

export query menu(user: User) -> Menu {
  menu_among(database.members().list().items, user, database.state())
}

// `accounts` are in the order that they were invited.
pub fn menu_among(accounts: [Member], user: User, db: State) -> Menu {
  her = access.answerer(db, user)
  speech = access.speech(db, her)
  ids = accounts
    .filter(member => access.may_tell(her, member))
    .map(member => Label.of(member.id) else panic("an id has 33 characters"))

  Menu {
    people: speech.people.arrange_just(ids, db.pace.easier).map(slot => Contact {
      id: slot.reply,
      slot: Slot { ..slot, reply: account.name_of(db, slot.reply) },
    }),
    phrases: speech.said.arrange_just(speech.phrases, db.pace.easier),
  }
}

// The page sends the person and the words that she saw, and not her presses. A second try succeeds
// even if they've gone since the first, or she'd be told that a message which arrived wasn't sent.
export mutation send(user: User, edit db: State, edit tx: Tx, token: Int, to: Text, phrase: Label) {
  her = access.answerer(db, user)
  if db.messages.count_by(it => it.token, token) > 0 { return }

  member = tx.members.get(to) else fail calls.not_found("There's no such person.")
  if not access.may_tell(her, member) {
    reason = if member.disabled { "has been disabled" } else { "can't be sent messages" }
    fail calls.invalid("Nothing was sent, because {account.name_of(db, to)} {reason}.")
  }

  var speech = access.speech(db, her)
  if not speech.offers(phrase) {
    fail calls.invalid("Nothing was sent, because that phrase has been removed.")
  }

  key = (copy to, db.messages.count_under(to))
  db.messages.insert(key, Message { token, words: Private(to, Words { phrase }), sent_at: tx.now })

  speech.people.record(to)
  speech.said.record(phrase)
  speech.latest = key
  db.speech.put(her.id, Private(her.id, speech))
  message_mail.notify(db, edit tx, to)
}

// It doesn't have the words, since others may see her screen.
pub data Receipt { to: Text, acknowledgment: Acknowledgment? }

const receipt_time = 1h

export query latest(user: User, db: State, now: Now) -> Receipt? {
  (to, message) = try access.latest_message(db, access.answerer(db, user))
  if message.sent_at + receipt_time <= now { return none }
  Receipt { to: account.name_of(db, to), acknowledgment: message.acknowledgment }
}

pub type MessageStep = people | phrases

// Starting the phrases afresh also forgets those that have been removed.
export mutation forget(user: User, edit db: State, step: MessageStep) {
  her = access.answerer(db, user)
  var speech = access.speech(db, her)
  match step {
    :people => speech.people = Habit {}
    :phrases => speech.said = Habit {}
  }

  db.speech.put(her.id, Private(her.id, speech))
}
