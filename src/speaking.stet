// The messages that she starts herself.
//
// Her page keeps the menu as it was when she started, so the server hears nothing of a message
// until it's sent.
import server/backend { User }
import server/members { Member }
import ../share/arrangement { Slot }
import ../share/wording { Label }
import ./access
import ./account
import ./state { database, State }

// The slot's reply is their name, which two people may share.
pub data Contact { key id: Text, slot: Slot }

// Each has the likeliest first.
pub data Menu { people: List<Contact>, phrases: List<Slot> }

export query menu(user: User) -> Menu {
  menu_among(database.members().list().items, user, database.state())
}

// `accounts` are in the order that they were invited.
pub fn menu_among(accounts: [Member], user: User, db: State) -> Menu {
  her = access.answerer(db, user)
  speech = access.speech(db, her)
  ids = accounts
    .filter(member => access.may_tell(her, member))
    .map(member => Label.of(member.id) else panic("an id is 32 digits"))

  Menu {
    people: speech.people.arrange_just(ids, db.pace.easier).map(slot => Contact {
      id: slot.reply,
      slot: Slot { ..slot, reply: account.name_of(db, slot.reply) },
    }),
    phrases: speech.said.arrange_just(speech.phrases, db.pace.easier),
  }
}
