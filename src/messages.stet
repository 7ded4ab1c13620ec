// The messages that she has sent to the user. Each person's are numbered apart, so nothing here
// shows that she has written to anyone else.
import calls
import server/backend { User }
import ../share/acknowledgment { Acknowledgment }
import ./access
import ./rows { Message }
import ./state { State }

pub data Received {
  key number: Int,
  phrase: Text,
  sent_at: Moment,
  acknowledgment: Acknowledgment?,
}

const listed_count = 50

// The newest comes first.
export query mine(user: User, db: State) -> List<Received> {
  spec total = db.messages.count_under(user.id)
  claim succeeds and result.size == min(total, 50)
  claim if succeeds {
    every i, shown in result {
      shown.number == total - 1 - i and is_shown_truly(db, user, shown)
    }
  }

  count = db.messages.count_under(user.id)
  List.filled_by(min(count, listed_count), back => received(db, user, count - 1 - back))
}

spec fn is_shown_truly(db: State, user: User, shown: Received) -> Bool {
  message = db.messages.row((user.id, shown.number)) else return false
  access.own(user, message.words)?.phrase == shown.phrase
    and shown.sent_at == message.sent_at
    and shown.acknowledgment == message.acknowledgment
}

fn received(db: State, user: User, number: Int) -> Received {
  message =
    access.own_message(db, user, number) else panic("a person's messages are numbered from 0")
  words = access.own(user, message.words) else panic("a message's words are its recipient's")
  Received {
    number,
    phrase: words.phrase,
    sent_at: message.sent_at,
    acknowledgment: message.acknowledgment,
  }
}

export mutation acknowledge(
  user: User,
  edit db: State,
  number: Int,
  acknowledgment: Acknowledgment,
) {
  message = access.own_message(db, user, number)
    else fail calls.not_found("That isn't one of your messages.")
  if message.acknowledgment is not none { return }
  db.messages.put((user.id, number), Message { ..message, acknowledgment })
}
