// An asker's own questions.
import calls
import server/backend { Tx, User }
import ../share/patience { Patience }
import ../share/wording { Wording, key_of, none_of_these }
import ./access
import ./rows { Question }
import ./state { State }

pub data SentQuestion { key id: Text, wording: Wording, asked_at: Moment, reply: Text? }

const listed_count = 50

export query mine(user: User, db: State) -> List<SentQuestion> {
  access.own_questions(db, user, listed_count).map(((id, question)) => {
    SentQuestion {
      id,
      wording: question.wording,
      asked_at: question.asked_at,
      reply: access.own_answer(db, user, id).map(it => Text(it.reply)),
    }
  })
}

// Returns the question's id.
export mutation ask(
  user: User,
  edit db: State,
  edit tx: Tx,
  wording: Wording,
  patience: Patience,
) -> Text {
  access.check_may_ask(db, user)
  check_distinct(wording)
  id = tx.new_id()
  deadline = tx.now + patience.duration
  db.questions.insert(id, Question { asker_id: user.id, wording, asked_at: tx.now, deadline })
  id
}

// Two choices that read alike would cost her a press to tell apart.
fn check_distinct(wording: Wording) {
  var keys = Set<Text>()
  for choice in wording.choices {
    if key_of(choice) == key_of(none_of_these) {
      fail calls.invalid("“{none_of_these}” is always added, so leave it out.", field: "choices")
    }

    if not keys.add(key_of(choice)) {
      fail calls.invalid("“{choice}” is there twice.", field: "choices")
    }
  }
}
