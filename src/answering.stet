// Her inbox, and answering what's in it.
//
// She has at most one question open, and its arrangement is saved when she opens it. Her habits
// only grow when she answers that question. So the arrangement can stay fixed without ever falling
// behind them.
import calls
import server/backend { Now, Tx, User }
import server/private_rows { Private }
import ../share/arrangement { Slot }
import ../share/wording { Label, key_of }
import ./access
import ./access { Answerer }
import ./account
import ./rows { Answer, Arrangement, Question, Topic }
import ./state { State }

pub data WaitingQuestion { key id: Text, asker: Text, prompt: Text, slots: List<Slot> }

// `waiting` has the oldest first.
pub data Inbox { open: WaitingQuestion? = none, waiting: List<WaitingQuestion> = [] }

export query inbox(user: User, db: State, now: Now) -> Inbox {
  her = access.answerer(db, user)
  Inbox {
    open: access.open_question(db, her).map(((id, question)) => describe(db, her, id, question)),
    waiting: access.waiting_questions(db, her, now)
      .map(((id, question)) => describe(db, her, id, question)),
  }
}

fn describe(db: State, her: Answerer, id: Str, question: Question) -> WaitingQuestion {
  WaitingQuestion {
    id,
    asker: account.name_of(db, question.asker_id),
    prompt: question.wording.prompt,
    slots: (access.arrangement(db, her, id) else arrange(db, her, question)).slots,
  }
}

fn arrange(db: State, her: Answerer, question: Question) -> Arrangement {
  habit = access.habit(db, her, question.wording.prompt)
  Arrangement { slots: habit.arrange(question.wording.choices, db.pace.easier) }
}

export mutation open(user: User, edit db: State, edit tx: Tx, id: Text) {
  her = access.answerer(db, user)
  question = access.question_to_answer(db, her, id)
  if db.is_open(id) { return }
  if db.arrangements.size() > 0 { fail calls.invalid("You have another question open.") }
  if question.deadline <= tx.now { fail calls.invalid("That question has run out of time.") }
  db.arrangements.insert(id, Private(her.id, arrange(db, her, question)))
}

// Puts the open question back among those that are waiting.
export mutation leave(user: User, edit db: State, id: Text) {
  _ = access.answerer(db, user)
  db.arrangements.remove(id)
}

// The page sends the reply that she saw and not her presses, so no screen that's out of date can
// put other words in her mouth. She may finish an open question after its deadline.
export mutation answer(user: User, edit db: State, edit tx: Tx, id: Text, reply: Label) {
  her = access.answerer(db, user)
  question = access.question_to_answer(db, her, id)
  if not db.is_open(id) { fail calls.invalid("That question isn't open any more.") }
  if not question.wording.offers(reply) { fail calls.invalid("That isn't one of the choices.") }

  var habit = access.habit(db, her, question.wording.prompt)
  habit.record(reply)
  topic = Topic { wording: question.wording, habit }
  db.topics.put(key_of(question.wording.prompt), Private(her.id, topic))

  db.answers.put(id, Private(question.asker_id, Answer { reply, given_at: tx.now }))
  db.questions.put(id, Question { ..question, is_answered: true })
  db.arrangements.remove(id)
}
