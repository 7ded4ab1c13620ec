// Her inbox, and answering what's in it.
//
// She has at most one question open, and its arrangement is saved when she opens it. Her habits
// only grow when she answers that question. So the arrangement can stay fixed without ever falling
// behind them.
import calls
import server/backend { Now, Tx, User }
import server/private_rows { Private }
import ../share/arrangement { Slot }
import ../share/wording { Label, key_of, none_of_these }
import ./access
import ./access { Answerer }
import ./account
import ./habit { Habit }
import ./rows { Answer, Arrangement, Question, Topic, is_waiting }
import ./rules
import ./state { State }

pub data WaitingQuestion { key id: Text, asker: Text, prompt: Text, slots: List<Slot> }

// `waiting` has the oldest first.
pub data Inbox { open: WaitingQuestion? = none, waiting: List<WaitingQuestion> = [] }

export query inbox(user: User, db: State, now: Now) -> Inbox {
  claim succeeds == (db.answerer_id == user.id)

  // She's sent the open question as it was saved, whatever her habits and settings are by now.
  claim if succeeds and result.open is some(shown) {
    db.is_open(shown.id) and is_shown_truly(db, user, shown)
  }

  claim every id: Text {
    if succeeds and db.is_open(id) and db.questions.has(id) and db.arrangements.size() == 1 {
      result.open?.id == id
    }
  }

  claim if succeeds {
    every shown in result.waiting { is_shown_truly(db, user, shown) }
  }

  // She's sent each question that's waiting, and no other.
  claim every id: Text {
    if succeeds and is_waiting(db.questions, id, now) {
      any shown in result.waiting { shown.id == id }
    }
  }

  claim if succeeds {
    every shown in result.waiting { is_waiting(db.questions, shown.id, now) }
  }

  her = access.answerer(db, user)
  Inbox {
    open: access.open_question(db, her).map(((id, question)) => describe(db, her, id, question)),
    waiting: access.waiting_questions(db, her, now)
      .map(((id, question)) => describe(db, her, id, question)),
  }
}

fn describe(db: State, her: Answerer, id: Str, question: Question) -> WaitingQuestion {
  WaitingQuestion {
    id,
    asker: account.name_of(db, question.asker_id),
    prompt: question.wording.prompt,
    slots: (access.arrangement(db, her, id) else arrange(db, her, question)).slots,
  }
}

fn arrange(db: State, her: Answerer, question: Question) -> Arrangement {
  habit = access.habit(db, her, question.wording.prompt)
  Arrangement { slots: habit.arrange(question.wording.choices, db.pace.easier) }
}

export mutation open(user: User, edit db: State, edit tx: Tx, id: Text) {
  claim succeeds
    == (may_take_on(old db, user, id)
      and ((old db).is_open(id)
        or ((old db).arrangements.size() == 0
          and (old db).questions.row(id) is some(asked)
          and old tx.now < asked.deadline)))
  claim if succeeds {
    db.is_open(id) and slots_of(db, user, id) == slots_of(old db, user, id)
  }

  claim identical(db.topics, old db.topics)

  her = access.answerer(db, user)
  question = access.question_to_answer(db, her, id)
  if db.is_open(id) { return }
  if db.arrangements.size() > 0 { fail calls.invalid("You have another question open.") }
  if question.deadline <= tx.now { fail calls.invalid("That question has run out of time.") }
  db.arrangements.insert(id, Private(her.id, arrange(db, her, question)))
}

// Puts the open question back among those that are waiting.
export mutation leave(user: User, edit db: State, id: Text) {
  claim if succeeds { not db.is_open(id) }
  claim every other: Text {
    if other != id { db.is_open(other) == (old db).is_open(other) }
  }

  claim identical(db.topics, old db.topics)

  _ = access.answerer(db, user)
  db.arrangements.remove(id)
}

// The page sends the reply that she saw and not her presses, so no screen that's out of date can
// put other words in her mouth. She may finish an open question after its deadline.
export mutation answer(user: User, edit db: State, edit tx: Tx, id: Text, reply: Label) {
  claim succeeds
    == (may_take_on(old db, user, id)
      and (old db).is_open(id)
      and (old db).questions.row(id) is some(asked)
      and (reply == none_of_these or asked.wording.choices.has(reply)))
  claim if succeeds {
    (old db).questions.row(id) is some(asked)
      and db.answers.row(id) == Private(asked.asker_id, Answer { reply, given_at: tx.now })
  }

  claim if succeeds and (old db).questions.row(id) is some(asked) {
    hers = private_rows.read_as(user.id)
    rules.adds_one(
      rules.saved_habit(old db, asked.wording, hers),
      rules.saved_habit(db, asked.wording, hers),
      reply,
    )
  }

  her = access.answerer(db, user)
  question = access.question_to_answer(db, her, id)
  if not db.is_open(id) { fail calls.invalid("That question isn't open any more.") }
  if not question.wording.offers(reply) { fail calls.invalid("That isn't one of the choices.") }

  var habit = access.habit(db, her, question.wording.prompt)
  habit.record(reply)
  topic = Topic { wording: question.wording, habit }
  db.topics.put(key_of(question.wording.prompt), Private(her.id, topic))

  db.answers.put(id, Private(question.asker_id, Answer { reply, given_at: tx.now }))
  db.questions.put(id, Question { ..question, is_answered: true, answered_at: tx.now })
  db.arrangements.remove(id)
}

// ## The words that the claims above use

spec fn may_take_on(db: State, user: User, id: Text) -> Bool {
  db.answerer_id == user.id
    and db.questions.row(id)?.is_answered == false
    and not db.answers.has(id)
}

spec fn is_shown_truly(db: State, user: User, shown: WaitingQuestion) -> Bool {
  question = db.questions.row(shown.id) else return false
  shown.prompt == question.wording.prompt
    and (if db.names.row(question.asker_id) is some(name) { shown.asker == name })
    and slots_of(db, user, shown.id) == some(shown.slots)
}

// A question's saved arrangement, or else the one that her habit would give it now.
spec fn slots_of(db: State, user: User, id: Text) -> List<Slot>? {
  if db.arrangements.row(id) is some(saved) and access.own(user, saved) is some(arrangement) {
    return arrangement.slots
  }

  question = try db.questions.row(id)
  topic = db.topics.row(key_of(question.wording.prompt))
  habit = if topic is some(stored) { (try access.own(user, stored)).habit } else { Habit {} }
  habit.arrange(question.wording.choices, db.pace.easier)
}
