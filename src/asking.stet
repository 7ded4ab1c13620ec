// An asker's own questions. Nothing here depends on her habits, so no reply or refusal can give
// away what she has told someone else. Only `take_back` looks at which question she has open, since
// an asker who saw her open one could time her answer.
import calls
import server/backend { Now, Tx, User }
import ../share/patience { Patience }
import ../share/wording { Label, Prompt, Wording, key_of, none_of_these, tidy }
import ./access
import ./regulars
import ./rows { Question, Questions }
import ./state { State }

pub type Progress = waiting(until: Moment) | answered(reply: Text, at: Moment) | out_of_time

pub data SentQuestion { key id: Text, wording: Wording, asked_at: Moment, progress: Progress }

// Each doubling of her inbox costs her another press to pick from it.
const max_waiting = 3

const listed_count = 50

export query mine(user: User, db: State, now: Now) -> List<SentQuestion> {
  claim succeeds and every sent in result { shows_saved_answer(db, user, sent) }

  listed_questions(db.questions, user, now).map(((id, question)) => SentQuestion {
    id,
    wording: question.wording,
    asked_at: question.asked_at,
    progress: progress_of(db, user, id, question.deadline, now),
  })
}

// The asker is shown an answer just when one is saved for them, and it's that one.
spec fn shows_saved_answer(db: State, user: User, sent: SentQuestion) -> Bool {
  if db.answers.row(sent.id) is some(stored) and access.own(user, stored) is some(answer) {
    return sent.progress == :answered(answer.reply, answer.given_at)
  }

  sent.progress is not :answered(_, _)
}

fn listed_questions(questions: Questions, user: User, now: Moment) -> List<(Text, Question)> {
  var listed = access.own_questions(questions, user, listed_count)

  // An older one is listed while it can be taken back, and then so that its answer is seen.
  waiting = access.own_waiting_questions(questions, user, now)
  for row in waiting + access.own_answered_questions(questions, user, listed_count) {
    if not listed.has(row) { listed.push(row) }
  }

  listed
}

fn progress_of(db: State, user: User, id: Str, deadline: Moment, now: Moment) -> Progress {
  if access.own_answer(db, user, id) is some(answer) {
    return :answered(answer.reply, answer.given_at)
  }

  if now < deadline { :waiting(deadline) } else { :out_of_time }
}

// Returns the question's id.
export mutation ask(
  user: User,
  edit db: State,
  edit tx: Tx,
  wording: Wording,
  patience: Patience,
  is_shared: Bool,
) -> Text {
  access.check_may_ask(db, user)
  plain = tidied(wording)
  check_distinct(plain)
  check_room(access.own_waiting_questions(db.questions, user, tx.now), plain)
  if is_shared { regulars.share(edit db, user, plain) }

  id = tx.new_id()
  deadline = tx.now + patience.duration
  db.questions.insert(id, Question {
    asker_id: user.id,
    wording: plain,
    asked_at: tx.now,
    deadline,
  })

  id
}

export mutation take_back(user: User, edit db: State, id: Text) {
  question = access.own_question(db, user, id)
  if question.is_answered { fail calls.invalid("She has already answered it.") }
  if db.is_open(id) {
    fail calls.invalid("She's answering it now, so it can't be taken back.")
  }

  db.questions.remove(id)
}

// The types can't refuse a text that's only invisible, since one may already have been saved.
fn tidied(wording: Wording) -> Wording {
  Wording {
    prompt: Prompt.of(tidy(wording.prompt))
      else fail calls.invalid("That question is empty.", field: "prompt"),
    choices: wording.choices.map(choice => {
      Label.of(tidy(choice))
        else fail calls.invalid("One of the choices is empty.", field: "choices")
    }),
  }
}

// Two choices that read alike would cost her a press to tell apart.
fn check_distinct(wording: Wording) {
  var keys = Set<Text>()
  for choice in wording.choices {
    if key_of(choice) == key_of(none_of_these) {
      fail calls.invalid("“{none_of_these}” is always added, so leave it out.", field: "choices")
    }

    if not keys.add(key_of(choice)) {
      fail calls.invalid("“{choice}” is there twice.", field: "choices")
    }
  }
}

fn check_room(waiting: [(Text, Question)], wording: Wording) {
  if waiting.any(((_, question)) => key_of(question.wording.prompt) == key_of(wording.prompt)) {
    fail calls.invalid("You've already asked that, and it's still waiting.", field: "prompt")
  }

  if waiting.size >= max_waiting {
    fail calls.invalid(
      "You have {max_waiting} questions waiting. Take one back, or wait for an answer."
    )
  }
}
