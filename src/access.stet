// Who may see and do what. Queries and mutations get their rows from these functions, and don't
// test the user themselves.
import calls
import server/backend { User }
import server/members { Member }
import server/private_rows { Private }
import ../share/wording { key_of }
import ./habit { Habit }
import ./roles
import ./rows {
  Answer, Arrangement, Message, Question, Questions, Regular, Speech, Topic, is_waiting,
}
import ./state { State }

// Returns none if the row is someone else's.
pub fn own<T>(user: User, stored: Private<T>) -> read T? {
  from stored
  claim (result is not none) == (stored.owner == user.id)

  stored.read(private_rows.read_as(user.id))
}

pub fn is_organizer(user: User) -> Bool { roles.with_rank(user.role) is :organizer }
pub fn is_answerer(db: State, user: User) -> Bool { db.answerer_id == user.id }

// The unanswered questions that still have time, with their ids, oldest first.
fn waiting_at(questions: Questions, now: Moment) -> List<(Text, Question)> {
  claim every (id, question) in result {
    questions.row(id) == question and is_waiting(questions, id, now)
  }

  claim every id: Text {
    if is_waiting(questions, id, now) {
      any row in result { row.0 == id }
    }
  }

  rows = questions.all_by(it => it.unanswered).after(now).to_list()
  prove every (id, question) in rows {
    questions.row(id) == question and is_waiting(questions, id, now)
  }

  rows.sorted_by(row => row.0)
}

// ## Askers

pub fn check_may_ask(db: State, user: User) {
  if db.answerer_id is none {
    fail calls.forbidden("Nobody has been invited to answer yet.")
  }

  if is_answerer(db, user) {
    fail calls.forbidden("You can't send a question to yourself.")
  }
}

fn may_see(user: User, question: Question) -> Bool {
  question.asker_id == user.id and question.is_shown_to_asker()
}

// The user's latest questions with their ids, newest first.
pub fn own_questions(questions: Questions, user: User, limit: Size) -> List<(Text, Question)> {
  questions.all_with_key(it => it.shown_to, user.id).reversed().limit(limit).to_list()
}

// The user's questions that she answered last, however long ago they were asked.
pub fn own_answered_questions(
  questions: Questions,
  user: User,
  limit: Size,
) -> List<(Text, Question)> {
  questions.all_by(it => it.answered).under(user.id).reversed().limit(limit).to_list()
}

pub fn own_waiting_questions(
  questions: Questions,
  user: User,
  now: Moment,
) -> List<(Text, Question)> {
  waiting_at(questions, now).filter(((_, question)) => may_see(user, question))
}

pub fn own_question(db: State, user: User, id: Str) -> Question {
  if db.questions.get(id) is some(question) and may_see(user, question) { return question }
  fail calls.not_found("That isn't one of your questions, or you've taken it back.")
}

pub fn own_answer(db: State, user: User, question_id: Str) -> Answer? {
  stored = try db.answers.get(question_id)
  copy (try own(user, stored))
}

pub fn own_message(db: State, user: User, number: Int) -> Message? {
  db.messages.get((user.id, number))
}

pub fn may_remove_regular(user: User, regular: Regular) -> Bool {
  regular.author_id == user.id or is_organizer(user)
}

// ## The answerer

// Only `answerer` makes one of these, so a function that takes one can't be reached by anyone else.
pub check Answerer { pub readonly id: Text, user: User }

pub fn answerer(db: State, user: User) -> Answerer {
  claim succeeds == (db.answerer_id == user.id)

  if not is_answerer(db, user) {
    fail calls.forbidden("That's only for the person who answers.")
  }

  Answerer { id: user.id, user }
}

pub fn waiting_questions(db: State, _her: Answerer, now: Moment) -> List<(Text, Question)> {
  waiting_at(db.questions, now)
}

pub fn open_question(db: State, _her: Answerer) -> (Text, Question)? {
  id = copy (try db.arrangements.all().keys().first())
  (id, try db.questions.get(id))
}

pub fn question_to_answer(db: State, _her: Answerer, id: Str) -> Question {
  question = db.questions.get(id) else fail calls.not_found("That question was taken back.")
  if question.is_answered or db.answers.has(id) {
    fail calls.invalid("You've already answered that question.")
  }

  question
}

// Only the open question has one.
pub fn arrangement(db: State, her: Answerer, question_id: Str) -> Arrangement? {
  stored = try db.arrangements.get(question_id)
  copy (try own(her.user, stored))
}

pub fn habit(db: State, her: Answerer, prompt: Str) -> Habit {
  stored = db.topics.get(key_of(prompt)) else return Habit {}
  own(her.user, stored)?.habit else panic("every topic is the answerer's")
}

pub fn topics(db: State, her: Answerer) -> List<Topic> {
  db.topics.all().values().filter_map(stored => some(copy (try own(her.user, stored))))
}

pub fn speech(db: State, her: Answerer) -> Speech {
  stored = db.speech.get(her.id) else return Speech {}
  copy (own(her.user, stored) else panic("her speech is saved as hers"))
}

// Returns the last message to arrive, with the id of the person it went to.
pub fn latest_message(db: State, her: Answerer) -> (Text, Message)? {
  key = copy (try speech(db, her).latest)
  (copy key.0, try db.messages.get(key))
}

// Returns the message that her page sent with this token, with the id of the person it went to.
pub fn message_with_token(db: State, _her: Answerer, token: Int) -> (Text, Message)? {
  key = copy (try db.messages.all_with_key(it => it.token, token).keys().first())
  (copy key.0, try db.messages.get(key))
}

pub fn may_tell(her: Answerer, account: Member) -> Bool {
  account.id != her.id and not account.invited and not account.disabled
}
