// Who may see and do what. Queries and mutations get their rows from these functions, and don't
// test the user themselves.
import calls
import server/backend { User }
import ./state { Question, State }

pub fn is_answerer(db: State, user: User) -> Bool { db.answerer_id == user.id }

pub fn check_may_ask(db: State, user: User) {
  if db.answerer_id is none {
    fail calls.forbidden("Nobody has been invited to answer yet.")
  }

  if is_answerer(db, user) {
    fail calls.forbidden("You can't send a question to yourself.")
  }
}

// The user's latest questions with their ids, newest first.
pub fn own_questions(db: State, user: User, limit: Size) -> List<(Text, Question)> {
  db.questions.all_with_key(it => it.asker, user.id).reversed().limit(limit).to_list()
}
