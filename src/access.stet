// Who may see and do what. Queries and mutations get their rows from these functions, and don't
// test the user themselves.
import server/backend { User }
import ./state { Question, State }

// The user's latest questions with their ids, newest first.
pub fn own_questions(db: State, user: User, limit: Size) -> List<(Text, Question)> {
  db.questions.all_with_key(it => it.asker, user.id).reversed().limit(limit).to_list()
}
