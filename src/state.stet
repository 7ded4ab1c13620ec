// What the server saves, and the rules that it follows. Rows are held in memory, and each change is
// synced to a log on disk before the reply is sent.
import server/members
import server/saved_state
import server/store
import ../share/wording { Wording }
import ./roles { Role }

// A form shows the message that follows each `where`.
pub type UserName = Text
  where not it.is_blank() and it.char_count() <= 100, "Enter a name of up to 100 characters."

pub data Question { asker_id: Text, wording: Wording, asked_at: Moment, deadline: Moment }

pub data QuestionIndexes { asker: store.Index<Text> }

pub QuestionIndexes is store.Indexes<Text, Question> {
  fn add_keys(edit self, _id: Text, question: Question) { @asker.add(question.asker_id) }
}

pub type State {
  // By user id. Show these to others, and not email addresses.
  pub names: store.Table<Text, UserName> = store.Table(),
  pub answerer_id: Text? = none,  // This is none until she has been invited.
  pub questions: store.Table<Text, Question, store.InMemory, QuestionIndexes> = store.Table(),
}

pub State is store.Tables

pub const database = saved_state.Database<State>.new()

// Users sign in with an email address that they've shown is theirs. Their session is in a cookie.
pub const store_options: saved_state.Options = saved_state.Options {
  members: members.Options {
    token_transport: :cookie,
    names: :confirmed_emails,
    // She can't sign in without help, so a session that's in use lasts a year.
    lifetime: 24h * 365,
    // So that an organizer who leaves can be removed by another.
    top_role: Role.organizer.rank(),
  },
}

pub State is saved_state.Stored {
  keeps_members = true
  keeps_jobs = true
  staff_role = Role.organizer.rank()  // The lowest rank for an export that takes `Staff`.

  // This runs after every change, whichever mutation, job or sign-up made it. If a rule is broken,
  // nothing is saved. To add a rule, copy one of these, and test it in state.tests.
  fn rules(before: State, after: State, edit tx: saved_state.Tx) {
    // A new table won't compile until it's listed here. Give it a rule, or write `name: _`.
    State { names, answerer_id, questions } = after

    is_organizer = tx.role >= Role.organizer.rank()

    // She goes by a name to decide who hears an answer, so nobody picks their own.
    keeps_names =
      names.all_changes(before.names, (id, old_name, _) => id == tx.user_id and old_name is none)
    tx.guard_rule("only an organizer changes a name", keeps_names or is_organizer)

    tx.guard_rule(
      "only an organizer says who answers",
      answerer_id == before.answerer_id or is_organizer,
    )

    asks_as_self = questions.all_new_values(
      before.questions,
      question => question.asker_id,
      id => id == tx.user_id,
    )
    kept_asks_as_self = tx.keeps_rule("nobody asks in someone else's name", asks_as_self)
    proved require kept_asks_as_self
  }
}
