// What the server saves, and the rules that it follows. Rows are held in memory, and each change is
// synced to a log on disk before the reply is sent.
import server/members
import server/private_rows { Private }
import server/saved_state
import server/store
import ../share/pace { Pace }
import ../share/wording { key_of }
import ./habit { Habit }
import ./roles { Role }
import ./rows {
  Answer, Arrangement, Message, MessageIndexes, NameIndexes, Question, QuestionIndexes, Regular,
  RegularIndexes, Speech, Topic, UserName,
}
import ./rules

pub type State {
  // by user id
  pub names: store.Table<Text, UserName, store.InMemory, NameIndexes> = store.Table(),

  // What people were called before a rename, if they had joined. By `name_key`, and then user id.
  pub former_names: store.Table<(Text, Text), UserName> = store.Table(),

  pub answerer_id: Text? = none,  // This is none until she has been invited.
  pub questions: store.Table<Text, Question, store.InMemory, QuestionIndexes> = store.Table(),

  // By the `key_of` its prompt.
  pub regulars: store.Table<Text, Regular, store.InMemory, RegularIndexes> = store.Table(),

  // By question id. Each belongs to the person who asked.
  pub answers: store.Table<Text, Private<Answer>> = store.Table(),

  // By the person it went to, who owns its words, and then by how many they'd had before it.
  pub messages: store.Table<(Text, Int), Message, store.InMemory, MessageIndexes> = store.Table(),

  // When each person was last mailed that a message is waiting, by user id.
  pub mailed_at: store.Table<Text, Moment> = store.Table(),

  // These belong to her. An arrangement is under the id of the question that she has open, and a
  // topic is under the `key_of` its prompt.
  pub arrangements: store.Table<Text, Private<Arrangement>> = store.Table(),
  pub topics: store.Table<Text, Private<Topic>> = store.Table(),
  pub pace: Pace = Pace {},
  pub speech: store.Table<Text, Private<Speech>> = store.Table(),  // by her user id
}

pub State is store.Tables

pub fn State.is_open(self, question_id: Str) -> Bool { @arrangements.has(question_id) }

pub const database = saved_state.Database<State>.new()

// Users sign in with an email address that they've shown is theirs. Their session is in a cookie.
pub const store_options: saved_state.Options = saved_state.Options {
  members: members.Options {
    token_transport: :cookie,
    names: :confirmed_emails,
    // She can't sign in without help, so a session that's in use lasts a year.
    lifetime: 24h * 365,
    // So that an organizer who leaves can be removed by another.
    top_role: Role.organizer.rank(),
  },
}

pub State is saved_state.Stored {
  keeps_members = true
  keeps_jobs = true
  staff_role = Role.organizer.rank()  // The lowest rank for an export that takes `Staff`.

  // This runs after every change, and nothing is saved if a rule is broken. Each `proved require`
  // also has `stet prove` show that no mutation can break that rule, and only does so if it's
  // written here. So this is just the list, and rules.stet has each rule under the same headings.
  fn rules(before: State, after: State, edit tx: saved_state.Tx) {
    // A new table won't compile until it's listed here.
    State {
      names: _,
      former_names: _,
      answerer_id: _,
      questions: _,
      regulars: _,
      answers: _,
      messages: _,
      mailed_at: _,
      arrangements: _,
      topics: _,
      pace: _,
      speech: _,
    } = after

    is_organizer = tx.role >= Role.organizer.rank()

    // ## Names

    tx.guard_rule(
      "only an organizer changes a name",
      is_organizer or rules.keeps_names(before, after, tx.user_id),
    )

    one_each = tx.keeps_rule(
      "nobody is given a name that is, or was, someone else's",
      rules.gives_free_names(before, after),
    )
    proved require one_each

    remembered = tx.keeps_rule(
      "a name that someone has had since joining stays theirs",
      rules.remembers_names(before, after, tx.members),
    )
    proved require remembered

    // ## What's hers

    in_her_place = tx.keeps_rule(
      "an organizer says who answers, and nobody takes her place once she has",
      rules.keeps_her_place(before, after, is_organizer),
    )
    proved require in_her_place

    hers_alone = tx.keeps_rule(
      "only she answers, or changes what's hers",
      before.answerer_id == tx.user_id or rules.keeps_what_is_hers(before, after),
    )
    proved require hers_alone

    kept_private = tx.keeps_rule(
      "her habits and arrangements are saved as hers",
      rules.keeps_habits_private(before, after),
    )
    proved require kept_private

    // ## Questions

    as_asked = tx.keeps_rule(
      "a question is its asker's, and is never reworded",
      rules.keeps_questions(before, after, tx.user_id, is_organizer, tx.now),
    )
    proved require as_asked

    tx.guard_rule(
      "a regular question is its author's",
      is_organizer or rules.keeps_regulars(before, after, tx.user_id),
    )

    within_limit = tx.keeps_rule(
      "nobody shares a new wording beyond their 50",
      rules.limits_regulars(before, after),
    )
    proved require within_limit

    // ## Answers

    by_habit = tx.keeps_rule(
      "a question opens with just its own replies, weighed by her habit",
      rules.opens_by_habit(before, after),
    )
    proved require by_habit

    held_still = tx.keeps_rule(
      "the arrangement stays fixed while she's answering",
      rules.holds_still(before, after),
    )
    proved require held_still

    while_open = tx.keeps_rule(
      "only an open question is answered, which closes it for good",
      rules.answers_only_while_open(before, after),
    )
    proved require while_open

    offered = tx.keeps_rule(
      "an answer is one of its question's choices",
      rules.answers_with_a_choice(before, after),
    )
    proved require offered

    delivered = tx.keeps_rule(
      "an answer goes to its asker, and never changes",
      rules.delivers_answers(before, after),
    )
    proved require delivered

    counted = tx.keeps_rule(
      "an answer adds one to its reply's count, and to no other",
      rules.counts_answers(before, after, tx.user_id),
    )
    proved require counted

    learned = tx.keeps_rule(
      "a question's counts change only when she answers it, or has them forgotten",
      rules.learns_only_from_answers(before, after),
    )
    proved require learned

    // ## Messages

    from_her = tx.keeps_rule(
      "only she sends a message, and only once, and then only its recipient acknowledges it",
      rules.keeps_messages(before, after, tx.user_id),
    )
    proved require from_her

    tallied = tx.keeps_rule(
      "a message's words are its recipient's, and it adds one to their count and its phrase's",
      rules.counts_messages(before, after, tx.user_id),
    )
    proved require tallied

    only_by_messages = tx.keeps_rule(
      "those counts change only when she sends a message, or starts them afresh",
      rules.learns_only_from_messages(before, after, tx.user_id),
    )
    proved require only_by_messages
  }
}
