// What `State.rules` asks of each change. Some of these look inside private rows, so the claim in
// main.stet lets nothing else call those.
import server/members { Members }
import server/private_rows { Reader }
import ../share/arrangement { Slot, is_easiest_first }
import ../share/wording { Wording, key_of, none_of_these }
import ./habit { Habit }
import ./names
import ./rows { Message, Question, Speech, name_key }
import ./state { State }

// ## Names

// She goes by a name to know who will hear an answer, so nobody may change their own. The first
// organizer's account is made along with its name.
pub fn keeps_names(before: State, after: State, user_id: Str) -> Bool {
  after.names.all_changes(before.names, (id, old_name, _) => id == user_id and old_name is none)
}

// The test of `after` is for a change that gives one name to two people at once.
pub fn gives_free_names(before: State, after: State) -> Bool {
  after.names.all_changes(before.names, (id, old_name, new_name) => {
    name = new_name else return true
    old_name == name or (names.is_free_for(before, id, name) and names.is_free_for(after, id, name))
  })
}

// A name is only removed along with its invitation.
pub fn remembers_names(before: State, after: State, accounts: Members) -> Bool {
  are_kept = after.former_names.all_changes(before.former_names, (_, _, name) => name is not none)
  are_kept and after.names.all_changes(before.names, (id, old_name, new_name) => {
    former = old_name else return true
    new_name is none
      or new_name == former
      or accounts.get(id)?.invited == true
      or after.former_names.has((name_key(former), id))
  })
}

// ## What's hers

pub fn keeps_her_place(before: State, after: State, is_organizer: Bool) -> Bool {
  after.answerer_id == before.answerer_id or (is_organizer and before.answers.size() == 0)
}

pub fn keeps_what_is_hers(before: State, after: State) -> Bool {
  after.answers.all_changes(before.answers, (_, _, _) => false)
    and after.arrangements.all_changes(before.arrangements, (_, _, _) => false)
    and after.topics.all_changes(before.topics, (_, _, _) => false)
    and after.speech.all_changes(before.speech, (_, _, _) => false)
    and after.pace == before.pace
}

// Whoever owns a row can read it, and these would tell them what she has said to others.
pub fn keeps_habits_private(before: State, after: State) -> Bool {
  after.topics.all_new_values(before.topics, row => row.owner, id => before.answerer_id == id)
    and after.speech.all_new_values(before.speech, row => row.owner, id => before.answerer_id == id)
    and after.arrangements.all_new_values(
      before.arrangements,
      row => row.owner,
      id => before.answerer_id == id,
    )
}

// ## Questions

// An organizer takes back the questions of someone whom they disable, and orphans an open one.
pub fn keeps_questions(
  before: State,
  after: State,
  user_id: Str,
  is_organizer: Bool,
  now: Moment,
) -> Bool {
  after.questions.all_changes(before.questions, (id, old_row, new_row) => match (old_row, new_row) {
    (none, some(added)) => added.asker_id == user_id and not added.is_answered
    (some(removed), none) =>
      (removed.asker_id == user_id or is_organizer) and not removed.is_answered
    (some(asked), some(changed)) => (changed
          == Question { ..asked, is_answered: true, answered_at: now }
        and after.answers.has(id))
      or (changed == Question { ..asked, is_orphaned: true } and is_organizer and after.is_open(id))
    (none, none) => true
  })
}

pub fn keeps_regulars(before: State, after: State, user_id: Str) -> Bool {
  after.regulars.all_old_rows(before.regulars, regular => regular.author_id == user_id)
}

// Someone may have more from before there was a limit, and can still replace those.
pub fn limits_regulars(before: State, after: State) -> Bool {
  after.regulars.all_new_values(
    before.regulars,
    regular => regular.author_id,
    id => after.regulars.count_by(it => it.author, id) <= 50,
  )
}

// ## Answers

pub fn opens_by_habit(before: State, after: State) -> Bool {
  after.arrangements.all_changes(before.arrangements, (id, _, opened) => {
    stored = opened else return true
    question = after.questions.get(id) else return false
    reader = private_rows.read_as(stored.owner)
    habit = saved_habit(after, question.wording, reader)
    stored.read(reader) is some(arrangement)
      and follows_habit(arrangement.slots, question.wording, habit)
  })
}

fn follows_habit(slots: [Slot], wording: Wording, habit: Habit) -> Bool {
  wording.choices.all(choice => slots.any(slot => slot.label == choice))
    and slots.any(slot => slot.label == none_of_these)
    and slots.size == wording.choices.size + 1
    and slots.all(slot => wording.offers(slot.label))
    and slots.all(slot => slot.times == habit.times(slot.label))
    and is_easiest_first(slots)
}

// An arrangement is never edited, and its question doesn't vanish. Nor is a second one opened,
// whose answer could make the first unfair.
pub fn holds_still(before: State, after: State) -> Bool {
  is_unedited = after.arrangements.all_changes(before.arrangements, (_, old_row, new_row) => {
    new_row is none or (old_row is none and after.arrangements.size() == 1)
  })

  is_unedited and after.questions.all_changes(before.questions, (id, _, question) => {
    question is not none or not before.is_open(id)
  })
}

pub fn answers_only_while_open(before: State, after: State) -> Bool {
  after.answers.all_changes(
    before.answers,
    (id, _, _) => before.is_open(id) and not after.is_open(id),
  )
    and after.arrangements.all_changes(before.arrangements, (id, _, opened) => {
      opened is none or not after.answers.has(id)
    })
}

pub fn answers_with_a_choice(before: State, after: State) -> Bool {
  after.answers.all_changes(before.answers, (id, _, new_answer) => {
    stored = new_answer else return true
    stored.read(private_rows.read_as(stored.owner)) is some(answer)
      and after.questions.get(id) is some(question)
      and question.wording.offers(answer.reply)
  })
}

pub fn delivers_answers(before: State, after: State) -> Bool {
  after.answers.all_changes(before.answers, (id, old_answer, new_answer) => {
    question = after.questions.get(id) else return false
    old_answer is none and new_answer?.owner == question.asker_id and question.is_answered
  })
}

pub fn counts_answers(before: State, after: State, user_id: Str) -> Bool {
  after.answers.all_changes(before.answers, (id, _, new_answer) => {
    stored = new_answer else return true
    question = after.questions.get(id) else return false
    hers = private_rows.read_as(user_id)
    stored.read(private_rows.read_as(stored.owner)) is some(answer)
      and adds_one(
        saved_habit(before, question.wording, hers),
        saved_habit(after, question.wording, hers),
        answer.reply,
      )
  })
}

// She may also have a whole topic forgotten.
pub fn learns_only_from_answers(before: State, after: State) -> Bool {
  after.topics.all_changes(before.topics, (key, _, topic) => {
    if topic is none { return after.answers.size() == before.answers.size() }
    before.arrangements.all().keys().any(id => {
      question = after.questions.get(id) else return false
      key_of(question.wording.prompt) == key
        and after.answers.has(id)
        and not before.answers.has(id)
    })
  })
}

// ## Messages

pub fn keeps_messages(before: State, after: State, user_id: Str) -> Bool {
  after.messages.all_changes(before.messages, (key, old_row, new_row) => match (old_row, new_row) {
    (none, some(added)) => before.answerer_id == user_id
      and key.1 == before.messages.count_under(key.0)
      and added.acknowledgment is none
      and after.messages.size() == before.messages.size() + 1
      and before.messages.count_by(it => it.token, added.token) == 0
    (some(sent), some(changed)) => key.0 == user_id
      and sent == Message { ..changed, acknowledgment: none }
    (_, none) => false
  })
}

// This and the next read the user's own counts. `keeps_what_is_hers` stops anyone else touching
// hers.
pub fn counts_messages(before: State, after: State, user_id: Str) -> Bool {
  after.messages.all_changes(before.messages, (key, old_message, new_message) => {
    message = new_message else return true
    if old_message is not none { return true }
    hers = private_rows.read_as(user_id)
    (earlier, later) = (saved_speech(before, hers), saved_speech(after, hers))
    message.words.read(private_rows.read_as(key.0)) is some(words)
      and adds_one(earlier.people, later.people, key.0)
      and adds_one(earlier.said, later.said, words.phrase)
  })
}

// She may also start either step afresh.
pub fn learns_only_from_messages(before: State, after: State, user_id: Str) -> Bool {
  if after.messages.size() > before.messages.size() { return true }
  hers = private_rows.read_as(user_id)
  (earlier, later) = (saved_speech(before, hers), saved_speech(after, hers))
  (later.people == earlier.people or later.people.counts.is_empty())
    and (later.said == earlier.said or later.said.counts.is_empty())
}

// ## Reading and comparing her counts

pub fn saved_habit(db: State, wording: Wording, reader: Reader) -> Habit {
  stored = db.topics.get(key_of(wording.prompt)) else return Habit {}
  stored.read(reader)?.habit else Habit {}
}

pub fn saved_speech(db: State, reader: Reader) -> Speech {
  stored = db.speech.get(reader.owner) else return Speech {}
  copy (stored.read(reader) else return Speech {})
}

pub fn adds_one(before: Habit, after: Habit, reply: Str) -> Bool {
  given = key_of(reply)
  Int(after.counts.get(given) else 0) == Int(before.counts.get(given) else 0) + 1
    and after.counts.all((key, count) => key == given or before.counts.get(key) == count)
    and before.counts.all((key, _) => after.counts.has(key))
}
