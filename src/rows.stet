// The rows that the server saves.
import server/private_rows { Private }
import server/store
import ../share/acknowledgment { Acknowledgment }
import ../share/arrangement { Slot, is_fair, is_reachable }
import ../share/wording { Choices, Label, Wording, has_words, key_of, tidy }
import ./habit { Habit }

// It has to fit on one of her buttons.
pub type UserName = Text where has_words(it, 30), "Enter a name of up to 30 characters."

// Names are compared as choices are.
pub fn name_key(name: Str) -> Text { key_of(tidy(name)) }

// This isn't unique, since the first release let people share a name.
pub data NameIndexes { name: store.Index<Text> }

pub NameIndexes is store.Indexes<Text, UserName> {
  fn add_keys(edit self, _id: Text, name: UserName) { @name.add(name_key(name)) }
}

pub data Question {
  asker_id: Text,
  wording: Wording,
  asked_at: Moment,
  deadline: Moment,
  is_answered: Bool = false,
  answered_at: Moment? = none,  // The first release didn't save this.
  is_orphaned: Bool = false,    // She had it open when its asker was disabled.
}

// An asker who saw that one of their questions had been spared would know that she had it open.
pub fn Question.is_shown_to_asker(self) -> Bool { @is_answered or not @is_orphaned }

// `unanswered` is by deadline, so that her inbox skips those that have run out of time.
pub data QuestionIndexes {
  asker: store.Index<Text>,
  shown_to: store.Index<Text>,
  unanswered: store.Index<Moment>,
  answered: store.Index<(Text, Moment)>,  // by asker, and then by when it was answered
}

pub QuestionIndexes is store.Indexes<Text, Question> {
  fn add_keys(edit self, _id: Text, question: Question) {
    @asker.add(question.asker_id)
    if question.is_shown_to_asker() { @shown_to.add(question.asker_id) }
    if not question.is_answered { @unanswered.add(question.deadline) }
    if question.answered_at is some(time) { @answered.add((question.asker_id, time)) }
  }
}

pub type Questions = store.Table<Text, Question, store.InMemory, QuestionIndexes>

pub spec fn is_waiting(questions: Questions, id: Text, now: Moment) -> Bool {
  questions.row(id) is some(question) and not question.is_answered and now < question.deadline
}

pub data Answer { reply: Label, given_at: Moment }

// No arrangement can be saved that hides a reply, or makes a usual one harder than a rare one.
pub data Arrangement { slots: List<Slot> } where is_reachable(slots) and is_fair(slots)

// A recurring question, in the wording that she last answered.
pub data Topic { wording: Wording, habit: Habit }

// A wording that its author has shared with the household.
pub data Regular { author_id: Text, wording: Wording }

pub data RegularIndexes { author: store.Index<Text> }

pub RegularIndexes is store.Indexes<Text, Regular> {
  fn add_keys(edit self, _key: Text, regular: Regular) { @author.add(regular.author_id) }
}

// She has these until she saves a list of her own.
const starting_phrases: Choices = [
  "I need help",
  "I'm in pain",
  "I need the toilet",
  "I'd like a drink",
  "Come and talk",
  "I picked the wrong answer",
]

// What she can say, and how often she has picked each person and each phrase.
pub data Speech {
  phrases: Choices = starting_phrases,
  people: Habit = Habit {},  // by user id
  said: Habit = Habit {},
  latest: (Text, Int)? = none,  // the key of her latest message
}

pub fn Speech.offers(self, phrase: Str) -> Bool {
  @phrases.any(listed => key_of(listed) == key_of(phrase))
}

pub data Words { phrase: Label }

// Her page makes up the `token`, and sends the same one with each try.
pub data Message {
  token: Int,
  words: Private<Words>,
  sent_at: Moment,
  acknowledgment: Acknowledgment? = none,
}

pub data MessageIndexes { token: store.Index<Int> }

pub MessageIndexes is store.Indexes<(Text, Int), Message> {
  fn add_keys(edit self, _key: (Text, Int), message: Message) { @token.add(message.token) }
}
