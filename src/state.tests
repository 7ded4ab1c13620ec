// These tests break each rule in `State.rules` on purpose. The mutations never do, so nothing else
// would notice if a rule were weakened or removed.
import ../share/route { Side }
import ../share/wording { Label, Wording }
import ./habit { Habit }
import ./rows { Words }

const drink = Wording { prompt: "A drink?", choices: ["Tea", "Juice"] }

const tea_once = habit_of([("tea", 1)])

fn habit_of(counts: [(Text, u32)]) -> Habit { Habit { counts: Map.of(counts, pair => pair) } }

// Maya answers. Of Ann's three questions, one is waiting, one is open and one is answered.
fn household() -> State {
  var db = State { answerer_id: "maya" }
  db.names.insert("ann", "Ann")
  for id in ["waiting", "open", "answered"] { db.questions.insert(id, question_from("ann")) }
  db.regulars.insert("a drink", Regular { author_id: "ann", wording: drink })
  force_open(edit db, "open", :left)
  force_answer(edit db, "answered", "ann", "Tea")
  db
}

fn question_from(asker_id: Str) -> Question {
  Question { asker_id, wording: drink, asked_at: Moment.epoch(), deadline: Moment.epoch() + 1h }
}

const answered_question = Question {
  ..question_from("ann"),
  is_answered: true,
  answered_at: Moment.epoch(),
}

fn force_open(edit db: State, id: Str, easier: Side) {
  slots = tea_once.arrange(drink.choices, easier)
  db.arrangements.put(id, Private("maya", Arrangement { slots }))
}

fn force_answer(edit db: State, id: Str, recipient: Str, reply: Label) {
  db.answers.put(id, Private(recipient, Answer { reply, given_at: Moment.epoch() }))
  db.questions.put(id, answered_question)
  db.arrangements.remove(id)

  var habit = rules.saved_habit(db, drink, private_rows.read_as("maya"))
  habit.record(reply)
  force_habit(edit db, "a drink", habit)
}

fn force_habit(edit db: State, key: Str, habit: Habit, owner: Str = "maya") {
  db.topics.put(key, Private(owner, Topic { wording: drink, habit }))
}

fn is_allowed(user_id: Str, before: State = household(), make_edit: fn(edit State)) -> Bool {
  role: Role = if user_id == "organizer" { :organizer } else { :member }
  var after = copy before, tx = saved_state.fake_tx(user_id, Moment.epoch(), role.rank())
  make_edit(edit after)
  saved_state.run_rules(before, after, edit tx)
  tx.broken_rule is none
}

fn rename_ann(edit db: State) {
  db.former_names.put(("ann", "ann"), "Ann")
  db.names.put("ann", "Mum")
}

test "only an organizer changes a name" {
  expect is_allowed("organizer", db => rename_ann(edit db))
  expect not is_allowed(each("ann", "bo"), db => rename_ann(edit db))
}

test "nobody is given a name that is, or was, someone else's" {
  var before = household()
  rename_ann(edit before)
  expect is_allowed("organizer", before, db => db.names.put("bo", "Bo"))
  expect not is_allowed("organizer", before, db => db.names.put("bo", each("mum", "ANN")))
  expect not is_allowed("organizer", db => {
    for id in ["bo", "cy"] { db.names.put(id, "Bo") }
  })
}

test "a name that someone has had since joining stays theirs" {
  expect not is_allowed("organizer", db => db.names.put("ann", "Mum"))

  var before = household()
  rename_ann(edit before)
  expect not is_allowed("organizer", before, db => db.former_names.remove(("ann", "ann")))
}

test "an organizer says who answers, and nobody takes her place once she has" {
  expect is_allowed("organizer", State {}, db => db.answerer_id = "ann")
  expect not is_allowed("ann", State {}, db => db.answerer_id = "ann")
  expect not is_allowed("organizer", db => db.answerer_id = "ann")
}

test "a regular question is its author's" {
  expect is_allowed(each("ann", "organizer"), db => db.regulars.remove("a drink"))
  expect not is_allowed("bo", db => db.regulars.remove("a drink"))
}

test "nobody shares a new wording beyond their 50" {
  (count, regular) = (each(49, 50, 60), Regular { author_id: "ann", wording: drink })
  var before = household()
  for number in 1..count { before.regulars.insert("number {number}", regular) }
  expect is_allowed("ann", before, db => db.regulars.put("new", regular)) == (count < 50)

  replacement = Regular { ..regular, wording: Wording { ..drink, choices: ["Milk", "Cola"] } }
  expect is_allowed("ann", before, db => db.regulars.put("a drink", replacement))
  expect is_allowed("ann", before, db => db.regulars.remove("a drink"))
}

test "only she answers, or changes what's hers" {
  user = each("maya", "ann", "organizer")
  is_her = user == "maya"
  expect is_allowed(user, db => force_answer(edit db, "open", "ann", "Tea")) == is_her
  expect is_allowed(user, db => db.arrangements.remove("open")) == is_her
  expect is_allowed(user, db => db.topics.remove("a drink")) == is_her
  expect is_allowed(user, db => db.pace.easier = :right) == is_her
  expect is_allowed(user, db => db.speech.put("maya", Private("maya", Speech {}))) == is_her
}

test "an answer goes to its asker, and never changes" {
  expect not is_allowed("maya", db => force_answer(edit db, "open", "bo", "Tea"))
  expect not is_allowed("maya", db => force_answer(edit db, "answered", "ann", "Juice"))
  expect not is_allowed("maya", db => db.answers.remove("answered"))
  expect not is_allowed("maya", db => {
    force_answer(edit db, "open", "ann", "Tea")
    db.questions.put("open", Question { ..answered_question, answered_at: none })
  })
}

test "the arrangement stays fixed while she's answering" {
  expect not is_allowed("maya", db => force_open(edit db, "open", :right))
  expect not is_allowed("maya", db => force_open(edit db, "waiting", :left))
  expect not is_allowed(each("ann", "organizer"), db => db.questions.remove("open"))
}

test "a question is its asker's, and is never reworded" {
  user = each("ann", "bo", "maya")
  expect is_allowed(user, db => db.questions.put("new", question_from("ann"))) == (user == "ann")
  expect is_allowed(user, db => db.questions.remove("waiting")) == (user == "ann")
  expect not is_allowed(user, db => db.questions.remove("answered"))

  changed = each(
    Question { ..question_from("ann"), wording: Wording { ..drink, prompt: "Poison?" } },
    answered_question,
    question_from("bo"),
  )
  expect not is_allowed(user, db => db.questions.put("open", changed))
}

test "only an organizer orphans a question, and only the open one" {
  (user, id) = (each("ann", "maya", "organizer"), each("open", "waiting"))
  orphaned = Question { ..question_from("ann"), is_orphaned: true }
  expect is_allowed(user, db => db.questions.put(id, orphaned))
    == (user == "organizer" and id == "open")
}

test "an answer is one of its question's choices" {
  expect is_allowed("maya", db => force_answer(edit db, "open", "ann", "None of these"))
  expect not is_allowed("maya", db => force_answer(edit db, "open", "ann", "Gin"))
}

test "her habits and arrangements are saved as hers" {
  owner = each("maya", "ann")
  var before = household()
  before.arrangements.remove("open")
  opened = Private(owner, Arrangement { slots: tea_once.arrange(drink.choices, :left) })
  expect is_allowed("maya", before, db => db.arrangements.put("open", opened)) == (owner == "maya")

  speech = Private(owner, Speech {})
  expect is_allowed("maya", db => db.speech.put("maya", speech)) == (owner == "maya")

  var after = copy before
  force_habit(edit after, "a drink", tea_once, owner: owner)
  expect rules.keeps_habits_private(before, after) == (owner == "maya")
}

test "only an open question is answered, which closes it for good" {
  expect not is_allowed("maya", db => force_answer(edit db, "waiting", "ann", "Tea"))
  expect not is_allowed("maya", db => {
    force_answer(edit db, "open", "ann", "Tea")
    force_open(edit db, "open", :left)
  })

  var before = household()
  before.arrangements.remove("open")
  expect is_allowed("maya", before, db => force_open(edit db, "waiting", :left))
  expect not is_allowed("maya", before, db => force_open(edit db, "answered", :left))
}

fn may_count_juice_as(counts: [(Text, u32)]) -> Bool {
  is_allowed("maya", db => {
    force_answer(edit db, "open", "ann", "Juice")
    force_habit(edit db, "a drink", habit_of(counts))
  })
}

test "an answer adds one to its reply's count, and to no other" {
  expect may_count_juice_as([("tea", 1), ("juice", 1)])
  expect not may_count_juice_as([("tea", 1)])
  expect not may_count_juice_as([("tea", 2)])
  expect not may_count_juice_as([("juice", 1)])
  expect not may_count_juice_as([("tea", 1), ("juice", 2)])
  expect not may_count_juice_as([("tea", 2), ("juice", 1)])
  expect not may_count_juice_as([("tea", 1), ("juice", 1), ("gin", 1)])
}

test "a question's counts change only when she answers it, or has them forgotten" {
  expect not is_allowed("maya", db => force_habit(edit db, "a drink", habit_of([("tea", 2)])))

  var before = household()
  force_habit(edit before, "a snack", tea_once)
  snacks = each("kept", "edited", "lost")
  is_saved = is_allowed("maya", before, db => {
    force_answer(edit db, "open", "ann", "Tea")
    if snacks == "edited" { force_habit(edit db, "a snack", habit_of([("tea", 2)])) }
    if snacks == "lost" { db.topics.remove("a snack") }
  })

  expect is_saved == (snacks == "kept")
}

type Flaw =
  | sound
  | missing_choice
  | missing_none_of_these
  | extra_reply
  | repeated_reply
  | made_up_count
  | hardest_first

test "a question opens with just its own replies, weighed by her habit" (flaw: Flaw) {
  var slots = tea_once.arrange(drink.choices, :left), before = household()
  before.arrangements.remove("open")
  match flaw {
    :sound => {}
    :missing_choice => if each(true, false) { slots[1].label = "Tea" } else { _ = slots.remove(1) }
    :missing_none_of_these => if each(true, false) {
      slots[2].label = "Tea"
    } else {
      _ = slots.remove(2)
    }
    :extra_reply => slots = tea_once.arrange(["Tea", "Juice", "Gin"], :left)
    :repeated_reply => slots = tea_once.arrange(["Tea", "Juice", "Tea"], :left)
    :made_up_count => slots[0].times = 5
    :hardest_first => slots.reverse()
  }

  opened = Private("maya", Arrangement { slots })
  expect is_allowed("maya", before, db => db.arrangements.put("open", opened)) == (flaw is :sound)
}

fn message_to(owner: Str, token: Int = 1) -> Message {
  Message { token, words: Private(owner, Words { phrase: "Tea" }), sent_at: Moment.epoch() }
}

fn force_speech(edit db: State, people: [(Text, u32)], said: [(Text, u32)]) {
  db.speech.put("maya", Private("maya", Speech { people: habit_of(people), said: habit_of(said) }))
}

// She has sent Ann one message.
fn after_a_message() -> State {
  var db = household()
  db.messages.put(("ann", 0), message_to("ann", token: 0))
  force_speech(edit db, [("ann", 1)], [("tea", 1)])
  db
}

fn may_send(user_id: Str, messages: [Message], to_ann: u32 = 2, of_tea: u32 = 2) -> Bool {
  is_allowed(user_id, after_a_message(), db => {
    for i, message in messages { db.messages.put(("ann", i + 1), message) }
    force_speech(edit db, [("ann", to_ann)], [("tea", of_tea)])
  })
}

test "only she sends a message, and only once" {
  expect may_send("maya", [message_to("ann")])
  expect not may_send("maya", [message_to("ann", token: 0)])
  expect not may_send("maya", [message_to("ann"), message_to("ann")])
  expect not may_send("maya", [Message { ..message_to("ann"), acknowledgment: :seen }])

  var after = after_a_message()
  after.messages.put(("ann", 1), message_to("ann"))
  expect not rules.keeps_messages(after_a_message(), after, each("ann", "organizer"))

  var with_gap = after_a_message()
  with_gap.messages.put(("ann", 2), message_to("ann"))
  expect not rules.keeps_messages(after_a_message(), with_gap, "maya")
}

test "a message never changes, but for one acknowledgment by its recipient" {
  user = each("ann", "maya", "organizer")
  key: (Text, Int) = ("ann", 0)
  seen = Message { ..message_to("ann", token: 0), acknowledgment: :seen }
  var before = after_a_message()
  expect is_allowed(user, before, db => db.messages.put(key, seen)) == (user == "ann")
  expect not is_allowed(user, before, db => db.messages.remove(key))
  reworded = Message { ..seen, words: Private("ann", Words { phrase: "Gin" }) }
  expect not is_allowed(user, before, db => db.messages.put(key, reworded))

  before.messages.put(key, seen)
  second = Message { ..seen, acknowledgment: if each(true, false) { :on_my_way } else { none } }
  expect not is_allowed(user, before, db => db.messages.put(key, second))
}

test "a message's words are its recipient's, and it adds one to their count and its phrase's" {
  expect not may_send("maya", [message_to("bo")])
  expect not may_send("maya", [message_to("ann")], to_ann: each(1, 3))
  expect not may_send("maya", [message_to("ann")], of_tea: each(1, 3))
}

test "those counts change only when she sends a message, or starts them afresh" {
  expect not may_send("maya", [], to_ann: 1)
  expect not may_send("maya", [], of_tea: 1)
  expect is_allowed("maya", after_a_message(), db => force_speech(edit db, [], [("tea", 1)]))
  expect is_allowed("maya", after_a_message(), db => force_speech(edit db, [("ann", 1)], []))
}
