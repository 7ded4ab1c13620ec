// These tests break each rule in `State.rules` on purpose. The mutations never do, so nothing else
// would notice if a rule were weakened or removed. The same works for a rule that you add.

// Returns whether the rules let `user_id` make this edit, starting from a State in which Ann has
// one question.
fn is_allowed(user_id: Str, role: Int = 0, make_edit: fn(edit State)) -> Bool {
  var before = State {}
  before.names.insert("ann", "Ann")
  before.questions.insert("1", question_from("ann"))
  var after = copy before, tx = saved_state.fake_tx(user_id, Moment.epoch(), role)
  make_edit(edit after)
  saved_state.run_rules(before, after, edit tx)
  tx.broken_rule is none  // It's an Error, whose text() is the rule's message, or else its name.
}

test "only an organizer changes a name" {
  expect not is_allowed(each("ann", "bo"), current => current.names.put("ann", "Mum"))
  expect is_allowed("bo", Role.organizer.rank(), current => current.names.put("ann", "Mum"))
}

test "nobody asks in someone else's name" {
  expect is_allowed("ann", current => current.questions.put("2", question_from("ann")))
  expect not is_allowed("bo", current => current.questions.put("2", question_from("ann")))
}

fn question_from(asker_id: Str) -> Question {
  drink = Wording { prompt: "A drink?", choices: ["Tea", "Juice"] }
  Question { asker_id, wording: drink, asked_at: Moment.epoch(), deadline: Moment.epoch() + 1h }
}
