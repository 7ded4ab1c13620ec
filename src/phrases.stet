// The phrases that she can send. Her page edits them as one text, with a line for each.
import calls { Edit }
import server/backend { After, Password, Request, Tx, User }
import server/private_rows { Private }
import ../share/wording { Choices, Label, key_of, max_choices, tidy }
import ./access
import ./message_menu { speech_of }
import ./state { database, State }

export query list(user: User, db: State) -> Text {
  access.speech(db, access.answerer(db, user)).phrases.join("\n")
}

// Her password keeps a stray touch from saving. Checking it needs a port, which a transaction can't
// use.
export mutation save(
  request: Request,
  user: User,
  change: Edit<Text>,
  password: Password,
) -> After<Saving, Text> {
  _ = access.answerer(database.state(), user)
  backend.confirm_password(request, user, password, database)
  After(Saving { change })
}

data Saving { change: Edit<Text> }

// The counts are left alone, so a phrase that's put back still has its own.
Saving is backend.Change {
  fn save(self, user: User, edit db: State, edit _tx: Tx) -> Text {
    claim identical(db, State { ..old db, speech: db.speech })
    claim speech_of(db, user).people == speech_of(old db, user).people
    claim speech_of(db, user).said == speech_of(old db, user).said

    her = access.answerer(db, user)
    var speech = access.speech(db, her)
    speech.phrases = checked(@change.over(speech.phrases.join("\n")))
    db.speech.put(her.id, Private(her.id, speech))
    speech.phrases.join("\n")
  }
}

// They have the lengths and sameness of choices, whose own messages would speak of choices.
fn checked(typed: Str) -> Choices {
  var phrases = List<Label>(), keys = Set<Text>()
  for text in typed.lines() {
    if tidy(text).is_empty() { continue }
    (some(_), some(phrase)) = (Label.of(text), Label.of(tidy(text)))
      else fail calls.invalid("Give each phrase 1 to 40 characters.")
    if not keys.add(key_of(phrase)) { fail calls.invalid("“{phrase}” is there twice.") }
    phrases.push(phrase)
  }

  Choices.of(phrases) else fail calls.invalid("Give from 2 to {max_choices} phrases.")
}
