// What's hers alone to see and change.
import calls { Edit }
import server/backend { User }
import ../share/arrangement { Slot }
import ../share/pace { Pace }
import ../share/wording { Prompt, key_of }
import ./access
import ./state { State }

export query pace(user: User, db: State) -> Pace {
  _ = access.answerer(db, user)
  db.pace
}

// A new easier side applies from the next question that she opens.
// allow(mass-assignment): every field of a Pace is hers to set.
export mutation set_pace(user: User, edit db: State, change: Edit<Pace>) -> Pace {
  claim identical(db.topics, old db.topics) and identical(db.arrangements, old db.arrangements)

  _ = access.answerer(db, user)
  db.pace = change.over(db.pace)
  db.pace
}

// A recurring question, as it would be arranged if it were asked with the same choices as last
// time.
pub data Favorites { key prompt: Prompt, slots: List<Slot> }

// Those that she has answered most come first.
export query favorites(user: User, db: State) -> List<Favorites> {
  topics = access.topics(db, access.answerer(db, user))
  topics.sorted_by(topic => -topic.habit.total()).map(topic => Favorites {
    prompt: topic.wording.prompt,
    slots: topic.habit.arrange(topic.wording.choices, db.pace.easier),
  })
}

// Tastes change, and a new favorite would otherwise have to outnumber years of the old one.
export mutation forget(user: User, edit db: State, prompt: Prompt) {
  claim if succeeds { not db.topics.has(key_of(prompt)) }
  claim every key: Text {
    if key != key_of(prompt) { db.topics.row(key) == (old db).topics.row(key) }
  }

  claim identical(db.arrangements, old db.arrangements)

  _ = access.answerer(db, user)
  db.topics.remove(key_of(prompt))
}
