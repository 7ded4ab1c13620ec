// What's hers alone to see and change.
import calls { Edit }
import server/backend { User }
import ../share/pace { Pace }
import ./access
import ./state { State }

export query pace(user: User, db: State) -> Pace {
  _ = access.answerer(db, user)
  db.pace
}

// A new easier side applies from the next question that she opens.
// allow(mass-assignment): every field of a Pace is hers to set.
export mutation set_pace(user: User, edit db: State, change: Edit<Pace>) -> Pace {
  _ = access.answerer(db, user)
  db.pace = change.over(db.pace)
  db.pace
}
