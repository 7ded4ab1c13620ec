// The household's regular questions. They're shared so that everyone asks in the same words, which
// is what lets her habits carry over from one asker to the next.
import calls
import server/backend { User }
import ../share/wording { Prompt, Wording, key_of }
import ./access
import ./rows { Regular }
import ./state { State }

pub data ListedRegular { wording: Wording, may_remove: Bool }

export query list(user: User, db: State) -> List<ListedRegular> {
  db.regulars.all().values().map(regular => ListedRegular {
    wording: regular.wording,
    may_remove: access.may_remove_regular(user, regular),
  })
}

// Every asker is sent the whole list.
const max_shared = 50

// If someone else has shared the same question, theirs stays as it is.
pub fn share(edit db: State, user: User, wording: Wording) {
  claim fails
    == (not (old db).regulars.has(key_of(wording.prompt))
      and (old db).regulars.count_by(it => it.author, user.id) >= 50)

  key = key_of(wording.prompt)
  if db.regulars.get(key) is some(shared) {
    if shared.author_id != user.id { return }
  } else if db.regulars.count_by(it => it.author, user.id) >= max_shared {
    fail calls.invalid(
      "You can share up to {max_shared} wordings. Stop sharing one, or ask this without sharing it.",
      field: "is_shared",
    )
  }

  db.regulars.put(key, Regular { author_id: user.id, wording })
}

export mutation remove(user: User, edit db: State, prompt: Prompt) {
  regular = db.regulars.get(key_of(prompt)) else return
  if not access.may_remove_regular(user, regular) {
    fail calls.forbidden("Only the person who shared it, or an organizer, can remove it.")
  }

  db.regulars.remove(key_of(prompt))
}
