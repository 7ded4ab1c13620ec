// Who may have which name. She goes by a name to know who will hear an answer, so each one stands
// for one person, for good.
import calls
import server/members { Members }
import ../share/wording { without_invisibles }
import ./rows { UserName, name_key }
import ./state { State }

// Returns the name as it was saved.
pub fn give(edit db: State, accounts: Members, id: Str, typed: UserName) -> UserName {
  name = UserName.of(without_invisibles(typed))
    else fail calls.invalid("That name is empty.", field: "name")
  old_name = db.names.get(id)
  if old_name == name { return name }
  if not is_free_for(db, id, name) {
    fail calls.invalid(
      "“{name}” is, or used to be, someone else's name. Choose another, so that she can tell who's asking.",
      field: "name",
    )
  }

  if old_name is some(former) and accounts.get(id)?.invited != true {
    db.former_names.put((name_key(former), id), former)
  }

  db.names.put(id, name)
  name
}

pub fn is_free_for(db: State, id: Str, name: Str) -> Bool {
  spec wanted = name_key(name)
  claim result == every other: Text {
    if other != id {
      not goes_by(db, other, wanted)
        and (goes_by(db, id, wanted) or not db.former_names.has((wanted, other)))
    }
  }

  key = name_key(name)
  holders = holders_of(db, key)
  if holders.any(holder => holder != id) { return false }

  // The first release let people share a name. The last one left with it can still respell it.
  holders.has(id) or former_holders_of(db, key).all(holder => holder == id)
}

fn holders_of(db: State, key: Str) -> List<Text> {
  claim every id: Text { result.has(id) == goes_by(db, id, key) }

  db.names.all_with_key(it => it.name, key).keys()
}

fn former_holders_of(db: State, key: Str) -> List<Text> {
  claim every id: Text { result.has(id) == db.former_names.has((key, id)) }

  db.former_names.all().under(key).keys().map(((_, id)) => copy id)
}

spec fn goes_by(db: State, id: Str, key: Str) -> Bool {
  db.names.row(id) is some(name) and name_key(name) == key
}

pub fn is_shared(db: State, name: Str) -> Bool {
  db.names.count_by(it => it.name, name_key(name)) > 1
}

pub fn for_new_organizer(db: State, id: Str) -> UserName {
  claim is_free_for(db, id, result)

  var name: UserName = "Organizer", number = 1
  while not is_free_for(db, id, name) {
    number += 1
    name = "Organizer {number}"
  }

  name
}
