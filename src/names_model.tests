// Whatever organizers do, each name that she has known stands for one person.
import calls { Edit }
import server/scenarios { TestClient, anonymous, checkpoint, start }
import ./helpers/household { id_of, mailed_code, signed_in }
import ./main { play }
import ./people
import ./reset
import ./rows { UserName }

// Spellings that she'd read as one name have the same `reading`.
table Spelling      | text: UserName   | reading: Int {
  sam               | "Sam"            | 0
  sam_retyped       | " SAM."          | 0
  darcy             | "D'Arcy Jo"      | 1
  darcy_by_phone    | "d‘arcy\u{a0}jo" | 1
  organizer         | "Organizer"      | 2
  organizer_2       | "Organizer 2"    | 3
  organizer_retyped | "organizer  2!"  | 3
}

type Address = admin | ann | bo

type Step =
  | invite(Address, Spelling)
  | invite_and_join(Address, Spelling)
  | rename(Address, Spelling)
  | set_disabled(Address, Bool)
  | withdraw(Address)
  | add_organizer

type Steps = List<Step> where it.size <= 15

// `known_as` has every reading that they've gone by since joining.
data Account {
  id: Text,
  name: UserName,
  reading: Int,
  known_as: List<Int> = [],
  has_joined: Bool = false,
  is_disabled: Bool = false,
}

// The accounts are by the first part of their address.
type Model { organizer: TestClient, accounts: Map<Text, Account> = Map() }

fn Model.is_free(self, reading: Int, address: Str) -> Bool {
  @accounts.all((other, account) => {
    other == address or (account.reading != reading and not account.known_as.has(reading))
  })
}

fn Model.record(edit self, address: Str, name: UserName, reading: Int, joins: Bool = false) {
  id = id_of(@organizer, address)
  edit account = @accounts.get_or_insert(address, Account { id, name, reading })
  (account.name, account.reading) = (name, reading)
  if joins { account.has_joined = true }
  if account.has_joined { account.known_as.push(reading) }
}

fn Model.take_step(edit self, step: Step) {
  match step {
    :invite(address, spelling) => @invite(address.name, spelling, joins: false)
    :invite_and_join(address, spelling) => @invite(address.name, spelling, joins: true)
    :rename(address, spelling) => @rename(address.name, spelling)
    :set_disabled(address, is_disabled) => {
      if address is not :admin and edit @accounts.get(address.name) is some(account) {
        @organizer.send(Server.people.set_disabled(account.id, is_disabled))
        account.is_disabled = is_disabled
      }
    }
    :withdraw(address) => if @accounts.get(address.name) is some(it) and not it.has_joined {
      @organizer.send(Server.people.withdraw(it.id))
      _ = @accounts.swap_remove(address.name)
    }
    :add_organizer => @add_organizer()
  }
}

fn Model.invite(edit self, address: Str, spelling: Spelling, joins: Bool = false) {
  (call, since) = (Server.people.invite(spelling.text, "{address}@example.com", :ask), checkpoint())
  if @accounts.get(address) is some(account) and (account.has_joined or account.is_disabled) {
    expect @organizer.send(call) fails _
  } else if @is_free(spelling.reading, address) {
    @organizer.send(call)
    code = mailed_code(address, since)
    if joins {
      anonymous().send(Server.reset.set_password(code, "a-password"))
    }

    @record(address, spelling.text, spelling.reading, joins: joins)
  } else {
    expect @organizer.send(call) fails e and e.kind is :invalid
  }
}

fn Model.rename(edit self, address: Str, spelling: Spelling) {
  account = copy (@accounts.get(address) else return)
  call = Server.people.rename(account.id, Edit.of(account.name, spelling.text))
  if @is_free(spelling.reading, address) {
    _ = @organizer.send(call)
    @record(address, spelling.text, spelling.reading)
  } else {
    expect @organizer.send(call) fails e and e.kind is :invalid
  }
}

fn Model.add_organizer(edit self) {
  address = "added{@accounts.count((other, _) => other.starts_with("added"))}"
  start(["ADMIN_EMAIL={address}@example.com"])
  for number in 1..=20 {
    name: UserName = if number == 1 { "Organizer" } else { "Organizer {number}" }
    if @is_free(number + 1, address) {
      @record(address, name, number + 1, joins: true)
      return
    }
  }
}

test "a name is refused just when it is, or has been, someone else's" (steps: Steps)
    with scenarios {
  set_time_limit(5m)
  play(() => {
    var model = Model { organizer: signed_in("admin") }
    model.record("admin", "Organizer", Spelling.organizer.reading, joins: true)
    model.record("maya", "Maya", -1, joins: true)
    for step in steps {
      model.take_step(step)
      listed = model.organizer.send(Server.people.list()).map(it => (copy it.id, copy it.name))
      expect listed.sorted() == model.accounts.map((_, it) => (copy it.id, copy it.name)).sorted()
    }
  })
}
