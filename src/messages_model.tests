// Messages, compared after each step with a plain model of their rules in README.md and NOTES.md.
import server/scenarios { Checkpoint, TestClient, checkpoint, kill, start, wait }
import ../share/acknowledgment { Acknowledgment }
import ../share/arrangement { Slot }
import ../share/wording { Label }
import ./helpers/household { invited, signed_in }
import ./helpers/telling { mails_to, save_phrases }
import ./main { play }
import ./messages
import ./people
import ./speaking { MessageStep }

// In the order that they're invited.
type Person = ann | bo | cy

table Saying | label: Label {
  hot        | "Hot"
  cold       | "Cold"
  tired      | "Tired"
  bored      | "Bored"
}

table Pause | minutes: Int {
  short     | 2
  medium    | 4
  long      | 57
}

type Number = Int where 0 <= it <= 2

type Step =
  | send(Person, Saying)
  | send_twice(Person, Saying)
  | acknowledge(Person, Number, Acknowledgment)
  | disable_or_enable(Person)
  | remove_or_add(Saying)
  | put_first(Saying)
  | forget(MessageStep)
  | pass(Pause)
  | crash

type Steps = List<Step> where it.size <= 20

data Sent { to: Person, saying: Saying, at: Int, acknowledgment: Acknowledgment? = none }

// Times are in minutes. `told` and `said` have each pick that hasn't been forgotten.
type Model {
  maya: TestClient,
  organizer: TestClient,
  askers: List<TestClient>,
  ids: List<Text>,
  since: Checkpoint,
  unused: List<Text>,  // These end her list, and make it long enough for a phrase to sink.
  now: Int = 0,
  disabled: List<Person> = [],
  phrases: List<Saying> = [:hot, :cold, :tired],
  sent: List<Sent> = [],
  told: List<Person> = [],
  said: List<Saying> = [],
  mails: List<(Person, Int)> = [],
}

fn Model.take_step(edit self, number: Int, step: Step) {
  match step {
    :send(to, saying) => @send(number, to, saying, tries: 1)
    :send_twice(to, saying) => @send(number, to, saying, tries: 2)
    :acknowledge(person, position, given) => @acknowledge(person, position, given)
    :disable_or_enable(person) => {
      was_disabled = @disabled.has(person)
      @organizer.send(Server.people.set_disabled(@ids[Int(person)], not was_disabled))
      if was_disabled {
        @disabled.retain(other => other != person)
        @askers[Int(person)] = signed_in(person.name)
      } else {
        @disabled.push(person)
      }
    }
    :remove_or_add(saying) => {
      if not @phrases.has(saying) {
        @phrases.push(saying)
      } else if @phrases.size > 2 {
        @phrases.retain(other => other != saying)
      }

      @save_phrases()
    }
    :put_first(saying) => {
      @phrases.sort_by(other => other != saying)
      @save_phrases()
    }
    :forget(which) => {
      @maya.send(Server.speaking.forget(which))
      if which is :people { @told = [] } else { @said = [] }
    }
    :pass(pause) => {
      wait(1m * pause.minutes)
      @now += pause.minutes
    }
    :crash => {
      kill()
      start([])
    }
  }
}

fn Model.save_phrases(self) {
  save_phrases(@maya, @phrases.map(saying => Text(saying.label)) + @unused)
}

fn Model.send(edit self, token: Int, to: Person, saying: Saying, tries: Int = 1) {
  call = Server.speaking.send(token, @ids[Int(to)], saying.label)
  if @disabled.has(to) or not @phrases.has(saying) {
    expect @maya.send(call) fails e and e.kind is :invalid
    return
  }

  for _ in 0..tries { @maya.send(call) }
  @sent.push(Sent { to, saying, at: @now })
  @told.push(to)
  @said.push(saying)
  if not @mails.any(mail => mail.0 == to and @now - mail.1 < 5) { @mails.push((to, @now)) }
  wait(500ms)
}

fn Model.acknowledge(edit self, person: Person, position: Int, given: Acknowledgment) {
  if @disabled.has(person) { return }
  (client, call) = (copy @askers[Int(person)], Server.messages.acknowledge(position, given))
  var passed = 0
  for edit message in @sent {
    if message.to != person { continue }
    if passed == position {
      client.send(call)
      if message.acknowledgment is none { message.acknowledgment = given }
      return
    }

    passed += 1
  }

  expect client.send(call) fails e and e.kind is :not_found
}

// `expected` has each name or phrase with its count, in the order that breaks ties.
fn check_step(slots: [Slot], expected: [(Text, Int)]) {
  expect slots.map(slot => (Text(slot.label), slot.times)) == expected.sorted_by(pair => -pair.1)
  for i, easier in slots {
    for harder in slots[i + 1..] {
      expect easier.route.size <= harder.route.size and not harder.route.starts_with(easier.route)
    }
  }
}

fn Model.check(self) {
  menu = @maya.send(Server.speaking.menu())
  var people: List<(Text, Int)> = [("Organizer", 0)]
  for person in Person.all {
    expect mails_to(person.name, @since) == @mails.count(mail => mail.0 == person)
    if @disabled.has(person) { continue }
    people.push((person.name, @told.count(to => to == person)))
    received = @askers[Int(person)].send(Server.messages.mine())
    theirs = @sent.filter(message => message.to == person).reversed()
    expect received.map(it => (copy it.phrase, it.acknowledgment))
      == theirs.map(it => (Text(it.saying.label), it.acknowledgment))
  }

  check_step(menu.people.map(contact => copy contact.slot), people)
  check_step(
    menu.phrases,
    @phrases.map(saying => (Text(saying.label), @said.count(it => it == saying)))
      + @unused.map(phrase => (copy phrase, 0)),
  )
  expect menu.phrases.any(slot => slot.label == @phrases[0].label and slot.route.size <= 4)
  expect @organizer.send(Server.messages.mine()).is_empty() and mails_to("admin", @since) == 0

  receipt = @maya.send(Server.speaking.latest())
  if @sent.last() is some(last) and @now - last.at < 60 {
    expect receipt?.to == last.to.name and receipt?.acknowledgment == last.acknowledgment
  } else {
    expect receipt is none
  }
}

test "messages agree with a plain model of the household" (steps: Steps, is_long: Bool)
    with scenarios {
  set_time_limit(5m)
  play(() => {
    joined = Person.all.map(person => invited(person.name))
    var model = Model {
      maya: signed_in("maya"),
      organizer: signed_in("admin"),
      askers: joined.map(pair => copy pair.0),
      ids: joined.map(pair => copy pair.1),
      since: checkpoint(),
      unused: List.filled_by(if is_long { 8 } else { 0 }, i => "Unused {i}"),
    }

    model.save_phrases()
    for number, step in steps {
      model.take_step(number, step)
      model.check()
    }
  })
}
