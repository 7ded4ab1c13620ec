// The server, compared after each step with a plain model that's written from the rules.
import server/scenarios { TestClient, kill, start, wait }
import ../share/patience { Patience }
import ../share/wording { Label, Prompt }
import ./answering
import ./asking
import ./helpers/household { joined, signed_in }
import ./helpers/questions { ask_with }
import ./main { play }
import ./preferences

type Asker = mum | dad

table Subject    | prompt: Prompt       | topic: Int {
  dinner         | "What's for dinner?" | 0
  dinner_retyped | "whats  for DINNER"  | 0
  lunch          | "Lunch?"             | 1
  supper         | "Supper?"            | 2
  snack          | "A snack?"           | 3
}

table Dish | label: Label {
  soup     | "Soup"
  fish     | "Fish"
  neither  | "None of these"
  cake     | "Cake"
}

table hours_of(patience: Patience) -> Int {
  :hour       => 1
  :four_hours => 4
  :day        => 24
  :week       => 168
}

// A step picks its question by counting back from the latest.
type Recent = Int where 0 <= it <= 2

type Step =
  | ask(Asker, Subject, Patience)
  | take_back(Asker, Recent)
  | open(Recent)
  | leave(Recent)
  | answer(Recent, Dish)
  | ask_and_answer(Asker, Subject, Dish)
  | forget(Subject)
  | pass(Patience)
  | crash

type Steps = List<Step> where it.size <= 20

data Asked { id: Text, asker: Asker, topic: Int, hours_left: Int, reply: Text? = none }

fn Asked.is_waiting(self) -> Bool { @reply is none and @hours_left > 0 }

// `given` has the topic and the reply of each answer that hasn't been forgotten.
type Model {
  maya: TestClient,
  askers: List<TestClient>,
  asked: List<Asked> = [],
  open_id: Text? = none,
  given: List<(Int, Text)> = [],
  given_at_opening: List<(Int, Text)> = [],
}

fn Model.take_step(edit self, step: Step) {
  match step {
    :ask(asker, subject, patience) => @ask(asker, subject, patience)
    :take_back(asker, recent) => if @find(recent) is some(at) { @take_back(asker, at) }
    :open(recent) => if @find(recent) is some(at) { @open(at) }
    :leave(recent) => if @find(recent) is some(at) {
      @maya.send(Server.answering.leave(@asked[at].id))
      if @open_id == @asked[at].id { @open_id = none }
    }
    :answer(recent, dish) => if @find(recent) is some(at) { @answer(at, dish) }
    :ask_and_answer(asker, subject, dish) => {
      @ask(asker, subject, :day)
      @open(@asked.size - 1)
      @answer(@asked.size - 1, dish)
    }
    :forget(subject) => {
      @maya.send(Server.preferences.forget(subject.prompt))
      @given.retain(answer => answer.0 != subject.topic)
    }
    :pass(patience) => {
      wait(1h * hours_of(patience))
      for edit question in @asked { question.hours_left -= hours_of(patience) }
    }
    :crash => {
      kill()
      start([])
    }
  }
}

fn Model.find(self, recent: Recent) -> Int? {
  if @asked.is_empty() { none } else { max(@asked.size - 1 - recent, 0) }
}

fn Model.ask(edit self, asker: Asker, subject: Subject, patience: Patience) {
  waiting = @asked.filter(it => it.asker == asker and it.is_waiting())
  has_room = waiting.size < 3 and waiting.all(it => it.topic != subject.topic)
  id = ask_with(@askers[Int(asker)], subject.prompt, ["Soup", "Fish"], patience) catch refusal {
    expect not has_room and refusal.kind is :invalid
    return
  }

  expect has_room
  @asked.push(Asked { id, asker, topic: subject.topic, hours_left: hours_of(patience) })
}

fn Model.take_back(edit self, asker: Asker, at: Int) {
  (client, call) = (copy @askers[Int(asker)], Server.asking.take_back(@asked[at].id))
  if @asked[at].asker != asker {
    expect client.send(call) fails e and e.kind is :not_found
  } else if @asked[at].reply is not none or @open_id == @asked[at].id {
    expect client.send(call) fails e and e.kind is :invalid
  } else {
    client.send(call)
    _ = @asked.remove(at)
  }
}

fn Model.open(edit self, at: Int) {
  call = Server.answering.open(@asked[at].id)
  if @open_id is none and @asked[at].is_waiting() {
    @open_id = @asked[at].id
    @given_at_opening = @given
  }

  if @open_id == @asked[at].id {
    @maya.send(call)
  } else {
    expect @maya.send(call) fails e and e.kind is :invalid
  }
}

fn Model.answer(edit self, at: Int, dish: Dish) {
  call = Server.answering.answer(@asked[at].id, dish.label)
  if @open_id != @asked[at].id or dish is :cake {
    expect @maya.send(call) fails e and e.kind is :invalid
    return
  }

  @maya.send(call)
  @open_id = none
  @asked[at].reply = dish.label
  @given.push((@asked[at].topic, dish.label))
}

fn Model.check_inbox(self) {
  inbox = @maya.send(Server.answering.inbox())
  expect inbox.open?.id == @open_id
  expect inbox.waiting.map(it => copy it.id)
    == @asked.filter(it => it.is_waiting()).map(it => copy it.id)

  var shown = copy inbox.waiting
  if inbox.open is some(question) { shown.push(question) }
  for question in shown {
    topic = @asked.first_where(it => it.id == question.id)?.topic
    given = if question.id == @open_id { @given_at_opening } else { @given }
    for slot in question.slots {
      expect slot.times == given.count(answer => answer.0 == topic and answer.1 == slot.label)
    }
  }
}

fn Model.check_asker(self, asker: Asker) {
  sent = @askers[Int(asker)].send(Server.asking.mine())
  theirs = @asked.filter(it => it.asker == asker).reversed()
  expect sent.map(it => copy it.id) == theirs.map(it => copy it.id)
  for i, question in theirs {
    expect match sent[i].progress {
      :answered(reply, _) => question.reply == reply
      :waiting(_) => question.is_waiting()
      :out_of_time => question.reply is none and question.hours_left <= 0
    }
  }
}

test "the server agrees with a plain model of the household" (steps: Steps) with scenarios {
  set_time_limit(5m)
  play(() => {
    var model = Model { maya: signed_in("maya"), askers: [joined("mum"), joined("dad")] }
    for step in steps {
      model.take_step(step)
      model.check_inbox()
      for asker in Asker.all { model.check_asker(asker) }
    }
  })
}
