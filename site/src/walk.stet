// What her presses mean. Everything that she does, from picking a question to changing her mind,
// is a walk through forks with two buttons.
import ../../share/arrangement { Slot, behind, is_reachable, reached }
import ../../share/route { Route, Side }
import ../../share/wording { Label }
import ../../src/answering { Inbox, WaitingQuestion }
import ../../src/message_menu { Contact, Menu }

// `inbox` and `can_speak` are as they were at her first press, and `menu` as it was when she
// started a message, so nothing that arrives later moves a button.
pub data Walk {
  inbox: Inbox,
  can_speak: Bool = false,
  menu: Menu? = none,
  presses: Route = [],
  is_stale: Bool = false,       // She hasn't pressed for two minutes.
  has_gone_back: Bool = false,  // Her last move undid a press.
}

// What she can pick from her inbox.
pub type Entry = say_something | question(WaitingQuestion)

// What she's choosing words for. The stages are the same for both.
pub type Errand = answer(WaitingQuestion) | message(to: Contact)

pub fn Errand.recipient(self) -> Text {
  match self {
    :answer(question) => question.asker
    :message(to) => to.slot.label
  }
}

pub type Stage =
  | idle
  | picking(List<Entry>)
  | choosing_person
  | choosing(Errand)
  | checking(errand: Errand, words: Label)  // Left says no, and right sends it.
  | reconsidering(Errand)                   // Left chooses again, and right gives up on it.

pub type Move =
  | walk_on(Route)
  | open(Text)
  | leave(Text)
  | send(question: WaitingQuestion, reply: Label)
  | start_message
  | drop_message
  | tell(to: Contact, phrase: Label)

// A walk is over once its question has been opened, left or answered, even on another device, or
// once it can't lead to anything that's still on offer. Only time ends a message.
pub fn Walk.fits(self, latest: Inbox, can_speak: Bool) -> Bool {
  if @menu is not none { return not @is_stale }
  if @inbox.open?.id != latest.open?.id or @inbox.open?.slots != latest.open?.slots { return false }
  :picking(shown) = @stage() else return true
  shown.any(entry => match entry {
    // This never goes, so one stray press could otherwise hide every later question.
    :say_something => can_speak and not @is_stale
    :question(question) => latest.waiting.any(waiting => waiting.id == question.id)
  })
}

// Her place, now that the server has sent `latest`.
pub fn Walk.resume(begun: Walk?, latest: Inbox, can_speak: Bool) -> Walk {
  // She walks the arrangement that the server has open, and no other.
  claim if result.menu is none {
    result.inbox.open?.id == latest.open?.id and result.inbox.open?.slots == latest.open?.slots
  }

  // She's never left picking among questions that have all gone, unless she may be on her way to
  // saying something.
  claim if result.stage() is :picking(shown) {
    has_waiting(shown, latest) or (shown.has(:say_something) and can_speak and not result.is_stale)
  }

  // Nothing moves a message, whatever the server has sent, until it's stale. Nor does anything else
  // move while the same question is open, or none is. Her presses never carry over to another.
  claim if begun is some(walk)
      and (if walk.menu is not none {
        not walk.is_stale
      } else {
        walk.inbox.open?.id == latest.open?.id
          and walk.inbox.open?.slots == latest.open?.slots
          and (if latest.open is none and walk.stage() is :picking(shown) {
            has_waiting(shown, latest)
              or (shown.has(:say_something) and can_speak and not walk.is_stale)
          })
      }) {
    result == walk
  } else {
    result == Walk { inbox: latest, can_speak }
  }

  if begun is some(walk) and walk.fits(latest, can_speak) { return walk }
  Walk { inbox: latest, can_speak }
}

spec fn has_waiting(shown: [Entry], latest: Inbox) -> Bool {
  any entry in shown {
    entry is :question(question) and latest.waiting.any(waiting => waiting.id == question.id)
  }
}

pub fn Walk.stage(self) -> Stage {
  if @choice() is some(choice) { return choice.stage() }
  var entries = @inbox.waiting.map(waiting => Entry.question(waiting))
  if @can_speak { entries.insert(0, :say_something) }
  for side in @presses { entries = half_of(entries, side) }
  if entries.is_empty() { :idle } else { :picking(entries) }
}

// The replies, people or phrases on a button, each with the presses that are left to reach it.
pub fn Walk.offered_on(self, side: Side) -> List<Slot> {
  Choice { slots, presses, .. } = @choice() else return []
  behind(slots, presses + [side]).map(slot => Slot { ..slot, route: slot.route[presses.size..] })
}

// The arrangement that she's in, and the presses that she has made since it appeared. It has no
// errand until she has picked who a message is for.
data Choice { errand: Errand?, slots: List<Slot>, presses: Route }

// A message's presses follow a person's route, and then a phrase's. Someone who is alone on the
// menu has an empty route, so she starts at the phrases.
fn Walk.choice(self) -> Choice? {
  menu = @menu else {
    question = try @inbox.open
    return Choice { errand: Errand.answer(question), slots: question.slots, presses: @presses }
  }

  to = menu.people.first_where(contact => @presses.starts_with(contact.slot.route)) else {
    people = menu.people.map(contact => copy contact.slot)
    return Choice { errand: none, slots: people, presses: @presses }
  }

  Choice {
    errand: Errand.message(to),
    slots: menu.phrases,
    presses: @presses[to.slot.route.size..],
  }
}

fn Choice.stage(self) -> Stage {
  errand = @errand else return :choosing_person
  if reached(@slots, @presses) is some(words) { return :checking(errand, words) }
  is_past_words = @slots.any(slot => @presses.starts_with(slot.route))
  if is_past_words { :reconsidering(errand) } else { :choosing(errand) }
}

pub fn Walk.press(self, side: Side) -> Move {
  // It only sends the reply that her presses led to and she's being shown, for the open question.
  claim if result is :send(question, reply) {
    side is :right
      and @inbox.open == question
      and @stage() == :checking(:answer(question), reply)
      and any slot in question.slots { slot.route == @presses and slot.label == reply }
  }

  // It only opens a question that's alone on the button that she pressed, or alone in her inbox.
  claim if result is :open(id) {
    @stage() is :picking(shown)
      and (if shown.size == 1 { shown } else { half_of(shown, side) }) is [only]
      and only is :question(question)
      and question.id == id
  }

  // It only tells the person and the phrase that her presses led to, and that she's being shown.
  claim if result is :tell(to, phrase) {
    side is :right
      and @stage() == :checking(:message(to), phrase)
      and @menu is some(menu)
      and menu.people.has(to)
      and any slot in menu.phrases {
        slot.label == phrase and @presses == to.slot.route + slot.route
      }
  }

  match @stage() {
    :idle => :walk_on([])
    :picking(entries) => {
      rest = if entries.size == 1 { entries } else { half_of(entries, side) }
      [only] = rest else return :walk_on(@presses + [side])
      if only is :question(question) { :open(question.id) } else { :start_message }
    }
    :checking(errand, words) if side is :right => match errand {
      :answer(question) => :send(question, words)
      :message(to) => :tell(to, words)
    }
    :reconsidering(errand) if side is :right => match errand {
      :answer(question) => :leave(question.id)
      :message(_) => :drop_message
    }
    :reconsidering(_) => :walk_on([])
    :choosing_person | :choosing(_) | :checking(_, _) => :walk_on(@presses + [side])
  }
}

// Undoes her last press, which may be the one that opened the question or started the message.
pub fn Walk.back(self) -> Move {
  claim result is :walk_on(_) | :leave(_) | :drop_message

  if not @presses.is_empty() { return :walk_on(@presses[..@presses.size - 1]) }
  if @menu is not none { return :drop_message }
  if @inbox.open is some(question) { :leave(question.id) } else { :walk_on([]) }
}

// Her place after a move that stays on the page.
pub fn Walk.on_to(self, presses: Route) -> Walk {
  Walk { ..self, presses, is_stale: false, has_gone_back: presses.size < @presses.size }
}

pub fn Walk.is_checking(self) -> Bool { @stage() is :checking(_, _) }

// The only press that follows a reply is "No, not that", so one that she goes back to is refused.
pub fn Walk.sends_by_waiting(self) -> Bool { @is_checking() and not @has_gone_back }

// Entries are dealt to the two sides in turn, so a new one never moves an older one across.
pub fn half_of(entries: [Entry], side: Side) -> List<Entry> {
  spec first = if side is :left { 0 } else { 1 }
  claim result.size == (entries.size + 1 - first) / 2
  claim every i, entry in result { entry == entries[2 * i + first] }

  var half = List<Entry>()
  for i, entry in entries {
    if (i % 2 == 0) == (side is :left) { half.push(entry) }
  }

  half
}

pub fn presses_to_pick(entries: [Entry], wanted: Entry) -> Int {
  var rest: List<Entry> = entries, presses = 0
  loop {
    is_on_left = half_of(rest, :left).has(wanted)
    rest = half_of(rest, if is_on_left { :left } else { :right })
    presses += 1
    if rest.size <= 1 { return presses }
  }
}

// ## What's proved of a whole walk

// Partway along a reply's route, it's on the next button and not on the other, and that press takes
// her one step further. At the end she's shown that reply, and the right button sends it.
pub proof fn following_a_reply_sends_it(walk: Walk, question: WaitingQuestion, index: Size) {
  require walk.menu is none
  require walk.inbox.open == question, is_reachable(question.slots), index < question.slots.size

  spec wanted = question.slots[index]

  require wanted.route.starts_with(walk.presses)

  spec shown = Slot { ..wanted, route: wanted.route[walk.presses.size..] }
  claim if wanted.route.get(walk.presses.size) is some(next) {
    walk.stage() == :choosing(:answer(question))
      and walk.offered_on(next).has(shown)
      and not walk.offered_on(next.other()).has(shown)
      and walk.press(next) is :walk_on(presses)
      and presses == wanted.route[..walk.presses.size + 1]
  } else {
    walk.stage() == :checking(:answer(question), wanted.label)
      and walk.press(:right) == :send(question, wanted.label)
  }
}

// Partway along a person's route, they're on the next button.
pub proof fn following_a_person_picks_them(walk: Walk, menu: Menu, index: Size, pressed: Size) {
  require walk.menu == menu
  require is_reachable(menu.people.map(contact => contact.slot)), index < menu.people.size

  spec to = menu.people[index]

  require pressed < to.slot.route.size, walk.presses == to.slot.route[..pressed]

  claim walk.stage() == :choosing_person
  claim walk.offered_on(to.slot.route[pressed]).any(slot => slot.label == to.slot.label)
}

// At its end she's at the phrases, and following one has her confirm it for that person.
pub proof fn following_a_phrase_picks_it(walk: Walk, menu: Menu, person: Size, index: Size) {
  require walk.menu == menu
  require is_reachable(menu.people.map(contact => contact.slot)), person < menu.people.size
  require is_reachable(menu.phrases), index < menu.phrases.size

  spec to = menu.people[person]
  spec wanted = menu.phrases[index]

  require walk.presses.starts_with(to.slot.route),
    wanted.route.starts_with(walk.presses[to.slot.route.size..])

  claim if wanted.route.get(walk.presses.size - to.slot.route.size) is some(next) {
    walk.stage() == :choosing(:message(to))
      and walk.offered_on(next).any(slot => slot.label == wanted.label)
  } else {
    walk.stage() == :checking(:message(to), wanted.label)
  }
}

// She's only asked to confirm the person and the phrase that her presses led to.
pub proof fn confirming_shows_what_she_picked(walk: Walk) {
  claim if walk.stage() is :checking(:message(to), phrase) {
    walk.menu is some(menu) and menu.people.has(to) and any slot in menu.phrases {
      slot.label == phrase and walk.presses == to.slot.route + slot.route
    }
  }
}

// Wherever she is, going back never leads to a countdown.
pub proof fn going_back_starts_no_countdown(walk: Walk) {
  claim if walk.back() is :walk_on(presses) { not walk.on_to(presses).sends_by_waiting() }
}

// Nor does "Choose again". A press that picks a reply always does, whatever she refused before.
pub proof fn picking_afresh_starts_the_countdown(walk: Walk, side: Side) {
  claim if walk.press(side) is :walk_on(presses) {
    match walk.stage() {
      :reconsidering(_) => not walk.on_to(presses).sends_by_waiting()
      :choosing(_) => walk.on_to(presses).sends_by_waiting() == walk.on_to(presses).is_checking()
      else => true
    }
  }
}
