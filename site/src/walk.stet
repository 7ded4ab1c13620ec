// What her presses mean. Everything that she does, from picking a question to changing her mind,
// is a walk through forks with two buttons.
import ../../share/arrangement { Slot, behind, is_reachable, reached }
import ../../share/route { Route, Side }
import ../../share/wording { Label }
import ../../src/answering { Inbox, WaitingQuestion }

// `inbox` is as it was at her first press, so nothing that arrives later moves a button.
pub data Walk { inbox: Inbox, presses: Route = [] }

pub type Stage =
  | idle
  | picking(List<WaitingQuestion>)
  | choosing(WaitingQuestion)
  | checking(question: WaitingQuestion, reply: Label)  // Left says no, and right sends it.
  | reconsidering(WaitingQuestion)  // Left chooses again, and right leaves it for later.

pub type Move =
  | walk_on(Route)
  | open(Text)
  | leave(Text)
  | send(question: WaitingQuestion, reply: Label)

// A walk is over once its question has been opened, left or answered, even on another device, or
// once it can't lead to a question that's still waiting.
pub fn Walk.fits(self, latest: Inbox) -> Bool {
  if @inbox.open?.id != latest.open?.id or @inbox.open?.slots != latest.open?.slots { return false }
  :picking(shown) = @stage() else return true
  shown.any(question => latest.waiting.any(waiting => waiting.id == question.id))
}

// Her place, now that the server has sent `latest`.
pub fn Walk.resume(begun: Walk?, latest: Inbox) -> Walk {
  // She walks the arrangement that the server has open, and no other.
  claim result.inbox.open?.id == latest.open?.id and result.inbox.open?.slots == latest.open?.slots

  // She's never left picking among questions that have all gone.
  claim if result.stage() is :picking(shown) {
    any question in shown { latest.waiting.any(waiting => waiting.id == question.id) }
  }

  // Short of that, nothing moves while the same question is open, or none is. Her presses never
  // carry over to another.
  claim if begun is some(walk)
      and walk.inbox.open?.id == latest.open?.id
      and walk.inbox.open?.slots == latest.open?.slots
      and (if latest.open is none and walk.stage() is :picking(shown) {
        any question in shown { latest.waiting.any(waiting => waiting.id == question.id) }
      }) {
    result == walk
  } else {
    result.presses.is_empty() and result.inbox == latest
  }

  if begun is some(walk) and walk.fits(latest) { walk } else { Walk { inbox: latest } }
}

pub fn Walk.stage(self) -> Stage {
  question = @inbox.open else {
    var questions = copy @inbox.waiting
    for side in @presses { questions = half_of(questions, side) }
    return if questions.is_empty() { :idle } else { :picking(questions) }
  }

  if reached(question.slots, @presses) is some(reply) { return :checking(question, reply) }
  is_past_reply = question.slots.any(slot => @presses.starts_with(slot.route))
  if is_past_reply { :reconsidering(question) } else { :choosing(question) }
}

// What's written on a button while she's choosing.
pub fn Walk.replies_on(self, side: Side) -> List<Slot> {
  question = @inbox.open else return []
  behind(question.slots, @presses + [side])
}

pub fn Walk.press(self, side: Side) -> Move {
  // It only sends the reply that her presses led to and she's being shown, for the open question.
  claim if result is :send(question, reply) {
    side is :right
      and @inbox.open == question
      and @stage() == :checking(question, reply)
      and any slot in question.slots { slot.route == @presses and slot.reply == reply }
  }

  // It only opens a question that's alone on the button that she pressed, or alone in her inbox.
  claim if result is :open(id) {
    @stage() is :picking(shown)
      and (if shown.size == 1 { shown } else { half_of(shown, side) }) is [only]
      and only.id == id
  }

  match @stage() {
    :idle => :walk_on([])
    :picking(questions) => {
      rest = if questions.size == 1 { questions } else { half_of(questions, side) }
      if rest is [only] { :open(only.id) } else { :walk_on(@presses + [side]) }
    }
    :checking(question, reply) if side is :right => :send(question, reply)
    :choosing(_) | :checking(_, _) => :walk_on(@presses + [side])
    :reconsidering(question) => if side is :left { :walk_on([]) } else { :leave(question.id) }
  }
}

// Undoes her last press, which may be the one that opened the question.
pub fn Walk.back(self) -> Move {
  claim result is :walk_on(_) | :leave(_)

  if not @presses.is_empty() { return :walk_on(@presses[..@presses.size - 1]) }
  if @inbox.open is some(question) { :leave(question.id) } else { :walk_on([]) }
}

// Questions are dealt to the two sides in turn, so a new one never moves an older one across.
pub fn half_of(questions: [WaitingQuestion], side: Side) -> List<WaitingQuestion> {
  spec first = if side is :left { 0 } else { 1 }
  claim result.size == (questions.size + 1 - first) / 2
  claim every i, question in result { question == questions[2 * i + first] }

  var half = List<WaitingQuestion>()
  for i, question in questions {
    if (i % 2 == 0) == (side is :left) { half.push(question) }
  }

  half
}

pub fn presses_to_open(questions: [WaitingQuestion], id: Str) -> Int {
  var rest: List<WaitingQuestion> = questions, presses = 0
  loop {
    is_on_left = half_of(rest, :left).any(question => question.id == id)
    rest = half_of(rest, if is_on_left { :left } else { :right })
    presses += 1
    if rest.size <= 1 { return presses }
  }
}

// Partway along a reply's route, it's on the next button and not on the other, and that press takes
// her one step further. At the end she's shown that reply, and the right button sends it.
pub proof fn following_a_reply_sends_it(walk: Walk, question: WaitingQuestion, index: Size) {
  require walk.inbox.open == question, is_reachable(question.slots), index < question.slots.size

  spec wanted = question.slots[index]

  require wanted.route.starts_with(walk.presses)

  claim if wanted.route.get(walk.presses.size) is some(next) {
    walk.stage() == :choosing(question)
      and walk.replies_on(next).has(wanted)
      and not walk.replies_on(next.other()).has(wanted)
      and walk.press(next) is :walk_on(presses)
      and presses == wanted.route[..walk.presses.size + 1]
  } else {
    walk.stage() == :checking(question, wanted.reply)
      and walk.press(:right) == :send(question, wanted.reply)
  }
}
