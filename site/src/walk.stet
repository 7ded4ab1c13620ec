// What her presses mean. Everything that she does, from picking a question to changing her mind,
// is a walk through forks with two buttons.
import ../../share/arrangement { reached }
import ../../share/route { Route, Side }
import ../../share/wording { Label }
import ../../src/answering { Inbox, WaitingQuestion }

// `inbox` is as it was at her first press, so nothing that arrives later moves a button.
pub data Walk { inbox: Inbox, presses: Route = [] }

pub type Stage =
  | idle
  | picking(List<WaitingQuestion>)
  | choosing(WaitingQuestion)
  | checking(question: WaitingQuestion, reply: Label)  // Left says no, and right sends it.
  | reconsidering(WaitingQuestion)  // Left chooses again, and right leaves it for later.

pub type Move =
  | walk_on(Route)
  | open(Text)
  | leave(Text)
  | send(question: WaitingQuestion, reply: Label)

// A walk is over once its question has been opened, left or answered, even on another device.
pub fn Walk.fits(self, latest: Inbox) -> Bool {
  @inbox.open?.id == latest.open?.id and @inbox.open?.slots == latest.open?.slots
}

pub fn Walk.stage(self) -> Stage {
  question = @inbox.open else {
    var questions = copy @inbox.waiting
    for side in @presses { questions = half_of(questions, side) }
    return if questions.is_empty() { :idle } else { :picking(questions) }
  }

  if reached(question.slots, @presses) is some(reply) { return :checking(question, reply) }
  is_past_reply = question.slots.any(slot => @presses.starts_with(slot.route))
  if is_past_reply { :reconsidering(question) } else { :choosing(question) }
}

pub fn Walk.press(self, side: Side) -> Move {
  match @stage() {
    :idle => :walk_on([])
    :picking(questions) => {
      rest = if questions.size == 1 { questions } else { half_of(questions, side) }
      if rest is [only] { :open(only.id) } else { :walk_on(@presses + [side]) }
    }
    :checking(question, reply) if side is :right => :send(question, reply)
    :choosing(_) | :checking(_, _) => :walk_on(@presses + [side])
    :reconsidering(question) => if side is :left { :walk_on([]) } else { :leave(question.id) }
  }
}

// Undoes her last press, which may be the one that opened the question.
pub fn Walk.back(self) -> Move {
  if not @presses.is_empty() { return :walk_on(@presses[..@presses.size - 1]) }
  if @inbox.open is some(question) { :leave(question.id) } else { :walk_on([]) }
}

// Questions are dealt to the two sides in turn, so a new one never moves an older one across.
pub fn half_of(questions: [WaitingQuestion], side: Side) -> List<WaitingQuestion> {
  var half = List<WaitingQuestion>()
  for i, question in questions {
    if (i % 2 == 0) == (side is :left) { half.push(question) }
  }

  half
}

pub fn presses_to_open(questions: [WaitingQuestion], id: Str) -> Int {
  var rest: List<WaitingQuestion> = questions, presses = 0
  loop {
    is_on_left = half_of(rest, :left).any(question => question.id == id)
    rest = half_of(rest, if is_on_left { :left } else { :right })
    presses += 1
    if rest.size <= 1 { return presses }
  }
}
