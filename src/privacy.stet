// Proves that what an asker is sent doesn't depend on what she has told anyone else, or on which
// question she has open. Nothing calls this code. Each function makes a call in two households that
// `look_alike` to that asker, and shows that they still do.
import server/backend { Now, Tx, User }
import server/members { Member }
import ../share/acknowledgment { Acknowledgment }
import ../share/patience { Patience }
import ../share/wording { Label, Prompt, Wording }
import ./account
import ./answering
import ./asking
import ./message_menu
import ./messages
import ./phrases
import ./preferences
import ./regulars
import ./speaking
import ./speaking { MessageStep }
import ./state { State }

// The two may differ in her answers to everyone else, in her habits and phrases, in her messages,
// and in which question she has open, if any.
spec fn look_alike(a: State, b: State, viewer: User) -> Bool {
  // A new table won't compile until it's listed here.
  State {
    names,
    former_names,
    answerer_id,
    questions,
    regulars,
    answers,
    messages: _,
    mailed_at: _,
    arrangements: _,
    topics: _,
    pace: _,
    speech: _,
  } = a

  answerer_id != viewer.id
    and answerer_id == b.answerer_id
    and identical(names, b.names)
    and identical(former_names, b.former_names)
    and identical(questions, b.questions)
    and identical(regulars, b.regulars)
    and (every id: Text { answers.has(id) == b.answers.has(id) })
    and every id: Text {
      if answers.row(id)?.owner == viewer.id or b.answers.row(id)?.owner == viewer.id {
        answers.row(id) == b.answers.row(id)
      }
    }
}

// It may still be arranged differently in each.
spec fn have_same_open(a: State, b: State) -> Bool {
  a.arrangements.size() == b.arrangements.size()
    and every id: Text { a.arrangements.has(id) == b.arrangements.has(id) }
}

type Outcome<T, E> = replied(T) | refused(E)

fn outcome<T, E>(call: fn() -> T fails E) -> Outcome<T, E> {
  :replied(call() catch refusal { return :refused(refusal) })
}

pub fn reads_agree(a: State, b: State, viewer: User, now: Now) -> ProofOnly<Bool> fails nothing {
  proved require look_alike(a, b, viewer)
  claim result

  first = (
    outcome(() => account.me(viewer, a)),
    outcome(() => account.is_answerer(viewer, a)),
    outcome(() => regulars.list(viewer, a)),
    outcome(() => answering.inbox(viewer, a, now)),
    outcome(() => preferences.favorites(viewer, a)),
    outcome(() => preferences.pace(viewer, a)),
  )
  second = (
    outcome(() => account.me(viewer, b)),
    outcome(() => account.is_answerer(viewer, b)),
    outcome(() => regulars.list(viewer, b)),
    outcome(() => answering.inbox(viewer, b, now)),
    outcome(() => preferences.favorites(viewer, b)),
    outcome(() => preferences.pace(viewer, b)),
  )
  proof_only(identical(first, second))
}

pub fn own_questions_agree(a: State, b: State, viewer: User, now: Now) -> ProofOnly<Bool>
    fails nothing {
  proved require look_alike(a, b, viewer)
  claim result

  first = outcome(() => asking.mine(viewer, a, now))
  second = outcome(() => asking.mine(viewer, b, now))
  proof_only(identical(first, second))
}

// She may give a different reply in each, unless it's the viewer's question.
pub fn answering_agrees(
  edit a: State,
  edit b: State,
  edit tx: Tx,
  viewer: User,
  caller: User,
  id: Text,
  reply_a: Label,
  reply_b: Label,
) -> ProofOnly<Bool> fails nothing {
  proved require look_alike(a, b, viewer) and have_same_open(a, b)
  proved require reply_a == reply_b
    or (a.questions.row(id) is some(asked)
      and asked.asker_id != viewer.id
      and asked.wording.offers(reply_a)
      and asked.wording.offers(reply_b))
  claim result

  first = outcome(() => answering.answer(caller, edit a, edit tx, id, reply_a))
  second = outcome(() => answering.answer(caller, edit b, edit tx, id, reply_b))
  prove (first is :replied(_)) == (second is :replied(_))
  prove identical(a.questions, b.questions)
  proof_only(identical(first, second) and look_alike(a, b, viewer) and have_same_open(a, b))
}

pub fn opening_agrees(
  edit a: State,
  edit b: State,
  edit tx: Tx,
  viewer: User,
  caller: User,
  id: Text,
) -> ProofOnly<Bool> fails nothing {
  proved require look_alike(a, b, viewer) and have_same_open(a, b)
  claim result

  first = outcome(() => answering.open(caller, edit a, edit tx, id))
  second = outcome(() => answering.open(caller, edit b, edit tx, id))
  proof_only(identical(first, second) and look_alike(a, b, viewer) and have_same_open(a, b))
}

pub fn leaving_agrees(
  edit a: State,
  edit b: State,
  viewer: User,
  caller: User,
  id: Text,
) -> ProofOnly<Bool> fails nothing {
  proved require look_alike(a, b, viewer) and have_same_open(a, b)
  claim result

  first = outcome(() => answering.leave(caller, edit a, id))
  second = outcome(() => answering.leave(caller, edit b, id))
  proof_only(identical(first, second) and look_alike(a, b, viewer) and have_same_open(a, b))
}

// Whether she opens or leaves a question, or neither, the household looks the same.
pub fn opening_is_unseen(
  edit db: State,
  edit tx: Tx,
  viewer: User,
  caller: User,
  id: Text,
) -> ProofOnly<Bool> fails nothing {
  proved require db.answerer_id != viewer.id
  claim look_alike(old db, db, viewer)

  _ = outcome(() => answering.open(caller, edit db, edit tx, id))
  proof_only(true)
}

pub fn leaving_is_unseen(edit db: State, viewer: User, caller: User, id: Text) -> ProofOnly<Bool>
    fails nothing {
  proved require db.answerer_id != viewer.id
  claim look_alike(old db, db, viewer)

  _ = outcome(() => answering.leave(caller, edit db, id))
  proof_only(true)
}

pub fn forgetting_agrees(
  edit a: State,
  edit b: State,
  viewer: User,
  caller: User,
  prompt: Prompt,
) -> ProofOnly<Bool> fails nothing {
  proved require look_alike(a, b, viewer)
  claim result
  claim if have_same_open(old a, old b) { have_same_open(a, b) }

  first = outcome(() => preferences.forget(caller, edit a, prompt))
  second = outcome(() => preferences.forget(caller, edit b, prompt))
  proof_only(identical(first, second) and look_alike(a, b, viewer))
}

pub fn asking_agrees(
  edit a: State,
  edit b: State,
  edit tx_a: Tx,
  edit tx_b: Tx,
  viewer: User,
  caller: User,
  wording: Wording,
  patience: Patience,
  is_shared: Bool,
) -> ProofOnly<Bool> fails nothing {
  proved require look_alike(a, b, viewer) and identical(tx_a, tx_b)
  claim result
  claim if have_same_open(old a, old b) { have_same_open(a, b) }

  first = outcome(() => asking.ask(caller, edit a, edit tx_a, wording, patience, is_shared))
  second = outcome(() => asking.ask(caller, edit b, edit tx_b, wording, patience, is_shared))
  prove identical(first, second)
  prove identical(a.questions, b.questions)
  proof_only(identical(first, second) and look_alike(a, b, viewer))
}

// This is the one call that tells an asker whether she has their question open.
pub fn taking_back_agrees(
  edit a: State,
  edit b: State,
  viewer: User,
  caller: User,
  id: Text,
) -> ProofOnly<Bool> fails nothing {
  proved require look_alike(a, b, viewer)
  proved require a.is_open(id) == b.is_open(id) or a.questions.row(id)?.asker_id != caller.id
  claim result
  claim if have_same_open(old a, old b) { have_same_open(a, b) }

  first = outcome(() => asking.take_back(caller, edit a, id))
  second = outcome(() => asking.take_back(caller, edit b, id))
  proof_only(identical(first, second) and look_alike(a, b, viewer))
}

pub fn unsharing_agrees(
  edit a: State,
  edit b: State,
  viewer: User,
  caller: User,
  prompt: Prompt,
) -> ProofOnly<Bool> fails nothing {
  proved require look_alike(a, b, viewer)
  claim result
  claim if have_same_open(old a, old b) { have_same_open(a, b) }

  first = outcome(() => regulars.remove(caller, edit a, prompt))
  second = outcome(() => regulars.remove(caller, edit b, prompt))
  proof_only(identical(first, second) and look_alike(a, b, viewer))
}

// ## Messages

// They may differ in her messages to everyone else.
spec fn have_same_messages(a: State, b: State, viewer: User) -> Bool {
  a.messages.count_in(:under(viewer.id)) == b.messages.count_in(:under(viewer.id))
    and every number: Int {
      a.messages.row((viewer.id, number)) == b.messages.row((viewer.id, number))
    }
}

pub fn own_messages_agree(a: State, b: State, viewer: User) -> ProofOnly<Bool> fails nothing {
  proved require have_same_messages(a, b, viewer)
  claim result

  first = outcome(() => messages.mine(viewer, a))
  second = outcome(() => messages.mine(viewer, b))
  proof_only(identical(first, second))
}

pub fn speech_reads_agree(
  a: State,
  b: State,
  viewer: User,
  accounts: [Member],
  now: Now,
  token: Int,
) -> ProofOnly<Bool> fails nothing {
  proved require look_alike(a, b, viewer)
  claim result

  first = (
    outcome(() => phrases.list(viewer, a)),
    outcome(() => message_menu.menu_among(accounts, viewer, a)),
    outcome(() => speaking.latest(viewer, a, now)),
    outcome(() => speaking.track(viewer, a, now, token)),
  )
  second = (
    outcome(() => phrases.list(viewer, b)),
    outcome(() => message_menu.menu_among(accounts, viewer, b)),
    outcome(() => speaking.latest(viewer, b, now)),
    outcome(() => speaking.track(viewer, b, now, token)),
  )
  proof_only(identical(first, second))
}

// Whether or not she sends someone else a message, the household looks the same.
pub fn sending_is_unseen(
  edit db: State,
  edit tx: Tx,
  viewer: User,
  caller: User,
  token: Int,
  to: Text,
  phrase: Label,
) -> ProofOnly<Bool> fails nothing {
  proved require db.answerer_id != viewer.id
  claim look_alike(old db, db, viewer)
  claim if to != viewer.id { have_same_messages(old db, db, viewer) }

  _ = outcome(() => speaking.send(caller, edit db, edit tx, token, to, phrase))
  proof_only(true)
}

pub fn starting_afresh_is_unseen(
  edit db: State,
  viewer: User,
  caller: User,
  step: MessageStep,
) -> ProofOnly<Bool> fails nothing {
  proved require db.answerer_id != viewer.id
  claim look_alike(old db, db, viewer) and have_same_messages(old db, db, viewer)

  _ = outcome(() => speaking.forget(caller, edit db, step))
  proof_only(true)
}

pub fn acknowledging_is_unseen(
  edit db: State,
  viewer: User,
  caller: User,
  number: Int,
  given: Acknowledgment,
) -> ProofOnly<Bool> fails nothing {
  proved require db.answerer_id != viewer.id and caller.id != viewer.id
  claim look_alike(old db, db, viewer) and have_same_messages(old db, db, viewer)

  _ = outcome(() => messages.acknowledge(caller, edit db, number, given))
  proof_only(true)
}

pub fn acknowledging_agrees(
  edit a: State,
  edit b: State,
  viewer: User,
  number: Int,
  given: Acknowledgment,
) -> ProofOnly<Bool> fails nothing {
  proved require look_alike(a, b, viewer) and have_same_messages(a, b, viewer)
  claim result
  claim look_alike(a, b, viewer) and have_same_messages(a, b, viewer)

  first = outcome(() => messages.acknowledge(viewer, edit a, number, given))
  second = outcome(() => messages.acknowledge(viewer, edit b, number, given))
  proof_only(identical(first, second))
}
