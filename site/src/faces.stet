// What's written on each of her two buttons.
import icons { Icon }
import ../../share/arrangement { Slot }
import ../../share/route { Side }
import ../../src/answering { WaitingQuestion }
import ./effort { Effort, effort_of }
import ./route_marks { RouteMarks, presses_text }
import ./walk { Walk, half_of, presses_to_open }

// She can't scroll, so any more than this are counted, and come into view as she presses.
const max_questions_shown = 6

// A tile's padding, marks and small print take about as much room as this many characters.
const reply_trimmings = 25
const question_trimmings = 70

pub view Face(place: Walk, side: Side) {
  match place.stage() {
    :idle => {}
    :picking(questions) => <Questions questions={questions} side={side}/>
    :choosing(_) => <Replies slots={place.replies_on(side)} pressed={place.presses.size}/>
    :checking(_, _) => {
      if side is :left {
        <span class="verdict"><Icon name={icons.x}/>"No, not that"</span>
      } else {
        <span class="verdict"><Icon name={icons.send}/>"Send it"</span>
      }
    }
    :reconsidering(_) => {
      if side is :left {
        <span class="verdict"><Icon name={icons.rotate_ccw}/>"Choose again"</span>
      } else {
        <span class="verdict"><Icon name={icons.clock}/>"Leave it for later"</span>
      }
    }
  }
}

// The percentage of full size at which tiles fit on a button. `load` is the room that they need, in
// characters.
fn text_scale(load: Int) -> Int {
  roomy_load = 220.0
  (100.0 * (roomy_load / F64(max(load, 1))).sqrt()).to_int_clamped(1, 100)
}

view Replies(slots: [Slot], pressed: Size) {
  live load = slots.sum(slot => slot.reply.char_count() + reply_trimmings)

  <span
    class="tiles replies"
    class.alone={slots.size == 1}
    class.many={slots.size > 5}
    style.font-size="{text_scale(@load)}%"
  >
    for slot in slots key slot.reply {
      <span class="tile">
        <b>{slot.reply}</b>
        <RouteMarks route={slot.route[pressed..]}/>
      </span>
    }
  </span>
}

view Questions(questions: [WaitingQuestion], side: Side) {
  live half = half_of(questions, side)
  live shown: List<WaitingQuestion> = @half[..min(@half.size, max_questions_shown)]
  live load = @shown.sum(question => question.prompt.char_count() + question_trimmings)

  <span
    class="tiles questions"
    class.many={questions.size > 6}
    style.font-size="{text_scale(@load)}%"
  >
    for question in @shown {
      <span class="tile">
        <span class="from">
          "{question.asker} · {presses_text(presses_to_open(questions, question.id))} to open"
        </span>
        <b>{question.prompt}</b>
        <EffortNote slots={question.slots}/>
      </span>
    }
    if @half.size > max_questions_shown {
      <span class="aside">"and {@half.size - max_questions_shown} more"</span>
    }
    if @half.is_empty() { <span class="aside">"Either button opens it"</span> }
  </span>
}

// A full dot for each press that the easiest reply takes, and a ring for each more that any could.
view EffortNote(slots: [Slot]) {
  Effort { least, most, favorite } = effort_of(slots) else return

  <span class="effort">
    <span class="dots" aria-hidden="true">
      for dot in 0..most { <span class.full={dot < least}></span> }
    </span>
    if least == most {
      "{presses_text(least)} to answer"
    } else if favorite is some(reply) {
      "{presses_text(least)} for {reply}, {most} at most"
    } else {
      "{least} to {most} presses to answer"
    }
  </span>
}
