// What's written on each of her two buttons.
import icons { Icon }
import ../../share/arrangement { Slot }
import ../../share/route { Side }
import ../../src/answering { WaitingQuestion }
import ./effort { Effort, effort_of }
import ./route_marks { RouteMarks, presses_text }
import ./text_fit { room_for, text_scale }
import ./walk { Walk, half_of, presses_to_open }

// She can't scroll, so any more than this are counted, and come into view as she presses.
const max_questions_shown = 6

// The room on a button, and what a tile's padding, marks and fixed words take of it, in letters.
const button_room = 220
const reply_trimmings = 25
const question_trimmings = 60

pub view Face(place: Walk, side: Side) {
  match place.stage() {
    :idle => {}
    :picking(questions) => <Questions questions={questions} side={side}/>
    :choosing(_) => <Replies slots={place.replies_on(side)} pressed={place.presses.size}/>
    :checking(_, _) => {
      if side is :left {
        <span class="verdict"><Icon name={icons.x}/>"No, not that"</span>
      } else {
        <span class="verdict"><Icon name={icons.send}/>"Send it"</span>
      }
    }
    :reconsidering(_) => {
      if side is :left {
        <span class="verdict"><Icon name={icons.rotate_ccw}/>"Choose again"</span>
      } else {
        <span class="verdict"><Icon name={icons.clock}/>"Leave it for later"</span>
      }
    }
  }
}

view Replies(slots: [Slot], pressed: Size) {
  live load = slots.sum(slot => room_for(slot.reply) + reply_trimmings)

  <span
    class="tiles replies"
    class.alone={slots.size == 1}
    class.many={slots.size > 5}
    style.font-size="{text_scale(@load, button_room)}%"
  >
    for slot in slots key slot.reply {
      <span class="tile">
        <b>{slot.reply}</b>
        <RouteMarks route={slot.route[pressed..]}/>
      </span>
    }
  </span>
}

view Questions(questions: [WaitingQuestion], side: Side) {
  live half = half_of(questions, side)
  live shown: List<WaitingQuestion> = @half[..min(@half.size, max_questions_shown)]
  live load = @shown.sum(room_for_tile)

  <span
    class="tiles questions"
    class.many={questions.size > 6}
    style.font-size="{text_scale(@load, button_room)}%"
  >
    for question in @shown {
      <span class="tile">
        <span class="from">
          "{question.asker} · {presses_text(presses_to_open(questions, question.id))} to open"
        </span>
        <b>{question.prompt}</b>
        <EffortNote slots={question.slots}/>
      </span>
    }
    if @half.size > max_questions_shown {
      <span class="aside">"and {@half.size - max_questions_shown} more"</span>
    }
    if @half.is_empty() { <span class="aside">"Either button opens it"</span> }
  </span>
}

fn room_for_tile(question: WaitingQuestion) -> Int {
  favorite = effort_of(question.slots)?.favorite else ""
  room_for(question.prompt) + room_for(question.asker) + room_for(favorite) + question_trimmings
}

// A full dot for each press that the easiest reply takes, and a ring for each more that any could.
view EffortNote(slots: [Slot]) {
  Effort { least, most, favorite } = effort_of(slots) else return

  <span class="effort">
    <span class="dots" aria-hidden="true">
      for dot in 0..most { <span class.full={dot < least}></span> }
    </span>
    if least == most {
      "{presses_text(least)} to answer"
    } else if favorite is some(reply) {
      "{presses_text(least)} for {reply}, {most} at most"
    } else {
      "{least} to {most} presses to answer"
    }
  </span>
}
