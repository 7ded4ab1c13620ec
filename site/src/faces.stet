// What's written on each of her two buttons.
import icons { Icon }
import ../../share/arrangement { Slot }
import ../../share/route { Side }
import ./effort { Effort, effort_of }
import ./route_marks { RouteMarks, presses_text }
import ./text_fit { room_for, text_scale }
import ./walk { Entry, Walk, half_of, presses_to_pick }

// She can't scroll, so any more than this are counted, and come into view as she presses.
const max_questions_shown = 6
const max_slots_shown = 12  // Only people can be more.

// The room on a button, and what a tile's padding, marks and fixed words take of it, in letters.
const button_room = 220
const slot_trimmings = 25
const question_trimmings = 60

pub view Face(place: Walk, side: Side) {
  match place.stage() {
    :idle => {}
    :picking(entries) => <Entries entries={entries} side={side}/>
    :choosing_person | :choosing(_) => <Slots slots={place.offered_on(side)}/>
    :checking(_, _) => {
      if side is :left {
        <span class="verdict"><Icon name={icons.x}/>"No, not that"</span>
      } else {
        <span class="verdict"><Icon name={icons.send}/>"Send it"</span>
      }
    }
    :reconsidering(errand) => {
      if side is :left {
        <span class="verdict"><Icon name={icons.rotate_ccw}/>"Choose again"</span>
      } else if errand is :message(_) {
        <span class="verdict"><Icon name={icons.x}/>"Never mind"</span>
      } else {
        <span class="verdict"><Icon name={icons.clock}/>"Leave it for later"</span>
      }
    }
  }
}

view Slots(slots: [Slot]) {
  live shown: List<Slot> = slots[..min(slots.size, max_slots_shown)]
  live load = @shown.sum(slot => room_for(slot.label) + slot_trimmings)

  <span
    class="tiles replies"
    class.alone={slots.size == 1}
    class.many={slots.size > 5}
    style.font-size="{text_scale(@load, button_room)}%"
  >
    for i, slot in @shown key i {
      <span class="tile">
        <b>{slot.label}</b>
        <RouteMarks route={slot.route}/>
      </span>
    }
    if slots.size > max_slots_shown {
      <span class="aside">"and {slots.size - max_slots_shown} more"</span>
    }
  </span>
}

view Entries(entries: [Entry], side: Side) {
  live half = half_of(entries, side)
  live shown: List<Entry> = @half[..min(@half.size, max_questions_shown)]
  live load = @shown.sum(room_for_tile)

  <span
    class="tiles questions"
    class.many={entries.size > 6}
    style.font-size="{text_scale(@load, button_room)}%"
  >
    for i, entry in @shown key i {
      presses = presses_text(presses_to_pick(entries, entry))
      <span class="tile">
        match entry {
          :say_something => {
            <span class="from">"{presses} to start"</span>
            <b class="say"><Icon name={icons.message_circle}/>"Say something"</b>
          }
          :question(question) => {
            <span class="from">"{question.asker} · {presses} to open"</span>
            <b>{question.prompt}</b>
            <EffortNote slots={question.slots}/>
          }
        }
      </span>
    }
    if @half.size > max_questions_shown {
      <span class="aside">"and {@half.size - max_questions_shown} more"</span>
    }
    if @half.is_empty() {
      verb = if entries is [:say_something] { "starts" } else { "opens" }
      <span class="aside">"Either button {verb} it"</span>
    }
  </span>
}

fn room_for_tile(entry: Entry) -> Int {
  :question(question) = entry else return question_trimmings
  favorite = effort_of(question.slots)?.favorite else ""
  room_for(question.prompt) + room_for(question.asker) + room_for(favorite) + question_trimmings
}

// A full dot for each press that the easiest reply takes, and a ring for each more that any could.
view EffortNote(slots: [Slot]) {
  Effort { least, most, favorite } = effort_of(slots) else return

  <span class="effort">
    <span class="dots" aria-hidden="true">
      for dot in 0..most { <span class.full={dot < least}></span> }
    </span>
    if least == most {
      "{presses_text(least)} to answer"
    } else if favorite is some(reply) {
      "{presses_text(least)} for {reply}, {most} at most"
    } else {
      "{least} to {most} presses to answer"
    }
  </span>
}
