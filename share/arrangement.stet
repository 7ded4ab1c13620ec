// Where each thing that she can pick lies among her presses. The server works it out, and her page
// follows it.
import bytes { Bytes }
import json { Json }
import ./route { Route, Side, part_ways }
import ./wording { Label }

// The label is a reply to a question, a phrase or a person's name. People are arranged by id, and
// get their names afterward. `times` is how often she had picked it when the arrangement was made.
pub data Slot { label: Label, times: Int, route: Route }

// Saved arrangements, and pages that are already open, know the label as "reply".
pub Slot is Json, Bytes { label as "reply" }

// The slots that these presses can still lead to, with the likeliest first.
pub fn behind(slots: [Slot], presses: [Side]) -> List<Slot> {
  slots.filter(slot => slot.route.starts_with(presses))
}

// The label that these presses have arrived at, if any.
pub fn reached(slots: [Slot], presses: [Side]) -> Label? {
  slots.first_where(slot => slot.route == presses)?.label
}

pub fn is_reachable(slots: [Slot]) -> Bool {
  claim result == every i in 0..slots.size {
    every j in 0..slots.size { i == j or part_ways(slots[i].route, slots[j].route) }
  }

  for i, a in slots {
    for j, b in slots {
      if i != j and not part_ways(a.route, b.route) { return false }
    }
  }

  true
}

pub fn is_fair(slots: [Slot]) -> Bool {
  claim result != any usual in slots {
    any rare in slots {
      usual.times > rare.times and usual.route.size > rare.route.size
    }
  }

  slots.all(a => slots.all(b => a.times <= b.times or a.route.size <= b.route.size))
}

pub fn is_easiest_first(slots: [Slot]) -> Bool {
  claim result == every j in 0..slots.size {
    every i in 0..j {
      slots[i].route.size <= slots[j].route.size and slots[i].times >= slots[j].times
    }
  }

  for j, later in slots {
    for earlier in slots[..j] {
      if earlier.route.size > later.route.size or earlier.times < later.times { return false }
    }
  }

  true
}

// Of two that she has picked equally often, the easier is the one that was listed earlier.
pub spec fn breaks_ties_in_order(slots: [Slot], listed: [Label]) -> Bool {
  every easier in slots {
    every harder in slots {
      if easier.times == harder.times and easier.route.size < harder.route.size {
        appears_before(listed, easier.label, harder.label)
      }
    }
  }
}

// This is what `is_reachable` means for her. However far she is along a slot's route, that slot
// is still on offer and no other has been picked. At the route's end, she has picked it.
pub proof fn route_leads_to_its_label(slots: [Slot], index: Size, pressed: Size) {
  require is_reachable(slots) and index < slots.size and pressed <= slots[index].route.size

  spec wanted = slots[index]
  claim behind(slots, wanted.route[..pressed]).has(wanted)
  claim if pressed < wanted.route.size { reached(slots, wanted.route[..pressed]) is none }
  claim reached(slots, wanted.route) == wanted.label
}
