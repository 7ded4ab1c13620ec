// The effort that she's shown for a waiting question.
import ../../share/arrangement { Slot, is_easiest_first }
import ../../share/wording { Label }

// `favorite` is none until she has given one of the replies.
pub data Effort { least: Size, most: Size, favorite: Label? }

pub fn effort_of(slots: [Slot]) -> Effort? {
  claim (result is none) == slots.is_empty()
  claim if is_easiest_first(slots) and result is some(effort) { effort.is_true_of(slots) }

  easiest = try slots.first()
  Effort {
    least: easiest.route.size,
    most: (try slots.last()).route.size,
    favorite: if easiest.times > 0 { easiest.label } else { none },
  }
}

spec fn Effort.is_true_of(self, slots: [Slot]) -> Bool {
  is_exact_range = (every slot in slots { @least <= slot.route.size <= @most })
    and slots.any(slot => slot.route.size == @least)
    and slots.any(slot => slot.route.size == @most)

  favorite = @favorite else return is_exact_range and slots.all(slot => slot.times <= 0)
  is_exact_range and any usual in slots {
    usual.label == favorite
      and usual.route.size == @least
      and usual.times > 0
      and slots.all(slot => slot.times <= usual.times)
  }
}
