// The phrase that matters most is one that she seldom needs, so her counts alone would let it sink.
import ../share/arrangement { Slot }
import ../share/route { Side }
import ../share/wording { Choices }
import ./habit { Habit }
import ./trees

const max_presses = 4

// Arranges her phrases, with the likeliest first. Those that she has used more than the first come
// closer with it, since none may take more presses than a rarer one.
pub fn keep_close(said: Habit, phrases: Choices, easier: Side) -> List<Slot> {
  usual = said.arrange_just(phrases, easier)
  first = usual.find_where(slot => slot.reply == phrases[0]) else panic("each phrase has a slot")
  if usual[first].route.size <= max_presses { return usual }

  routes = trees.routes_within(usual.map(slot => slot.times), first, max_presses, easier)
  List.filled_by(usual.size, i => Slot { ..usual[i], route: routes[i] })
}
