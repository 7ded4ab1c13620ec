// The phrase that matters most is one that she seldom needs, so her counts alone would let it sink.
import ../share/arrangement { Slot, breaks_ties_in_order, is_easiest_first, is_fair, is_reachable }
import ../share/route { Side, has_no_dead_end }
import ../share/wording { Choices }
import ./habit { Habit }
import ./trees

const max_presses = 4

// Arranges her phrases, with the likeliest first. Those that she has used more than the first come
// closer with it, since none may take more presses than a rarer one.
pub fn keep_close(said: Habit, phrases: Choices, easier: Side) -> List<Slot> {
  claim any slot in result { slot.label == phrases[0] and slot.route.size <= 4 }

  // Each phrase is there with its true count.
  claim result.size == phrases.size
  claim every phrase in phrases {
    any slot in result { slot.label == phrase }
  }

  claim every slot in result {
    phrases.has(slot.label) and slot.times == said.times(slot.label)
  }

  claim is_reachable(result) and is_fair(result) and is_easiest_first(result)
  claim has_no_dead_end(result.map(slot => slot.route))
  claim breaks_ties_in_order(result, phrases)

  // No other arrangement that keeps those rules takes fewer presses in all.
  claim result.find_where(slot => slot.label == phrases[0]) is some(first)
    and trees.is_cheapest_within(
      result.map(slot => slot.times),
      result.map(slot => slot.route),
      first,
      4,
    )

  // Nothing moves unless it has to.
  spec by_counts = said.arrange_by_counts(phrases, easier)
  claim if every slot in by_counts { slot.label != phrases[0] or slot.route.size <= 4 } {
    result == by_counts
  }

  usual = said.arrange_by_counts(phrases, easier)
  first = usual.find_where(slot => slot.label == phrases[0]) else panic("each phrase has a slot")
  if usual[first].route.size <= max_presses { return usual }

  routes = trees.routes_within(usual.map(slot => slot.times), first, max_presses, easier)
  slots = List.filled_by(usual.size, i => Slot { ..usual[i], route: routes[i] })
  prove slots.map(slot => slot.route) == routes
  prove slots.map(slot => slot.times) == usual.map(slot => slot.times)
  prove every i in 0..usual.size { slots[i].label == usual[i].label }
  prove slots.find_where(slot => slot.label == phrases[0]) == first
  slots
}
