// What she has picked at one recurring choice, such as a question, and the arrangement that
// follows.
import ../share/arrangement { Slot, breaks_ties_in_order, is_easiest_first, is_fair, is_reachable }
import ../share/route { Side, has_no_dead_end }
import ../share/wording { Choices, Label, key_of, none_of_these, replies_to }
import ./huffman { takes_fewest_presses }

// How often she has picked each reply, phrase or person's id, by its `key_of`.
pub data Habit { counts: Map<Text, u32> = Map() }

pub fn Habit.times(self, label: Str) -> u32 { @counts.get(key_of(label)) else 0 }

pub fn Habit.total(self) -> Int { @counts.values().sum(count => Int(count)) }

pub fn Habit.record(edit self, label: Str) {
  claim @times(label) == old @times(label) + 1
  claim every other: Text {
    if key_of(other) != key_of(label) { @times(other) == (old self).times(other) }
  }

  claim every key: Text {
    key == key_of(label) or @counts.get(key) == (old @counts).get(key)
  }

  @counts.get_or_insert(key_of(label), 0) += 1
}

// Returns a slot for each choice and for "None of these", with the likeliest first. Among equals,
// an earlier choice gets the shorter route.
pub fn Habit.arrange(self, choices: Choices, easier: Side) -> List<Slot> {
  claim result.size == choices.size + 1
  claim every choice in choices {
    any slot in result { slot.label == choice }
  }

  claim any slot in result { slot.label == none_of_these }
  claim every slot in result { slot.label == none_of_these or choices.has(slot.label) }
  claim every slot in result { slot.times == @times(slot.label) }
  claim is_reachable(result) and is_fair(result)
  claim has_no_dead_end(result.map(slot => slot.route))
  claim is_easiest_first(result)
  claim takes_fewest_presses(result.map(slot => slot.times), result.map(slot => slot.route))
  claim breaks_ties_in_order(result, replies_to(choices))

  // Nothing is ever picked for her before she has pressed.
  claim every slot in result { not slot.route.is_empty() }

  @arrange_by_counts(replies_to(choices), easier)
}

// Returns a slot for each of `listed`, whether they're replies, phrases or people's ids. The more
// often she has picked one, the shorter its route. If there's only one, it takes no press.
pub fn Habit.arrange_by_counts(self, listed: [Label], easier: Side) -> List<Slot> {
  claim result.size == listed.size
  claim every label in listed {
    any slot in result { slot.label == label }
  }

  claim every slot in result { listed.has(slot.label) and slot.times == @times(slot.label) }
  claim is_reachable(result) and is_fair(result)
  claim has_no_dead_end(result.map(slot => slot.route))
  claim is_easiest_first(result)
  claim takes_fewest_presses(result.map(slot => slot.times), result.map(slot => slot.route))
  claim breaks_ties_in_order(result, listed)
  claim lists_ties_in_order(result, listed)
  claim every slot in result { slot.route.is_empty() == (listed.size == 1) }

  if listed.is_empty() { return [] }

  var labels: List<Label> = listed
  labels.sort_by(label => -Int(@times(label)))
  prove every j in 0..labels.size {
    every i in 0..j {
      if @times(labels[i]) == @times(labels[j]) { appears_before(listed, labels[i], labels[j]) }
    }
  }

  weights = labels.map(label => Int(@times(label)))
  routes = huffman.routes_for(weights.reversed(), easier).reversed()
  prove every j in 0..labels.size {
    every i in 0..j {
      weights[i] >= weights[j] and routes[i].size <= routes[j].size
    }
  }

  proof huffman.least_is_fewest(weights, routes)
  proof huffman.reversing_leaves_no_dead_end(routes)

  slots =
    List.filled_by(labels.size, i => Slot { label: labels[i], times: weights[i], route: routes[i] })

  prove slots.map(slot => slot.times) == weights, slots.map(slot => slot.route) == routes
  slots
}

// Labels that she has picked equally often are in the order that they were listed.
spec fn lists_ties_in_order(slots: [Slot], listed: [Label]) -> Bool {
  opaque
  every j in 0..slots.size {
    every i in 0..j {
      if slots[i].times == slots[j].times { appears_before(listed, slots[i].label, slots[j].label) }
    }
  }
}
