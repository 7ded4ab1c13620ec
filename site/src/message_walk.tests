import ../../share/route { Route }

const phrases: List<Slot> = [
  Slot { reply: "Help", times: 3, route: [:left] },
  Slot { reply: "Drink", times: 1, route: [:right, :left] },
  Slot { reply: "Talk", times: 0, route: [:right, :right] },
]

fn contact(id: Str, name: Label, route: Route) -> Contact {
  Contact { id, slot: Slot { reply: name, times: 0, route } }
}

pub const three_people = Menu {
  people: [
    contact("gran", "Gran", [:right]),
    contact("jo", "Jo", [:left, :right]),
    contact("other jo", "Jo", [:left, :left]),
  ],
  phrases,
}

test "each person and phrase is reached by the buttons that show it, even if two share a name" {
  (to, phrase) = (three_people.people[each(0..3)], phrases[each(0..3)])
  var presses = Route()
  for wanted in [copy to.slot, copy phrase] {
    for step, side in wanted.route {
      expect message_stage(three_people, presses)
        == if wanted == phrase { MessageStage.choosing_phrase(to) } else { :choosing_person }
      shown = Slot { ..wanted, route: wanted.route[step..] }
      expect offered_on(three_people, presses, side).has(shown)
      expect not offered_on(three_people, presses, side.other()).has(shown)
      presses.push(side)
    }
  }

  expect message_stage(three_people, presses) == :checking(to, phrase.reply)
  expect message_stage(three_people, presses + [Side.left]) == :reconsidering
}

test "with only one person, she starts at the phrases" {
  mum = contact("mum", "Mum", [])
  alone = Menu { people: [copy mum], phrases }
  expect message_stage(alone, []) == :choosing_phrase(mum)
  expect message_stage(alone, [:left]) == :checking(mum, "Help")
}
