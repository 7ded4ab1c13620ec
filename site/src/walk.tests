fn tea(id: Int) -> WaitingQuestion {
  slots: List<Slot> = [
    Slot { label: "Yes", times: 3, route: [:left] },
    Slot { label: "No", times: 1, route: [:right, :left] },
    Slot { label: "None of these", times: 0, route: [:right, :right] },
  ]

  WaitingQuestion { id: "{id}", asker: "Mum", prompt: "Tea?", slots }
}

fn answering(presses: [Side]) -> Walk { Walk { inbox: Inbox { open: tea(0) }, presses } }

const phrases: List<Slot> = [
  Slot { label: "Help", times: 3, route: [:left] },
  Slot { label: "Drink", times: 1, route: [:right, :left] },
  Slot { label: "Talk", times: 0, route: [:right, :right] },
]

fn contact(id: Str, name: Label, route: Route) -> Contact {
  Contact { id, slot: Slot { label: name, times: 0, route } }
}

const three_people = Menu {
  people: [
    contact("gran", "Gran", [:right]),
    contact("jo", "Jo", [:left, :right]),
    contact("other jo", "Jo", [:left, :left]),
  ],
  phrases,
}

fn telling(menu: Menu, presses: [Side]) -> Walk { Walk { inbox: Inbox {}, menu, presses } }

test "each entry is picked by the side that shows it, in as many presses as she was told" {
  (count, can_speak) = (each(1..=17), each(false, true))
  waiting = List.filled_by(count, i => tea(i))
  var entries = waiting.map(question => Entry.question(question))
  if can_speak { entries.insert(0, :say_something) }
  for wanted in entries {
    var walk = Walk { inbox: Inbox { waiting }, can_speak }
    picked = if wanted is :question(question) { Move.open(question.id) } else { :start_message }
    for presses_left in reverse 0..presses_to_pick(entries, wanted) {
      :picking(shown) = walk.stage() else panic("she's still picking")
      side: Side = if half_of(shown, :left).has(wanted) { :left } else { :right }
      move = walk.press(side)
      walk.presses.push(side)
      expect move == if presses_left == 0 { picked } else { Move.walk_on(walk.presses) }
      expect side is :left or wanted is :question(_)
    }
  }
}

test "either button opens the only question" (side: Side) {
  expect Walk { inbox: Inbox { waiting: [tea(0)] } }.press(side) == :open("0")
}

test "she can send a reply, choose again or leave it for later, with presses alone" {
  expect answering([:right]).stage() is :choosing(_)
  expect answering([:right, :left]).press(:right) == :send(tea(0), "No")
  expect answering([:right, :left, :left]).stage() is :reconsidering(_)
  expect answering([:right, :left, :left]).press(:left) == :walk_on([])
  expect answering([:right, :left, :left]).press(:right) == :leave("0")
}

test "going back undoes one press, and then leaves the question" {
  expect answering([:right, :left]).back() == :walk_on([:right])
  expect answering([]).back() == :leave("0")
}

test "with nothing waiting, either button starts a message if there's someone to tell" (
  side: Side,
) {
  expect Walk { inbox: Inbox {}, can_speak: true }.press(side) == :start_message
  expect Walk { inbox: Inbox {} }.stage() is :idle
}

test "she can send a message, choose again, drop it or go back out of it" {
  walk = Walk { inbox: Inbox {}, menu: three_people }
  checking = Walk { ..walk, presses: [:right, :left] }
  expect checking.press(:right) == :tell(three_people.people[0], "Help")
  expect checking.back() == :walk_on([:right]) and walk.back() == :drop_message

  reconsidering = Walk { ..walk, presses: [:right, :left, :left] }
  expect checking.press(:left) == :walk_on(reconsidering.presses)
  expect reconsidering.press(:left) == :walk_on([]) and reconsidering.press(:right) == :drop_message
}

test "each person and phrase is reached by the buttons that show it, even if two share a name" {
  (to, phrase) = (three_people.people[each(0..3)], phrases[each(0..3)])
  var presses = Route()
  for wanted in [copy to.slot, copy phrase] {
    for step, side in wanted.route {
      expect telling(three_people, presses).stage()
        == if wanted == phrase { Stage.choosing(:message(to)) } else { :choosing_person }
      shown = Slot { ..wanted, route: wanted.route[step..] }
      expect telling(three_people, presses).offered_on(side).has(shown)
      expect not telling(three_people, presses).offered_on(side.other()).has(shown)
      presses.push(side)
    }
  }

  expect telling(three_people, presses).stage() == :checking(:message(to), phrase.label)
  expect telling(three_people, presses + [Side.left]).stage() == :reconsidering(:message(to))
}

test "with only one person, she starts at the phrases" {
  mum = contact("mum", "Mum", [])
  alone = Menu { people: [copy mum], phrases }
  expect telling(alone, []).stage() == :choosing(:message(mum))
  expect telling(alone, [:left]).stage() == :checking(:message(mum), "Help")
}
