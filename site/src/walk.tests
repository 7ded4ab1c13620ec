import ../../share/arrangement { Slot }

fn tea(id: Int) -> WaitingQuestion {
  slots: List<Slot> = [
    Slot { reply: "Yes", times: 3, route: [:left] },
    Slot { reply: "No", times: 1, route: [:right, :left] },
    Slot { reply: "None of these", times: 0, route: [:right, :right] },
  ]

  WaitingQuestion { id: "{id}", asker: "Mum", prompt: "Tea?", slots }
}

fn answering(presses: [Side]) -> Walk { Walk { inbox: Inbox { open: tea(0) }, presses } }

test "each question opens by the side that shows it, in as many presses as she was told" {
  count = each(1..=17)
  waiting = List.filled_by(count, i => tea(i))
  for wanted in waiting {
    var walk = Walk { inbox: Inbox { waiting } }
    for presses_left in reverse 0..presses_to_open(waiting, wanted.id) {
      :picking(shown) = walk.stage() else panic("she's still picking")
      side: Side = if half_of(shown, :left).has(wanted) { :left } else { :right }
      move = walk.press(side)
      walk.presses.push(side)
      expect move
        == if presses_left == 0 { Move.open(wanted.id) } else { Move.walk_on(walk.presses) }
    }
  }
}

test "either button opens the only question" (side: Side) {
  expect Walk { inbox: Inbox { waiting: [tea(0)] } }.press(side) == :open("0")
}

test "she can send a reply, choose again or leave it for later, with presses alone" {
  expect answering([:right]).stage() is :choosing(_)
  expect answering([:right, :left]).press(:right) == :send(tea(0), "No")
  expect answering([:right, :left, :left]).stage() is :reconsidering(_)
  expect answering([:right, :left, :left]).press(:left) == :walk_on([])
  expect answering([:right, :left, :left]).press(:right) == :leave("0")
}

test "going back undoes one press, and then leaves the question" {
  expect answering([:right, :left]).back() == :walk_on([:right])
  expect answering([]).back() == :leave("0")
}
