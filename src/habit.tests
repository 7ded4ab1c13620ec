fn presses_after(answers: [Str], choices: Choices) -> Text {
  var habit = Habit {}
  for answer in answers { habit.record(answer) }
  habit.arrange(choices, :left).map(slot => "{slot.label} {slot.route.size}").join(", ")
}

test "with no history the choices are spread evenly, and earlier ones get any shorter routes" {
  expect presses_after([], ["Yes", "No"]) == "Yes 1, No 2, None of these 2"
  expect presses_after([], ["A", "B", "C", "D"]) == "A 2, B 2, C 2, D 3, None of these 3"
}

test "a favorite takes one press, however it's spelled and wherever it's listed" {
  answers: [Str] = ["pasta", "PASTA!", "Pasta", "Soup"]
  expect presses_after(answers, ["Fish", "Soup", "Pasta"])
    == "Pasta 1, Soup 2, Fish 3, None of these 3"
}

test "“None of these” can be her favorite too" {
  expect presses_after([none_of_these], ["A", "B", "C"]) == "None of these 1, A 2, B 3, C 3"
}

test "a favorite that isn't offered takes up no room" {
  expect presses_after(["Pasta"], ["A", "B", "C"]) == "A 2, B 2, C 2, None of these 2"
}
