import ./samples { steady_egg }

test "the gates for eggs like one are halfway along its curve, and at its end" {
  expect like(steady_egg(50, outcome: :incubating, age: 17)) == [
    Timebox { first_day: 8, last_day: 8, low: 380, high: 420 },
    Timebox { first_day: 17, last_day: 17, low: 800, high: 900 },
  ]
}
