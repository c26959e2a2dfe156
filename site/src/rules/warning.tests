import ./samples { changed_pace, steady_egg, wedge }

fn verdict(egg: Egg) -> (Int, Side, Side)? {
  warning = try warning_for(egg, wedge())
  (warning.day, warning.side, warning.ending)
}

test "an egg that's inside today is warned about if its past week would take it out" {
  // It's at 6.65% and gains 0.05 a day on an edge at 6.80%. It touches that on day 20.
  expect verdict(changed_pace(35, 45)) == (21, :above, :above)
  expect verdict(changed_pace(35, 25)) == (21, :below, :below)
}

test "an egg that keeps to the corridor, even along its edge, isn't warned about" {
  expect verdict(changed_pace(35, 35)) is none
  expect verdict(changed_pace(40, 40)) is none
}

test "an egg that's outside today is warned about, even if it's coming back or crossing over" {
  expect verdict(changed_pace(50, 30)) == (17, :above, :inside)
  expect verdict(changed_pace(70, 5)) == (17, :above, :below)
}

test "finished eggs and eggs that were set today aren't warned about" {
  expect verdict(steady_egg(60, outcome: :died_late)) is none
  expect verdict(steady_egg(60, outcome: :incubating, age: 0)) is none
}

test "an egg in its first week is judged by its pace since it was set" {
  age = each(1..=7)
  expect verdict(steady_egg(60, outcome: :incubating, age: age)) == (age, :above, :above)
  expect verdict(steady_egg(35, outcome: :incubating, age: age)) is none
}
