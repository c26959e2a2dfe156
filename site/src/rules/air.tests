import ./egg { Outcome, Tray }
import ./samples { corridor_of, steady_egg }

// The corridor runs from 12% to 16% on day 40.
fn cost_of(eggs: [Egg], incubator: Incubator = :a) -> (Int, Int) {
  found = cost(eggs, corridor_of([steady_egg(30), steady_egg(40)]), incubator)
  (found.too_dry, found.too_damp)
}

test "only an egg that died counts, whichever side it ended on" {
  outcome = each(Outcome.all)
  eggs = [50, 41, 40, 30, 29].map(pace => steady_egg(pace, outcome: outcome))
  expect cost_of(eggs) == if outcome.label.starts_with("Died") { (2, 1) } else { (0, 0) }
}

test "an egg counts under its own incubator alone, and not if it stopped before day 35" {
  tray = Tray { incubator: :f, shelf: 12 }
  eggs = [34, 35].map(age => Egg { ..steady_egg(50, outcome: :died_late, age: age), tray })
  expect Incubator.all.map(incubator => cost_of(eggs, incubator: incubator))
    == [(0, 0), (0, 0), (0, 0), (0, 0), (0, 0), (1, 0)]
  expect cost_of([]) == (0, 0)
}

test "a verdict takes five eggs, and twice the other count" {
  for (more, fewer) in [(5, 0), (5, 2), (6, 3)] {
    expect Cost { too_dry: more, too_damp: fewer }.verdict() == Verdict.dry
    expect Cost { too_dry: fewer, too_damp: more }.verdict() == Verdict.damp
  }

  for (more, fewer) in [(0, 0), (4, 0), (5, 3), (9, 9)] {
    expect Cost { too_dry: more, too_damp: fewer }.verdict() is none
    expect Cost { too_dry: fewer, too_damp: more }.verdict() is none
  }
}
