import ./samples { steady_egg }

fn tally_of(outcomes: [Outcome]) -> Tally {
  Tally.of(outcomes.map(outcome => steady_egg(35, outcome: outcome)))
}

test "the hatch rate leaves out infertile and incubating eggs, and fertility only the latter" {
  tally = tally_of([
    :hatched, :hatched, :hatched, :died_early, :died_late, :infertile, :infertile, :incubating,
  ])
  expect tally.set == 8
  expect Outcome.all.map(outcome => tally.count(outcome)) == [3, 1, 1, 2, 1]
  expect tally.hatch_rate() == Rate { part: 3, whole: 5 }
  expect tally.fertility() == Rate { part: 5, whole: 7 }
}

test "eggs that never had a chance give no hatch rate, rather than a rate of zero" {
  expect tally_of([]).hatch_rate() is none
  expect tally_of([:infertile, :incubating]).hatch_rate() is none
  expect tally_of([:incubating]).fertility() is none
  expect tally_of([:died_early]).hatch_rate() == Rate { part: 0, whole: 1 }
}

test "each count is of its own outcome" (outcomes: List<Outcome>, wanted: Outcome) {
  expect tally_of(outcomes).count(wanted) == outcomes.count(outcome => outcome == wanted)
}

expect Rate { part: 2, whole: 3 }.percent() == 67
expect Rate { part: 1, whole: 3 }.percent() == 33
expect Rate { part: 1, whole: 8 }.percent() == 13

test "a rate stands out when it's 15 points down, but not on the strength of a few eggs" {
  usual = Rate { part: 75, whole: 100 }
  expect Rate { part: 6, whole: 10 }.is_well_below(usual)
  expect not Rate { part: 61, whole: 100 }.is_well_below(usual)
  expect not Rate { part: 0, whole: 9 }.is_well_below(usual)
}
