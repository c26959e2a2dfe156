import ./egg { Outcome }
import ./samples { steady_egg, weighed }

test "a finished egg is carried on from day 35, at its last week's pace" {
  egg = weighed([(0, 1000), (28, 874), (35, 839)])
  expect [28, 35, 36, 40].map(day => carried_loss(egg, day)) == [1260, 1610, 1660, 1860]
}

test "one that stopped on day 34 stopped too soon, unless it's incubating" {
  eggs = [34, 35, 40].flat_map(age => {
    [Outcome.infertile, Outcome.incubating].map(outcome => {
      steady_egg(35, outcome: outcome, age: age)
    })
  })

  expect eggs.map(has_ending) == [false, false, true, false, true, false]
  expect count_stopped_too_soon(eggs) == 1 and count_carried(eggs) == 1
}
