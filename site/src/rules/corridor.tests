import ./samples { corridor_of, steady_egg, twenty_of_each, weighed }

test "the corridor leaves out the two driest and two dampest of forty chicks" {
  chicks = List.filled_by(40, i => steady_egg(11 + i * 7 % 40))
  corridor = Corridor.find(chicks) else panic("there are chicks")
  expect corridor.chick_count == 40
  expect corridor.on(0) == Band { low: 0, high: 0 }
  expect corridor.on(10) == Band { low: 130, high: 480 }
}

test "only eggs that hatched shape the corridor" {
  others = [steady_egg(10, outcome: :died_late), steady_egg(60, outcome: :infertile)]
  expect Corridor.find(twenty_of_each(others)) is none
  corridor = corridor_of(others + [steady_egg(35)])
  expect corridor.on(40) == Band { low: 1400, high: 1400 }
}

test "a band's edges are inside it" {
  band = Band { low: 10, high: 20 }
  expect [9, 10, 20, 21].map(loss => band.side_of(loss)) == [:below, :inside, :inside, :above]
  expect [7, 10, 20, 24].map(loss => band.distance_to(loss)) == [3, 0, 0, 4]
}

test "a chick is carried on into the corridor from day 35, and one that stopped sooner is left out" {
  eggs = [steady_egg(30), steady_egg(40, age: 35), steady_egg(60, age: 34)]
  corridor = corridor_of(eggs)
  expect corridor.chick_count == 40 and corridor.on(40) == Band { low: 1200, high: 1600 }
  expect Side.all.map(side => corridor.ended(side, eggs).size) == [0, 2, 0]
}

test "chicks that were putting on weight can take the corridor below zero" {
  corridor = corridor_of([weighed([(0, 1000), (28, 930), (35, 1000)])])
  expect corridor.on(40) == Band { low: -500, high: -500 }
}

test "it takes twenty chicks to make a corridor, not counting one that stopped too soon" {
  nineteen = List.filled(19, steady_egg(35))
  expect Corridor.find(nineteen + [steady_egg(35, age: 34)]) is none
  expect Corridor.find(nineteen + [steady_egg(35, age: 35)]) is not none
}
