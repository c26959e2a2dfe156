import ./samples { steady_egg }

test "the corridor leaves out the two driest and two wettest of forty chicks" {
  chicks = List.filled_by(40, i => steady_egg(11 + i * 7 % 40))
  corridor = Corridor.find(chicks) else panic("there are chicks")
  expect corridor.chick_count == 40
  expect corridor.on(0) == Band { low: 0, high: 0 }
  expect corridor.on(10) == Band { low: 130, high: 480 }
}

test "only eggs that hatched shape the corridor" {
  others = [steady_egg(10, outcome: :died_late), steady_egg(60, outcome: :infertile)]
  expect Corridor.find(others) is none
  corridor = Corridor.find(others + [steady_egg(35)]) else panic("there's a chick")
  expect corridor.on(40) == Band { low: 1400, high: 1400 }
}

test "a band's edges are inside it" {
  band = Band { low: 10, high: 20 }
  expect [9, 10, 20, 21].map(loss => band.side_of(loss)) == [:below, :inside, :inside, :above]
  expect [7, 10, 20, 24].map(loss => band.distance_to(loss)) == [3, 0, 0, 4]
}
