import ./egg { Outcome }
import ./samples { egg_with, in_pen }

const box = Timebox { first_day: 1, last_day: 3, low: 100, high: 300 }

fn is_kept(curve: List<Int>, boxes: [Timebox]) -> Bool {
  inside([egg_with(curve)], boxes).size == 1
}

test "a curve on a box's edges is inside it, and one a hair past them isn't" {
  expect is_kept([0, 100, 200, 300, 900], [box])
  expect not is_kept([0, 99, 200, 300], [box])
  expect not is_kept([0, 100, 200, 301], [box])
}

test "a curve that leaves a box and comes back is left out" {
  expect not is_kept([0, 150, 350, 250], [box])
}

test "an egg has to stay in every box, and with no boxes every egg is kept" {
  gate = Timebox { first_day: 4, last_day: 4, low: 380, high: 420 }
  expect is_kept([0, 100, 200, 300, 400], [box, gate])
  expect not is_kept([0, 100, 200, 300, 500], [box, gate])
  expect not is_kept([0, 50, 200, 300, 400], [box, gate])
  expect is_kept([0], [])
}

test "an egg that hasn't reached the end of a box is left out, and too young if incubating" {
  expect not is_kept([0, 100, 200], [box])
  curves: List<List<Int>> = [[0], [0, 100, 200], [0, 100, 400], [0, 100, 200, 300]]
  expect count_too_young(curves.map(curve => egg_with(curve, outcome: :incubating)), [box]) == 2
  expect count_too_young(curves.map(curve => egg_with(curve, outcome: :died_early)), [box]) == 0
}

test "a finished egg stopped short if it ends before a box does, and has left none" {
  gate = Timebox { first_day: 5, last_day: 5, low: 0, high: 900 }
  outcome = each(Outcome.all)
  curves: List<List<Int>> = [
    [0],
    [0, 100, 200],
    [0, 100, 400],
    [0, 100, 200, 300],
    [0, 99, 200, 300],
  ]
  eggs = curves.map(curve => egg_with(curve, outcome: outcome))
  counts = (
    count_stopped_short(eggs, []),
    count_stopped_short(eggs, [box]),
    count_stopped_short(eggs, [gate, box]),
  )
  expect counts == if outcome == :incubating { (0, 0, 0) } else { (0, 2, 3) }
}

test "a box's last day is unreached if no egg was weighed on it or after it" {
  eggs = [egg_with([0]), egg_with([0, 900, 900, 900], outcome: :incubating)]
  expect unreached_day(eggs, []) is none and unreached_day(eggs, [box]) is none
  expect unreached_day(eggs, [box, Timebox { ..box, last_day: 4 }]) == 4
}

test "picks narrow the eggs together" {
  plain = egg_with([0])
  tray = Tray { incubator: :b, shelf: 2 }
  eggs = [
    Egg { ..in_pen(3), id: 1, tray },
    Egg { ..in_pen(3), id: 2, stored_days: 13, tray: Tray { ..tray, shelf: 3 } },
    Egg { ..plain, id: 3, stored_days: 12, tray: Tray { ..tray, incubator: :c } },
  ]
  expect picked(eggs, Picks {}).size == 3
  expect picked(eggs, Picks { pen: 3 }).map(egg => egg.id) == [1, 2]
  expect picked(eggs, Picks { wait: :long }).map(egg => egg.id) == [3]
  expect picked(eggs, Picks { place: :incubator(:b) }).map(egg => egg.id) == [1, 2]
  expect picked(eggs, Picks { place: :tray(tray) }).map(egg => egg.id) == [1]
  expect picked(eggs, Picks { pen: 3, wait: :stale }).map(egg => egg.id) == [2]
}
