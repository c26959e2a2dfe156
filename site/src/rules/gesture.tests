import ./samples { corridor_of, steady_egg }

const box = Timebox { first_day: 10, last_day: 14, low: 300, high: 600 }

fn drag(grip: Grip, from: (F64, F64), to: (F64, F64)) -> (Int, Int, Int, Int) {
  made = dragged(grip, Point { day: from.0, loss: from.1 }, Point { day: to.0, loss: to.1 })
  (made.first_day, made.last_day, made.low, made.high)
}

expect Point.at(200.0, 100.0, 800.0, 400.0) == Point { day: 10.0, loss: 1800.0 }

test "a new box snaps to days and tenths, whichever way it's drawn" {
  expect drag(:new_box, (9.6, 304.0), (14.4, 596.0)) == (10, 14, 300, 600)
  expect drag(:new_box, (14.4, 596.0), (9.6, 304.0)) == (10, 14, 300, 600)
}

test "a box that's drawn off the chart ends at its edge" {
  expect drag(:new_box, (30.0, 900.0), (99.0, 9000.0)) == (30, 40, 900, 2400)
  expect drag(:new_box, (30.0, 900.0), (-99.0, -9000.0)) == (0, 30, 0, 900)
}

test "a box moves as far as the pointer does, until it meets the chart's edge" {
  expect drag(:whole(box), (11.4, 400.0), (14.6, 352.0)) == (13, 17, 250, 550)
  expect drag(:whole(box), (11.0, 400.0), (90.0, 9000.0)) == (36, 40, 2100, 2400)
}

test "a handle moves only its own edges" {
  expect Handle.all.map(handle => drag(:handle(box, handle), (0.0, 0.0), (12.0, 450.0))) == [
    (12, 14, 300, 600), (10, 12, 300, 600), (10, 14, 450, 600), (10, 14, 300, 450),
    (12, 14, 450, 600), (10, 12, 450, 600), (12, 14, 300, 450), (10, 12, 300, 450),
  ]
}

test "an edge that's dragged past its opposite swaps with it, but one that's keyed stops" {
  expect drag(:handle(box, :left), (10.0, 400.0), (20.0, 400.0)) == (14, 20, 300, 600)
  expect stretched(box, -9, -900) == Timebox { first_day: 10, last_day: 10, low: 300, high: 300 }
}

test "a typed edge is snapped, kept on the chart, and pushes its opposite along" {
  expect typed(box, :low, 4.26) == Timebox { ..box, low: 430 }
  expect typed(box, :high, 500.0) == Timebox { ..box, high: 2400 }
  expect typed(box, :high, -1.0) == Timebox { ..box, low: 0, high: 0 }
  expect typed(box, :first_day, 30.0) == Timebox { ..box, first_day: 30, last_day: 30 }
  expect typed(box, :last_day, 12.0) == Timebox { ..box, last_day: 12 }
}

test "a box around the corridor is rounded outward" {
  corridor = corridor_of([steady_egg(31), steady_egg(39)])
  expect around(corridor, 12, 16) == Timebox { first_day: 12, last_day: 16, low: 370, high: 630 }
}

expect next_box(none, []) == Timebox { first_day: 12, last_day: 15, low: 0, high: 2400 }
