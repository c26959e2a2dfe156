import ./samples { steady_egg }

test "each egg is counted in its own pen, wait, incubator and tray" {
  plain = steady_egg(35)
  eggs = [
    plain,
    Egg { ..plain, pen: :ninth, stored_days: 7, tray: Tray { incubator: :c, shelf: 6 } },
    Egg { ..plain, pen: :ninth, stored_days: 6, tray: Tray { incubator: :c, shelf: 1 } },
  ]
  expect by_pen(eggs).map(tally => tally.set) == [1, 0, 0, 0, 0, 0, 0, 0, 2]
  expect by_wait(eggs).map(tally => tally.set) == [1, 1, 1, 0, 0]
  expect by_incubator(eggs).map(tally => tally.set) == [1, 0, 2]
  expect by_tray(eggs).map(tally => "{tally.set}").join("") == "100000" + "000000" + "100001"
}
