import ./samples { in_pen, steady_egg }

test "each egg is counted in its own pen, wait, incubator and tray" {
  plain = steady_egg(35)
  eggs = [
    plain,
    Egg { ..in_pen(30), stored_days: 7, tray: Tray { incubator: :f, shelf: 12 } },
    Egg { ..in_pen(30), stored_days: 6, tray: Tray { incubator: :f, shelf: 1 } },
  ]
  expect by_pen(eggs).map(tally => tally.set) == [1] + List.filled(28, 0) + [2]
  expect by_wait(eggs).map(tally => tally.set) == [1, 1, 1, 0, 0]
  expect by_incubator(eggs).map(tally => tally.set) == [1, 0, 0, 0, 0, 2]
  expect by_tray(eggs).map(tally => "{tally.set}").join("") == "1" + "0".repeat(59) + "100000000001"
}
