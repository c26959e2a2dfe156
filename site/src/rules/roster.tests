import ./samples { in_pen, steady_egg }

test "a season has each of its own pens and trays once, in order" {
  plain = steady_egg(35)
  eggs = [
    Egg { ..in_pen(30), tray: Tray { incubator: :f, shelf: 12 } },
    Egg { ..in_pen(4), tray: Tray { incubator: :f, shelf: 2 } },
    in_pen(30),
    plain,
  ]
  expect pens(eggs).map(pen => pen.number) == [1, 4, 30]
  expect trays(eggs).map(tray => tray.label()) == ["A1", "F2", "F12"]
}
