import ./samples { changed_pace, egg_with }

test "a forecast carries on the past week's pace, or a younger egg's pace since it was set" {
  expect expected_loss(changed_pace(35, 45), 40) == 1700
  expect expected_loss(egg_with([0, 20, 50, 120], outcome: :incubating), 40) == 1600
}
