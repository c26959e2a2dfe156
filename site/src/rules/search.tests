import ./samples { steady_egg }

test "an outcome is looked through only if no word would be found by its middle alone" {
  egg = steady_egg(35, outcome: :died_late, id: 7)
  expect text_of(egg, ["di", "lat", "bongo"]) == "7 Amara & Bongo A1 died late"
  expect text_of(egg, ["died", "ate"]) == "7 Amara & Bongo A1"

  // This is in the middle of the outcome, but it's in the hen's name too.
  expect text_of(egg, ["died", "a"]) == "7 Amara & Bongo A1 died late"
}
