import ./egg { Outcome }
import ./samples { corridor_of, egg_with, steady_egg }

fn told(egg: Egg) -> Text { tell(egg, corridor_of([steady_egg(30), steady_egg(40)])) }

test "a finished egg's story says where it ended" {
  expect told(steady_egg(45, outcome: :died_late))
    == "It lost 18.00%, and ended above the corridor."
  expect told(steady_egg(35, outcome: :infertile)).ends_with("count against its incubator.")
}

test "an incubating egg's story says where it's heading, and what would help" {
  expect told(steady_egg(60, outcome: :incubating, age: 0))
    .starts_with("It has only its first weighing")
  expect told(steady_egg(60, outcome: :incubating, age: 3))
    == "It’s above the corridor now. At its pace so far it will have lost 24.00% by day 40. "
      + "Damper air would slow its loss."
  expect told(steady_egg(35, outcome: :incubating, age: 10)).starts_with("It’s on course.")
  expect told(steady_egg(20, outcome: :incubating, age: 10))
    == "It’s below the corridor now. At this past week’s pace it will have lost 8.00% by day 40. "
      + "Drier air would speed its loss."

  quickened = List.filled_by(18, day => 35 * day + 10 * max(day - 10, 0))
  expect told(egg_with(quickened, outcome: :incubating))
    == "It’s heading above the corridor, from day 21. At this past week’s pace it will have lost "
      + "17.00% by day 40. Damper air would slow its loss."
}

test "only an infertile egg is said not to count against its incubator" {
  outcome = each(Outcome.hatched, Outcome.died_late, Outcome.died_early)
  expect told(steady_egg(35, outcome: outcome)) == "It lost 14.00%, and ended inside the corridor."
}

test "the advice goes by where an egg will end, and not by where it is today" {
  slowed = List.filled_by(18, day => 50 * day - 20 * max(day - 10, 0))
  expect told(egg_with(slowed, outcome: :incubating))
    == "It’s above the corridor now. At this past week’s pace it will have lost 14.00% by day 40. "
      + "That’s inside the corridor, so just keep an eye on it."
}

test "an egg that stopped early says when, and has a side only if it's carried on" {
  expect told(steady_egg(10, outcome: :died_early, age: 34))
    == "It was last weighed on day 34, when it had lost 3.40%. That’s too soon to say where it "
      + "would have ended."

  // It's inside on day 35, and leaves after that.
  quickened = List.filled_by(36, day => 35 * day + 24 * max(day - 28, 0))
  expect told(egg_with(quickened))
    == "It was last weighed on day 35, when it had lost 13.93%. Carried on to day 40, that’s "
      + "16.88%, so it ended above the corridor."
}

test "without a corridor, no egg is said to be on course, or on any side" {
  expect tell(steady_egg(35, outcome: :incubating, age: 10), none)
    == "At this past week’s pace it will have lost 14.00% by day 40. There’s no corridor to judge "
      + "it by."
  expect tell(steady_egg(35), none) == "It was last weighed on day 40, when it had lost 14.00%."
}

test "an egg that would cross the corridor gets no advice on air" {
  stalled = List.filled_by(15, day => 70 * min(day, 7) + 20 * max(day - 7, 0))
  expect told(egg_with(stalled, outcome: :incubating))
    == "It’s above the corridor now. At this past week’s pace it will have lost 11.50% by day 40. "
      + "That’s on the other side of the corridor, so weigh it again."
}
