import ./samples { corridor_of, egg_with, steady_egg, weighed }

// This runs from 0.30% to 0.40% a day.
fn wedge() -> Corridor { corridor_of([steady_egg(30), steady_egg(40)]) }

// An incubating egg on day 17, whose pace changed a week ago.
fn changed_pace(before: Int, since: Int) -> Egg {
  curve = List.filled_by(18, day => before * min(day, 10) + since * max(day - 10, 0))
  egg_with(curve, outcome: :incubating)
}

fn verdict(egg: Egg) -> (Int, Side, Side)? {
  warning = try warning_for(egg, wedge())
  (warning.day, warning.side, warning.ending)
}

test "an egg that's inside today is warned about if its past week would take it out" {
  // It's at 6.65% and gains 0.05 a day on an edge at 6.80%. It touches that on day 20.
  expect verdict(changed_pace(35, 45)) == (21, :above, :above)
  expect expected_loss(changed_pace(35, 45), 40) == 1700
  expect verdict(changed_pace(35, 25)) == (21, :below, :below)
}

test "an egg that keeps to the corridor, even along its edge, isn't warned about" {
  expect verdict(changed_pace(35, 35)) is none
  expect verdict(changed_pace(40, 40)) is none
}

test "an egg that's outside today is warned about, even if it's coming back or crossing over" {
  expect verdict(changed_pace(50, 30)) == (17, :above, :inside)
  expect verdict(changed_pace(70, 5)) == (17, :above, :below)
}

test "finished eggs and eggs that were set today aren't warned about" {
  expect verdict(steady_egg(60, outcome: :died_late)) is none
  expect verdict(steady_egg(60, outcome: :incubating, age: 0)) is none
}

test "an egg in its first week is judged by its pace since it was set" {
  age = each(1..=7)
  expect verdict(steady_egg(60, outcome: :incubating, age: age)) == (age, :above, :above)
  expect verdict(steady_egg(35, outcome: :incubating, age: age)) is none
  expect expected_loss(egg_with([0, 20, 50, 120], outcome: :incubating), 40) == 1600
}

test "a replay judges finished eggs by what was known on the day" {
  cracked_later = egg_with(List.filled_by(41, day => 35 * day + 30 * max(day - 21, 0)), id: 1)
  eggs = [cracked_later, steady_egg(50, id: 2), steady_egg(50, outcome: :incubating, id: 3)]
  (warned, passed) = replay(eggs, wedge(), 21)
  expect warned.map(egg => egg.id) == [2] and passed.map(egg => egg.id) == [1]
}

fn is_listed_on_day_21(weighings: [(Int, Int)]) -> Bool {
  (warned, passed) = replay([weighed(weighings, outcome: :died_late)], wedge(), 21)
  expect warned.size + passed.size == 1
  warned.size == 1
}

test "a replay counts an egg that had stopped by its day, or had been weighed only once" {
  expect is_listed_on_day_21([(0, 1000), (14, 900)])
  expect not is_listed_on_day_21([(0, 1000), (14, 951)])
  expect not is_listed_on_day_21([(0, 1000), (22, 700)])
}

test "no later weighing changes what a replay says" (lost: u8, later: u8, lost_later: u8) {
  so_far: List<(Int, Int)> = [(0, 1000), (7, 975), (20, 960 - Int(lost) % 60)]
  expect is_listed_on_day_21(so_far + [(22 + Int(later) % 19, 1000 - Int(lost_later))])
    == is_listed_on_day_21(so_far)
}

fn need_of(egg: Egg) -> Need? { warning_for(egg, wedge())?.need() }

test "an egg that's on one side now, and would end on the other, needs weighing again" {
  expect need_of(changed_pace(70, 5)) == :weighing and need_of(changed_pace(5, 60)) == :weighing
  expect need_of(changed_pace(50, 30)) == :watching
  expect need_of(changed_pace(35, 45)) == :damper_air
    and need_of(changed_pace(20, 20)) == :drier_air
}
