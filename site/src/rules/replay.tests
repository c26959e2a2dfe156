import ./samples { egg_with, steady_egg, wedge, weighed }

test "a replay judges finished eggs by what was known on the day" {
  cracked_later = egg_with(List.filled_by(41, day => 35 * day + 30 * max(day - 21, 0)), id: 1)
  eggs = [cracked_later, steady_egg(50, id: 2), steady_egg(50, outcome: :incubating, id: 3)]
  (warned, passed) = replay(eggs, wedge(), 21)
  expect warned.map(egg => egg.id) == [2] and passed.map(egg => egg.id) == [1]
}

fn is_listed_on_day_21(weighings: [(Int, Int)]) -> Bool {
  (warned, passed) = replay([weighed(weighings, outcome: :died_late)], wedge(), 21)
  expect warned.size + passed.size == 1
  warned.size == 1
}

test "a replay counts an egg that had stopped by its day, or had been weighed only once" {
  expect is_listed_on_day_21([(0, 1000), (14, 900)])
  expect not is_listed_on_day_21([(0, 1000), (14, 951)])
  expect not is_listed_on_day_21([(0, 1000), (22, 700)])
}

test "no later weighing changes what a replay says" (lost: u8, later: u8, lost_later: u8) {
  so_far: List<(Int, Int)> = [(0, 1000), (7, 975), (20, 960 - Int(lost) % 60)]
  expect is_listed_on_day_21(so_far + [(22 + Int(later) % 19, 1000 - Int(lost_later))])
    == is_listed_on_day_21(so_far)
}
