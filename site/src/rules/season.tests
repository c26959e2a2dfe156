import ./tally { Tally }

test "the last six weeks' eggs are incubating, and the rest have whole curves" {
  eggs = make(each(1, 2))
  expect eggs.map(egg => egg.id) == List.filled_by(1080, i => i + 1)
  for egg in eggs {
    expect (egg.outcome == :incubating) == (egg.week_set > 24)
    expect egg.age() == min(3 + 7 * (30 - egg.week_set), 40)
    for day in 1..=egg.age() { expect 0 < egg.curve[day] - egg.curve[day - 1] <= 61 }
  }
}

fn hatch_percent(eggs: [Egg]) -> Int {
  Tally.of(eggs).hatch_rate()?.percent() else panic("no eggs")
}

test "losing too much or too little harms the chick" {
  eggs = made_up()
  expect hatch_percent(eggs.filter(egg => 1200 <= egg.latest_loss() <= 1600)) > 80
  expect hatch_percent(eggs.filter(egg => egg.latest_loss() < 1000)) < 40
  expect hatch_percent(eggs.filter(egg => egg.latest_loss() > 1800)) < 40
}
