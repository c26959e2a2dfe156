// Where a finished egg stood at day 40, for the corridor and its panel. Everywhere else, a curve
// stops at its last weighing.
import ./egg { Day, Egg, final_day }
import ./forecast { expected_loss }

// A finished egg that was last weighed before this day stopped too soon to be carried on.
pub const carried_from = 35

pub fn has_ending(egg: Egg) -> Bool {
  claim result == (egg.outcome != :incubating and egg.curve.size > 35)

  egg.outcome != :incubating and egg.age() >= carried_from
}

pub fn carried_loss(egg: Egg, day: Day) -> Int {
  require has_ending(egg)
  claim result == if day < egg.curve.size { egg.curve[day] } else { expected_loss(egg, day) }

  if day <= egg.age() { egg.curve[day] } else { expected_loss(egg, day) }
}

pub fn count_carried(eggs: [Egg]) -> Size {
  eggs.count(egg => has_ending(egg) and egg.age() < final_day)
}

pub fn count_stopped_too_soon(eggs: [Egg]) -> Size {
  // Every finished egg is either counted here or has an ending.
  claim result + eggs.count(has_ending) == eggs.count(egg => egg.outcome != :incubating)

  eggs.count(egg => egg.outcome != :incubating and egg.age() < carried_from)
}
