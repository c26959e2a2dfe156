// Where an incubating egg is going, if it goes on losing water as it has for the past week.
import ./corridor { Corridor, Side }
import ./egg { Day, Egg, final_day }
import ./weighing { weighing_by }

// A younger egg is judged by all the days that it has had.
pub const trend_days = 7

// It takes two weighings to make a pace.
pub fn has_trend(egg: Egg) -> Bool {
  claim result == (egg.curve.size > 1)

  egg.age() > 0
}

// The day of the weighing that a forecast made `today` starts from: a week ago, or the first.
spec fn trend_start(today: Int) -> Int {
  if today < 7 { 0 } else { today - 7 }
}

pub fn expected_loss(egg: Egg, day: Day) -> Int {
  require has_trend(egg) and day >= egg.age()

  // It carries on the straight line from the trend's start through today's weighing, rounded toward
  // today's by less than a hundredth of a percent. The shortfall is multiplied by the span, to keep
  // it whole.
  spec today = egg.curve.size - 1
  spec span = today - trend_start(today)
  spec rise = egg.curve[today] - egg.curve[trend_start(today)]
  spec shortfall = span * egg.curve[today] + rise * (day - today) - span * result
  claim if rise >= 0 { 0 <= shortfall < span } else { -span < shortfall <= 0 }

  days = min(egg.age(), trend_days)
  lost = egg.latest_loss() - egg.curve[egg.age() - days]
  egg.latest_loss() + lost * (day - egg.age()) / days
}

// The expected loss on each day from today on.
pub fn course(egg: Egg) -> List<Int> {
  require has_trend(egg)
  claim result.size == 42 - egg.curve.size and result[0] == egg.curve[egg.curve.size - 1]
  claim every ahead, loss in result { loss == expected_loss(egg, egg.curve.size - 1 + ahead) }

  List.filled_by(final_day + 1 - egg.age(), ahead => expected_loss(egg, egg.age() + ahead))
}

// `day` is the first, from today on, on which the egg is expected outside the corridor, and `side`
// is where it is then. `ending` is where it's expected to finish, which may be back inside.
pub data Warning { egg: Egg, day: Day, side: Side, ending: Side }

spec fn is_outside(loss: Int, corridor: Corridor, day: Int) -> Bool {
  loss < corridor.bands[day].low or loss > corridor.bands[day].high
}

spec fn is_off_course(egg: Egg, corridor: Corridor) -> Bool {
  egg.outcome == :incubating and egg.curve.size > 1 and any day in egg.curve.size - 1..=final_day {
    is_outside(expected_loss(egg, day), corridor, day)
  }
}

pub fn warning_for(egg: Egg, corridor: Corridor) -> Warning? {
  claim (result is not none) == is_off_course(egg, corridor)
  claim if result is some(warning) {
    warning.egg == egg
      and warning.day >= egg.age()
      and is_outside(expected_loss(egg, warning.day), corridor, warning.day)
      and every day in egg.age()..warning.day {
        not is_outside(expected_loss(egg, day), corridor, day)
      }
  }

  claim if result is some(warning) {
    spec band = corridor.bands[warning.day]
    warning.side
      == if expected_loss(egg, warning.day) > band.high { Side.above } else { Side.below }
  }

  // The page's advice rests on this, and the wrong side would send a drying egg to drier air.
  claim if result is some(warning) {
    (warning.ending == :above) == (expected_loss(egg, final_day) > corridor.bands[final_day].high)
      and (warning.ending == :below)
        == (expected_loss(egg, final_day) < corridor.bands[final_day].low)
  }

  if egg.outcome != :incubating or not has_trend(egg) { return none }
  ending = corridor.on(final_day).side_of(expected_loss(egg, final_day))
  for day in egg.age()..=final_day {
    side = corridor.on(day).side_of(expected_loss(egg, day))
    if side != :inside { return Warning { egg, day, side, ending } }
  }

  none
}

// An egg above the corridor is drying out, and one below it is holding on to its water.
pub table Need | label: Str      | advice: Str {
  damper_air   | "Damper air"    | "Damper air would slow its loss."
  drier_air    | "Drier air"     | "Drier air would speed its loss."
  watching     | "Just watching" | "That’s inside the corridor, so just keep an eye on it."
  weighing     | "Weigh again"   | "That’s on the other side of the corridor, so weigh it again."
}

// An egg that would cross the whole corridor has more likely been weighed wrongly.
pub fn Warning.need(self) -> Need {
  is_outside_now = @day == @egg.age()
  match @ending {
    :inside => :watching
    _ if is_outside_now and @side != @ending => :weighing
    :above => :damper_air
    :below => :drier_air
  }
}

pub proof fn each_egg_gets_its_own_advice(egg: Egg, corridor: Corridor) {
  spec today = egg.curve.size - 1
  spec is_above = egg.curve[today] > corridor.bands[today].high
  spec is_below = egg.curve[today] < corridor.bands[today].low

  claim if warning_for(egg, corridor) is some(warning) {
    spec ends_above = expected_loss(egg, 40) > corridor.bands[40].high
    spec ends_below = expected_loss(egg, 40) < corridor.bands[40].low
    match warning.need() {
      :weighing => (is_above and ends_below) or (is_below and ends_above)
      :watching => not ends_above and not ends_below
      // No change of air is advised that would take an egg further from where it should be today.
      :damper_air => ends_above and not is_below
      :drier_air => ends_below and not is_above
    }
  }
}

pub fn warnings(eggs: [Egg], corridor: Corridor) -> List<Warning> {
  claim result.map(warning => warning.egg) == eggs.filter(egg => is_off_course(egg, corridor))
  claim every warning in result { warning_for(warning.egg, corridor) == warning }

  eggs.filter_map(egg => warning_for(egg, corridor))
}

// Whatever the forecast says, an egg that the scales already put outside is never passed over, from
// the first day on which it can have lost anything.
pub proof fn an_egg_that_is_outside_today_is_listed(egg: Egg, corridor: Corridor) {
  spec today = egg.curve.size - 1

  require egg.outcome == :incubating and today >= 1
  require is_outside(egg.curve[today], corridor, today)

  claim warning_for(egg, corridor)?.day == today
}

// Nor is an egg whose one pace, however few days it has kept it up, would end outside.
pub proof fn a_steady_egg_that_will_end_outside_is_listed(egg: Egg, corridor: Corridor, pace: Int) {
  require egg.outcome == :incubating and egg.curve.size > 1
  require every past, loss in egg.curve { loss == pace * past }
  require is_outside(pace * 40, corridor, 40)
  claim warning_for(egg, corridor) is not none
}

// An egg that keeps to one pace is forecast exactly where that pace takes it.
pub proof fn a_steady_egg_is_forecast_exactly(egg: Egg, pace: Int, day: Day) {
  require egg.curve.size > 1 and day >= egg.curve.size - 1
  require every past, loss in egg.curve { loss == pace * past }
  claim expected_loss(egg, day) == pace * day
}

// Drier air would finish off an egg that has already lost too much. One that's past the corridor's
// last ceiling, and hasn't put on weight this week, is always listed as ending above it.
pub proof fn an_egg_that_has_lost_too_much_ends_above(egg: Egg, corridor: Corridor) {
  spec today = egg.curve.size - 1

  require egg.outcome == :incubating and today >= 1
  require egg.curve[today] >= egg.curve[trend_start(today)]
  require egg.curve[today] > corridor.bands[40].high

  claim warning_for(egg, corridor)?.ending == Side.above
}

// This reads no weighing after `replayed`, so a replay can't gain from hindsight. The days since
// the last one are left out too, as their losses are worked out from the next.
spec fn was_off_course(egg: Egg, corridor: Corridor, replayed: Day) -> Bool {
  today = weighing_by(egg.weights, replayed).0
  start = trend_start(today)
  today >= 1 and any day in today..=final_day {
    is_outside(
      egg.curve[today] + (egg.curve[today] - egg.curve[start]) * (day - today) / (today - start),
      corridor,
      day,
    )
  }
}

// The finished eggs that would have been warned about on `day`, and those that wouldn't. Their
// hatch rates show how much a warning is worth.
pub fn replay(eggs: [Egg], corridor: Corridor, day: Day) -> (List<Egg>, List<Egg>) {
  spec judged = eggs.filter(egg => egg.outcome != :incubating)
  claim result.0 == judged.filter(egg => was_off_course(egg, corridor, day))
  claim result.1 == judged.filter(egg => not was_off_course(egg, corridor, day))

  var warned = List<Egg>(), passed = List<Egg>()
  for at, egg in eggs {
    spec done = eggs[..at].filter(other => other.outcome != :incubating)

    invariant warned == done.filter(other => was_off_course(other, corridor, day))
    invariant passed == done.filter(other => not was_off_course(other, corridor, day))

    if egg.outcome == :incubating { continue }
    days = weighing_by(egg.weights, day).0 + 1
    as_it_was = Egg {
      ..egg,
      weights: egg.weights[..days],
      curve: egg.curve[..days],
      outcome: :incubating,
    }

    prove is_off_course(as_it_was, corridor) == was_off_course(egg, corridor, day)
    if warning_for(as_it_was, corridor) is none { passed.push(egg) } else { warned.push(egg) }
  }

  (warned, passed)
}
