// Which incubating eggs are off course: outside the corridor, or forecast to be by day 40.
import ./corridor { Corridor, Side }
import ./egg { Day, Egg, final_day }
import ./forecast { expected_loss, has_trend, trend_start }

// `day` is the first, from today on, on which the egg is expected outside the corridor, and `side`
// is where it is then. `ending` is where it's expected to finish, which may be back inside.
pub data Warning { egg: Egg, day: Day, side: Side, ending: Side }

pub fn Warning.is_outside_now(self) -> Bool { @day == @egg.age() }

pub spec fn is_outside(loss: Int, corridor: Corridor, day: Int) -> Bool {
  loss < corridor.bands[day].low or loss > corridor.bands[day].high
}

pub spec fn is_off_course(egg: Egg, corridor: Corridor) -> Bool {
  egg.outcome == :incubating and egg.curve.size > 1 and any day in egg.curve.size - 1..=final_day {
    is_outside(expected_loss(egg, day), corridor, day)
  }
}

pub fn warning_for(egg: Egg, corridor: Corridor) -> Warning? {
  claim (result is not none) == is_off_course(egg, corridor)
  claim if result is some(warning) {
    warning.egg == egg
      and warning.day >= egg.age()
      and is_outside(expected_loss(egg, warning.day), corridor, warning.day)
      and every day in egg.age()..warning.day {
        not is_outside(expected_loss(egg, day), corridor, day)
      }
  }

  claim if result is some(warning) {
    spec band = corridor.bands[warning.day]
    warning.side
      == if expected_loss(egg, warning.day) > band.high { Side.above } else { Side.below }
  }

  // The page's advice rests on this, and the wrong side would send a drying egg to drier air.
  claim if result is some(warning) {
    (warning.ending == :above) == (expected_loss(egg, final_day) > corridor.bands[final_day].high)
      and (warning.ending == :below)
        == (expected_loss(egg, final_day) < corridor.bands[final_day].low)
  }

  if egg.outcome != :incubating or not has_trend(egg) { return none }
  ending = corridor.on(final_day).side_of(expected_loss(egg, final_day))
  for day in egg.age()..=final_day {
    side = corridor.on(day).side_of(expected_loss(egg, day))
    if side != :inside { return Warning { egg, day, side, ending } }
  }

  none
}

pub fn warnings(eggs: [Egg], corridor: Corridor) -> List<Warning> {
  claim result.map(warning => warning.egg) == eggs.filter(egg => is_off_course(egg, corridor))
  claim every warning in result { warning_for(warning.egg, corridor) == warning }

  eggs.filter_map(egg => warning_for(egg, corridor))
}

// Whatever the forecast says, an egg that the scales already put outside is never passed over, from
// the first day on which it can have lost anything.
pub proof fn an_egg_that_is_outside_today_is_listed(egg: Egg, corridor: Corridor) {
  spec today = egg.curve.size - 1

  require egg.outcome == :incubating and today >= 1
  require is_outside(egg.curve[today], corridor, today)

  claim warning_for(egg, corridor)?.day == today
}

// Nor is an egg whose one pace, however few days it has kept it up, would end outside.
pub proof fn a_steady_egg_that_will_end_outside_is_listed(egg: Egg, corridor: Corridor, pace: Int) {
  require egg.outcome == :incubating and egg.curve.size > 1
  require every past, loss in egg.curve { loss == pace * past }
  require is_outside(pace * 40, corridor, 40)
  claim warning_for(egg, corridor) is not none
}

// Drier air would finish off an egg that has already lost too much. One that's past the corridor's
// last ceiling, and hasn't put on weight this week, is always listed as ending above it.
pub proof fn an_egg_that_has_lost_too_much_ends_above(egg: Egg, corridor: Corridor) {
  spec today = egg.curve.size - 1

  require egg.outcome == :incubating and today >= 1
  require egg.curve[today] >= egg.curve[trend_start(today)]
  require egg.curve[today] > corridor.bands[40].high

  claim warning_for(egg, corridor)?.ending == Side.above
}
