// Where an incubating egg is heading, if it goes on losing water as it has for the past week.
import ./corridor { Corridor, Side }
import ./egg { Day, Egg, final_day }

// A younger egg isn't judged, since a few days' weighings say little about the next five weeks.
pub const trend_days = 7

pub fn has_trend(egg: Egg) -> Bool { egg.age() >= trend_days }

pub fn loss_in_past_week(egg: Egg) -> Int {
  require has_trend(egg)

  egg.latest_loss() - egg.curve[egg.age() - trend_days]
}

pub fn expected_loss(egg: Egg, day: Day) -> Int {
  require has_trend(egg) and day >= egg.age()

  egg.latest_loss() + loss_in_past_week(egg) * (day - egg.age()) / trend_days
}

// The expected loss on each day from today on.
pub fn course(egg: Egg) -> List<Int> {
  require has_trend(egg)

  List.filled_by(final_day + 1 - egg.age(), ahead => expected_loss(egg, egg.age() + ahead))
}

// `day` is the first, from today on, on which the egg is expected outside the corridor, and `side`
// is where it is then. `ending` is where it's expected to finish, which may be back inside.
pub data Warning { egg: Egg, day: Day, side: Side, ending: Side }

spec fn is_outside(loss: Int, corridor: Corridor, day: Int) -> Bool {
  loss < corridor.bands[day].low or loss > corridor.bands[day].high
}

spec fn is_heading_outside(egg: Egg, corridor: Corridor) -> Bool {
  egg.outcome == :incubating and egg.curve.size > 7 and any day in egg.curve.size - 1..=final_day {
    is_outside(expected_loss(egg, day), corridor, day)
  }
}

pub fn warning_for(egg: Egg, corridor: Corridor) -> Warning? {
  claim (result is not none) == is_heading_outside(egg, corridor)
  claim if result is some(warning) {
    warning.egg == egg
      and warning.day >= egg.age()
      and is_outside(expected_loss(egg, warning.day), corridor, warning.day)
      and every day in egg.age()..warning.day {
        not is_outside(expected_loss(egg, day), corridor, day)
      }
  }

  // The page's advice rests on this, and the wrong side would send a drying egg to drier air.
  claim if result is some(warning) {
    (warning.ending == :above) == (expected_loss(egg, final_day) > corridor.bands[final_day].high)
      and (warning.ending == :below)
        == (expected_loss(egg, final_day) < corridor.bands[final_day].low)
  }

  if egg.outcome != :incubating or not has_trend(egg) { return none }
  ending = corridor.on(final_day).side_of(expected_loss(egg, final_day))
  for day in egg.age()..=final_day {
    side = corridor.on(day).side_of(expected_loss(egg, day))
    if side != :inside { return Warning { egg, day, side, ending } }
  }

  none
}

pub fn warnings(eggs: [Egg], corridor: Corridor) -> List<Warning> {
  claim result.map(warning => warning.egg) == eggs.filter(egg => is_heading_outside(egg, corridor))

  eggs.filter_map(egg => warning_for(egg, corridor))
}

// Whatever the forecast says, an egg that the scales already put outside is never passed over.
pub proof fn an_egg_that_is_outside_today_is_listed(egg: Egg, corridor: Corridor) {
  require egg.outcome == :incubating and egg.age() >= 7
  require is_outside(egg.latest_loss(), corridor, egg.age())
  claim warning_for(egg, corridor)?.day == egg.age()
}

// The finished eggs that would have been warned about on `day`, and those that wouldn't. Their
// hatch rates show how much a warning is worth.
pub fn replay(eggs: [Egg], corridor: Corridor, day: Day) -> (List<Egg>, List<Egg>) {
  var warned = List<Egg>(), passed = List<Egg>()
  for egg in eggs {
    if egg.outcome == :incubating or egg.age() < day { continue }
    as_it_was = Egg { ..egg, curve: egg.curve[..day + 1], outcome: :incubating }
    if warning_for(as_it_was, corridor) is none { passed.push(egg) } else { warned.push(egg) }
  }

  (warned, passed)
}
