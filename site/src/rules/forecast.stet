// Where an incubating egg is going, if it goes on losing water as it has for the past week.
import ./egg { Day, Egg, final_day }

// A younger egg is judged by all the days that it has had.
pub const trend_days = 7

// It takes two weighings to make a pace.
pub fn has_trend(egg: Egg) -> Bool {
  claim result == (egg.curve.size > 1)

  egg.age() > 0
}

// The day of the weighing that a forecast made `today` starts from: a week ago, or the first.
pub spec fn trend_start(today: Int) -> Int {
  if today < 7 { 0 } else { today - 7 }
}

pub fn expected_loss(egg: Egg, day: Day) -> Int {
  require has_trend(egg) and day >= egg.age()

  // It carries on the straight line from the trend's start through today's weighing, rounded toward
  // today's by less than a hundredth of a percent. The shortfall is multiplied by the span, to keep
  // it whole.
  spec today = egg.curve.size - 1
  spec span = today - trend_start(today)
  spec rise = egg.curve[today] - egg.curve[trend_start(today)]
  spec shortfall = span * egg.curve[today] + rise * (day - today) - span * result
  claim if rise >= 0 { 0 <= shortfall < span } else { -span < shortfall <= 0 }

  days = min(egg.age(), trend_days)
  lost = egg.latest_loss() - egg.curve[egg.age() - days]
  egg.latest_loss() + lost * (day - egg.age()) / days
}

// The expected loss on each day from today on.
pub fn course(egg: Egg) -> List<Int> {
  require has_trend(egg)
  claim result.size == 42 - egg.curve.size and result[0] == egg.curve[egg.curve.size - 1]
  claim every ahead, loss in result { loss == expected_loss(egg, egg.curve.size - 1 + ahead) }

  List.filled_by(final_day + 1 - egg.age(), ahead => expected_loss(egg, egg.age() + ahead))
}

// An egg that keeps to one pace is forecast exactly where that pace takes it.
pub proof fn a_steady_egg_is_forecast_exactly(egg: Egg, pace: Int, day: Day) {
  require egg.curve.size > 1 and day >= egg.curve.size - 1
  require every past, loss in egg.curve { loss == pace * past }
  claim expected_loss(egg, day) == pace * day
}
