// What to do about an egg that's off course.
import ./corridor { Corridor }
import ./egg { Egg }
import ./forecast { expected_loss }
import ./warning { Warning, warning_for }

// An egg above the corridor is drying out, and one below it is holding on to its water.
pub table Need | label: Str      | advice: Str {
  damper_air   | "Damper air"    | "Damper air would slow its loss."
  drier_air    | "Drier air"     | "Drier air would speed its loss."
  watching     | "Just watching" | "That’s inside the corridor, so just keep an eye on it."
  weighing     | "Weigh again"   | "That’s on the other side of the corridor, so weigh it again."
}

// An egg that would cross the whole corridor has more likely been weighed wrongly.
pub fn need(warning: Warning) -> Need {
  match warning.ending {
    :inside => :watching
    _ if warning.is_outside_now() and warning.side != warning.ending => :weighing
    :above => :damper_air
    :below => :drier_air
  }
}

pub proof fn each_egg_gets_its_own_advice(egg: Egg, corridor: Corridor) {
  spec today = egg.curve.size - 1
  spec is_above = egg.curve[today] > corridor.bands[today].high
  spec is_below = egg.curve[today] < corridor.bands[today].low

  claim if warning_for(egg, corridor) is some(warning) {
    spec ends_above = expected_loss(egg, 40) > corridor.bands[40].high
    spec ends_below = expected_loss(egg, 40) < corridor.bands[40].low
    match need(warning) {
      :weighing => (is_above and ends_below) or (is_below and ends_above)
      :watching => not ends_above and not ends_below
      // No change of air is advised that would take an egg further from where it should be today.
      :damper_air => ends_above and not is_below
      :drier_air => ends_below and not is_above
    }
  }
}
