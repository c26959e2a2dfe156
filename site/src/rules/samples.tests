// Small eggs for tests to work out by hand.
import ./corridor { Corridor }
import ./egg { Curve, Egg, Outcome, Pen, Grams, Tray, final_day }
import ./weighing

pub fn egg_with(curve: List<Int>, outcome: Outcome = :hatched, id: Int = 1) -> Egg {
  Egg {
    id,
    pen: Pen { number: 1, hen: "Amara", cock: "Bongo" },
    stored_days: 2,
    week_set: 1,
    tray: Tray { incubator: :a, shelf: 1 },
    weights: curve.map(loss => Grams.of(1500 - 1500 * loss / 10_000)),
    curve: curve.map(loss => loss),
    outcome,
  }
}

// An egg that has lost the same amount every day.
pub fn steady_egg(
  pace: Int,
  outcome: Outcome = :hatched,
  age: Int = final_day,
  id: Int = 1,
) -> Egg {
  egg_with(List.filled_by(age + 1, day => day * pace), outcome: outcome, id: id)
}

pub fn in_pen(number: Int) -> Egg {
  Egg { ..steady_egg(35), pen: Pen { number, hen: "Nala", cock: "Rex" } }
}

// Each weighing is a day and its grams, in order.
pub fn weighed(weighings: [(Int, Int)], outcome: Outcome = :hatched, id: Int = 1) -> Egg {
  var weights = List<Grams?>.filled(weighings[weighings.size - 1].0 + 1, none)
  for (day, grams) in weighings { weights[day] = grams }
  Egg { ..egg_with([0], outcome: outcome, id: id), weights, curve: weighing.curve_through(weights) }
}

// Twenty copies of each egg, so that even one chick is enough for a corridor.
pub fn twenty_of_each(eggs: [Egg]) -> List<Egg> { eggs.flat_map(egg => List.filled(20, egg)) }

// A corridor whose edges are the curves of the dampest and the driest chicks.
pub fn corridor_of(eggs: [Egg]) -> Corridor {
  Corridor.find(twenty_of_each(eggs)) else panic("there are chicks")
}

// A corridor that runs from 0.30% to 0.40% a day.
pub fn wedge() -> Corridor { corridor_of([steady_egg(30), steady_egg(40)]) }

// An incubating egg on day 17, whose pace changed a week ago.
pub fn changed_pace(before: Int, since: Int) -> Egg {
  curve = List.filled_by(18, day => before * min(day, 10) + since * max(day - 10, 0))
  egg_with(curve, outcome: :incubating)
}
