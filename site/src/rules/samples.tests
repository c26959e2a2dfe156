// Small eggs for tests to work out by hand.
import ./egg { Curve, Egg, Outcome, Pen, Tray, final_day }

pub fn egg_with(curve: List<Int>, outcome: Outcome = :hatched, id: Int = 1) -> Egg {
  Egg {
    id,
    pen: Pen { number: 1, hen: "Amara", cock: "Bongo" },
    stored_days: 2,
    week_set: 1,
    tray: Tray { incubator: :a, shelf: 1 },
    grams_at_set: 1500,
    curve: curve.map(loss => loss),
    outcome,
  }
}

// An egg that has lost the same amount every day.
pub fn steady_egg(
  pace: Int,
  outcome: Outcome = :hatched,
  age: Int = final_day,
  id: Int = 1,
) -> Egg {
  egg_with(List.filled_by(age + 1, day => day * pace), outcome: outcome, id: id)
}

pub fn in_pen(number: Int) -> Egg {
  Egg { ..steady_egg(35), pen: Pen { number, hen: "Nala", cock: "Rex" } }
}
