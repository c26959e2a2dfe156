// Ready-made sets of boxes, which show a newcomer what boxes are for.
import ./corridor { Corridor }
import ./egg { Day, Egg }
import ./gesture { around, between }
import ./scale { top_loss }
import ./timebox { Timebox, loss_step }

pub table Question | label: Str {
  too_dry          | "Lost too much"
  too_wet          | "Lost too little"
  on_course        | "Stayed on course"
  went_wrong       | "Dried out later"
}

pub fn Question.boxes(self, corridor: Corridor) -> List<Timebox> {
  // A box that went past the last weighings would hold no egg.
  late = min(38, corridor.weighed_until)
  too_dry = between(35, late, around(corridor, 35, 35).high, top_loss)
  match self {
    :too_dry => [too_dry]
    :too_wet => [between(35, late, 0, around(corridor, late, late).low)]
    :on_course => [10, 20, 30, late].map(day => around(corridor, day - 1, day))
    :went_wrong => [around(corridor, 9, 10), too_dry]
  }
}

// A gate lets through every loss on the chart that's within a twentieth of the egg's, and none
// that's a tenth of a percent beyond that.
spec fn is_gate_on(box: Timebox, egg: Egg, day: Int) -> Bool {
  own = egg.curve[day]
  box.first_day == day
    and box.last_day == day
    and (own > top_loss or every loss in 0..=top_loss {
      if box.low <= loss <= box.high {
        20 * ((loss - own).abs() - 10) < own
      } else {
        20 * (loss - own).abs() > own
      }
    })
}

// Gates on an egg's own curve, which catch the eggs that have followed much the same course.
pub fn like(egg: Egg) -> List<Timebox> {
  // The egg itself is always among them, if it's on the chart.
  claim if egg.curve.all(loss => loss <= top_loss) { result.all(box => box.holds(egg)) }

  // The gates are halfway along its curve and at its end.
  spec today = egg.curve.size - 1
  claim result.size == 2
    and is_gate_on(result[0], egg, today / 2)
    and is_gate_on(result[1], egg, today)

  [gate(egg, egg.age() / 2), gate(egg, egg.age())]
}

// It lets through a twentieth of the egg's loss either way, and a little more after rounding.
fn gate(egg: Egg, day: Day) -> Timebox {
  (loss, slack) = (egg.curve[day], egg.curve[day] / 20)
  low = (loss - slack) / loss_step * loss_step
  between(day, day, low, (loss + slack).ceil_div(loss_step) * loss_step)
}
