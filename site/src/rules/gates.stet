// The boxes behind "See how eggs like this one did". A gate is a box on a single day.
import ./egg { Day, Egg }
import ./gesture { between }
import ./scale { top_loss }
import ./timebox { Timebox, loss_step }

// A gate lets through every loss on the chart that's within a twentieth of the egg's, and none
// that's a tenth of a percent beyond that.
spec fn is_gate_on(box: Timebox, egg: Egg, day: Int) -> Bool {
  own = egg.curve[day]
  box.first_day == day
    and box.last_day == day
    and (own > top_loss or every loss in 0..=top_loss {
      if box.low <= loss <= box.high {
        20 * ((loss - own).abs() - 10) < own
      } else {
        20 * (loss - own).abs() > own
      }
    })
}

// Gates on an egg's own curve, which catch the eggs that have followed much the same course.
pub fn like(egg: Egg) -> List<Timebox> {
  // The egg itself is always among them, if it's on the chart.
  claim if egg.curve.all(loss => loss <= top_loss) { result.all(box => box.holds(egg)) }

  // The gates are halfway along its curve and at its end.
  spec today = egg.curve.size - 1
  claim result.size == 2
    and is_gate_on(result[0], egg, today / 2)
    and is_gate_on(result[1], egg, today)

  [gate(egg, egg.age() / 2), gate(egg, egg.age())]
}

// It lets through a twentieth of the egg's loss either way, and a little more after rounding.
fn gate(egg: Egg, day: Day) -> Timebox {
  (loss, slack) = (egg.curve[day], egg.curve[day] / 20)
  low = (loss - slack) / loss_step * loss_step
  between(day, day, low, (loss + slack).ceil_div(loss_step) * loss_step)
}
