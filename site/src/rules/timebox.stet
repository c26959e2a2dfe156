// A box drawn over the curves: a run of days, and the losses that are allowed on them.
import ./egg { Day, Egg, Loss }
import ./scale { top_loss }

pub const loss_step = 10

// All four edges are part of the box. One whose days are the same is a gate on a single day.
// Every box is on the chart, with its edges on tenths of a percent, so the numbers on its label and
// in a link are exactly the ones that select eggs.
pub data Timebox { first_day: Day, last_day: Day, low: Loss, high: Loss }
  where first_day <= last_day
    and low <= high <= top_loss
    and low % loss_step == 0
    and high % loss_step == 0

// An egg that hasn't reached the box's last day can't be said to have stayed in it.
pub fn Timebox.holds(self, egg: Egg) -> Bool {
  claim result == (every day in @first_day..=@last_day {
    day < egg.curve.size and @low <= egg.curve[day] <= @high
  })

  if egg.age() < @last_day { return false }
  for day in @first_day..=@last_day {
    if egg.curve[day] < @low or egg.curve[day] > @high { return false }
  }

  true
}

// The chart joins weighings with straight lines, and a held egg's line is inside the box all the
// way, and not just at the weighings. The point here is `step` of `steps` into a day.
pub proof fn stays_inside_between_weighings(
  box: Timebox,
  egg: Egg,
  day: Day,
  step: Size,
  steps: Size,
) {
  require box.holds(egg) and box.first_day <= day < box.last_day and step <= steps

  spec height = egg.curve[day] * (steps - step) + egg.curve[day + 1] * step
  claim box.low * steps <= height <= box.high * steps
}
