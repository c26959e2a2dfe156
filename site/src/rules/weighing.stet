// Turns an egg's weighings into its curve. Between two of them, weight changes in a straight line.
import ./egg { Curve, Day, Grams, Loss, Weights, first_weight }

// Whether `loss` is `lost` out of `whole` to the nearest hundredth of a percent, halves up.
spec fn is_rounded_share(loss: Int, lost: Int, whole: Int) -> Bool {
  -whole < 2 * (loss * whole - 10_000 * lost) <= whole
}

pub spec fn passes_through(curve: [Loss], weights: Weights) -> Bool {
  first = first_weight(weights)
  curve.size == weights.size and every day, weight in weights {
    if weight is some(grams) { is_rounded_share(curve[day], first - grams, first) }
  }
}

// The weights are multiplied by the days between the two weighings, to keep them whole.
spec fn is_on_line(loss: Int, weights: Weights, before: Int, day: Int, after: Int) -> Bool {
  if weights[before] is some(earlier) and weights[after] is some(later) {
    whole = first_weight(weights) * (after - before)
    left = earlier * (after - before) + (later - earlier) * (day - before)
    is_rounded_share(loss, whole - left, whole)
  } else {
    true
  }
}

pub fn never_exceeds_first(weights: Weights) -> Bool {
  weights.all(weight => (weight else 0) <= first_weight(weights))
}

pub fn curve_through(weights: Weights) -> Curve {
  require never_exceeds_first(weights)
  claim passes_through(result, weights)
  claim every day in 0..weights.size {
    every before in 0..day {
      every after in day + 1..weights.size {
        if every between in before + 1..after { weights[between] is none } {
          is_on_line(result[day], weights, before, day, after)
        }
      }
    }
  }

  List.filled_by(weights.size, day => loss_on(weights, day))
}

fn loss_on(weights: Weights, day: Day) -> Loss {
  require day < weights.size
  claim if weights[day] is some(grams) {
    is_rounded_share(result, first_weight(weights) - grams, first_weight(weights))
  }

  claim every before in 0..day {
    every after in day + 1..weights.size {
      if every between in before + 1..after { weights[between] is none } {
        is_on_line(result, weights, before, day, after)
      }
    }
  }

  first = first_weight(weights)
  if weights[day] is some(grams) { return rounded_share(first - grams, first) }
  (before, earlier) = weighing_by(weights, day)
  (after, later) = weighing_from(weights, day)
  whole = first * (after - before)
  rounded_share(whole - earlier * (after - day) - later * (day - before), whole)
}

fn rounded_share(lost: Int, whole: Int) -> Loss {
  require 0 <= lost <= whole and whole > 0
  claim is_rounded_share(result, lost, whole)

  (20_000 * lost + whole) / (2 * whole)
}

// The last weighing that's on `day` or before it.
pub fn weighing_by(weights: Weights, day: Day) -> (Day, Grams) {
  claim result.0 <= day and result.0 < weights.size and weights[result.0] == result.1
  claim every later in result.0 + 1..min(day + 1, weights.size) { weights[later] is none }

  for earlier in reverse 0..min(day + 1, weights.size) {
    if weights[earlier] is some(grams) { return (earlier, grams) }
  }

  panic("day 0 is weighed")
}

// The first weighing that's on `day` or after it.
fn weighing_from(weights: Weights, day: Day) -> (Day, Grams) {
  claim day <= result.0 < weights.size and weights[result.0] == result.1
  claim every earlier in day..result.0 { weights[earlier] is none }

  for later in day..weights.size {
    if weights[later] is some(grams) { return (later, grams) }
  }

  panic("the last day is weighed")
}

// A later weighing never changes a curve up to an earlier one, which is what lets a replay use it.
pub proof fn later_weighings_change_nothing(so_far: Weights, whole: Weights, day: Day) {
  require never_exceeds_first(so_far) and never_exceeds_first(whole)
  require day < so_far.size <= whole.size and every past, weight in so_far { whole[past] == weight }
  claim curve_through(so_far)[day] == curve_through(whole)[day]
}
