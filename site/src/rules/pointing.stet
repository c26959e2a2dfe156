// Finds the curve that the pointer is on.
import ./egg { Egg, final_day }
import ./gesture { Point }

// The height of an egg's line partway through a day, which is none where it has no line.
fn height_at(egg: Egg, day: F64) -> F64? {
  if day < 0.0 or day > F64(egg.age()) { return none }
  before = day.floor().to_int_clamped(0, final_day)
  after = min(before + 1, egg.age())
  F64(egg.curve[before]) + F64(egg.curve[after] - egg.curve[before]) * (day - F64(before))
}

// The id of the egg whose line passes closest above or below the point, if one is within `reach`.
pub fn nearest(eggs: [Egg], point: Point, reach: F64) -> Int? {
  var found: Int? = none, least_gap = reach
  for egg in eggs {
    gap = ((height_at(egg, point.day) else continue) - point.loss).abs()
    if gap <= least_gap { (found, least_gap) = (some(egg.id), gap) }
  }

  found
}
