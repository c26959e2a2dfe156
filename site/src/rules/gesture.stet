// How a drag or a key reshapes a box. Boxes snap to whole days and to tenths of a percent.
import ./corridor { Corridor }
import ./egg { Day, final_day }
import ./scale { top_loss }
import ./timebox { Timebox, loss_step }

// A place on the chart, or beyond its edges.
pub data Point { day: F64, loss: F64 }

// `x` and `y` are pixels from the top left of a chart that's `width` by `height`.
pub fn Point.at(x: F64, y: F64, width: F64, height: F64) -> Point {
  Point { day: x / width * F64(final_day), loss: (1.0 - y / height) * F64(top_loss) }
}

fn nearest_day(day: F64) -> Int { day.round().to_int_clamped(-final_day, final_day) }

fn nearest_step(loss: F64) -> Int {
  steps = top_loss / loss_step
  loss_step * (loss / F64(loss_step)).round().to_int_clamped(-steps, steps)
}

// A day or a loss that's past an end of its axis is taken to be at that end.
spec fn on_axis(value: Int, end: Int) -> Int {
  if value < 0 { 0 } else if value > end { end } else { value }
}

// The box between two corners, which may come in any order and are kept on the chart.
pub fn between(day: Int, other_day: Int, loss: Int, other_loss: Int) -> Timebox {
  proved require loss % loss_step == 0 and other_loss % loss_step == 0
  claim never panics
  spec days = (on_axis(day, final_day), on_axis(other_day, final_day))
  spec losses = (on_axis(loss, top_loss), on_axis(other_loss, top_loss))
  claim days == (result.first_day, result.last_day) or days == (result.last_day, result.first_day)
  claim losses == (result.low, result.high) or losses == (result.high, result.low)

  Timebox {
    first_day: min(day, other_day).clamp(0, final_day),
    last_day: max(day, other_day).clamp(0, final_day),
    low: min(loss, other_loss).clamp(0, top_loss),
    high: max(loss, other_loss).clamp(0, top_loss),
  }
}

// A box from the corridor's floor on one day to its ceiling on a later one.
pub fn around(corridor: Corridor, first_day: Day, last_day: Day) -> Timebox {
  (low, high) = (corridor.on(first_day).low, corridor.on(last_day).high)
  between(first_day, last_day, low / loss_step * loss_step, high.ceil_div(loss_step) * loss_step)
}

const starting_days: List<Int> = [12, 18, 24, 30, 36]

spec fn are_days_free(boxes: [Timebox], first_day: Int, last_day: Int) -> Bool {
  every box in boxes { box.last_day < first_day or box.first_day > last_day }
}

// A box that's added without a pointer sits on the corridor, where most eggs are. If there's no
// corridor, it's as tall as the chart.
pub fn next_box(corridor: Corridor?, boxes: [Timebox]) -> Timebox {
  // It covers no other box, as long as one of its usual places is free.
  claim if any day in starting_days { are_days_free(boxes, day, day + 3) } {
    are_days_free(boxes, result.first_day, result.last_day)
  }

  least_crowded = starting_days.min_by(day => {
    boxes.count(box => box.first_day <= day + 3 and day <= box.last_day)
  })

  first_day = least_crowded else panic("there are starting days")
  known = corridor else return between(first_day, first_day + 3, 0, top_loss)
  around(known, first_day, first_day + 3)
}

// A box that's pushed against the chart's edge stops there, and keeps its size.
pub fn moved(box: Timebox, days: Int, loss: Int) -> Timebox {
  proved require loss % loss_step == 0
  claim never panics
  claim result.last_day - result.first_day == box.last_day - box.first_day
  claim result.high - result.low == box.high - box.low

  // It goes as far as it was asked to, unless that would take it off the chart.
  claim result.first_day == box.first_day + days
    or (box.first_day + days < 0 and result.first_day == 0)
    or (box.last_day + days > final_day and result.last_day == final_day)
  claim result.low == box.low + loss
    or (box.low + loss < 0 and result.low == 0)
    or (box.high + loss > top_loss and result.high == top_loss)

  across = days.clamp(-box.first_day, final_day - box.last_day)
  up = loss.clamp(-box.low, top_loss - box.high)
  Timebox {
    first_day: box.first_day + across,
    last_day: box.last_day + across,
    low: box.low + up,
    high: box.high + up,
  }
}

// Moves the right and top edges, which stop when they meet the other two.
pub fn stretched(box: Timebox, days: Int, loss: Int) -> Timebox {
  proved require loss % loss_step == 0
  claim result.first_day == box.first_day and result.low == box.low
  claim result.last_day == max(on_axis(box.last_day + days, final_day), box.first_day)
  claim result.high == max(on_axis(box.high + loss, top_loss), box.low)

  last_day = max(box.last_day + days, box.first_day)
  between(box.first_day, last_day, box.low, max(box.high + loss, box.low))
}

// The parts of a box's outline that can be dragged, and the edges that each one moves.
pub table Handle | moves_first: Bool | moves_last: Bool | moves_low: Bool | moves_high: Bool {
  left           | true              | false            | false           | false
  right          | false             | true             | false           | false
  bottom         | false             | false            | true            | false
  top            | false             | false            | false           | true
  bottom_left    | true              | false            | true            | false
  bottom_right   | false             | true             | true            | false
  top_left       | true              | false            | false           | true
  top_right      | false             | true             | false           | true
}

pub type Grip = new_box | whole(Timebox) | handle(Timebox, Handle)

// The box that a drag has made so far. An edge that's dragged past its opposite swaps with it.
pub fn dragged(grip: Grip, from: Point, to: Point) -> Timebox {
  (day, loss) = (nearest_day(to.day), nearest_step(to.loss))
  match grip {
    :new_box => between(nearest_day(from.day), day, nearest_step(from.loss), loss)
    :whole(box) => moved(box, nearest_day(to.day - from.day), nearest_step(to.loss - from.loss))
    :handle(box, handle) => between(
      if handle.moves_first { day } else { box.first_day },
      if handle.moves_last { day } else { box.last_day },
      if handle.moves_low { loss } else { box.low },
      if handle.moves_high { loss } else { box.high },
    )
  }
}

pub type Edge = first_day | last_day | low | high

// Sets one edge to a day or a percentage that was typed. If that's past the opposite edge, it takes
// that one along, so a range can be retyped from either end.
pub fn typed(box: Timebox, edge: Edge, number: F64) -> Timebox {
  (day, loss) = (nearest_day(number), nearest_step(100.0 * number))
  match edge {
    :first_day => between(day, max(day, box.last_day), box.low, box.high)
    :last_day => between(min(day, box.first_day), day, box.low, box.high)
    :low => between(box.first_day, box.last_day, loss, max(loss, box.high))
    :high => between(box.first_day, box.last_day, min(loss, box.low), loss)
  }
}
