// Where days and losses fall on a chart. Places are percentages of its width and height, so that
// it can be drawn at any size.
import ./corridor { Band }
import ./egg { final_day }

// The top of the chart. No made-up egg loses more than this, but a real one may.
pub const top_loss = 2400

pub fn across(day: Int) -> F64 { 100.0 * F64(day) / F64(final_day) }

pub fn up(loss: Int) -> F64 { 100.0 * F64(loss) / F64(top_loss) }

// The length of a bar for `count`, where `longest` would fill its track.
pub fn length(count: Int, longest: Int) -> F64 {
  if longest == 0 { 0.0 } else { (100.0 * F64(count) / F64(longest)).round_to(1) }
}

// The points of an SVG polyline, in days and losses.
pub fn points(losses: [Int], first_day: Int = 0) -> Text {
  List.filled_by(losses.size, i => "{first_day + i},{losses[i]}").join(" ")
}

// The points of a polygon that runs out along the bands' low edges and back along their high ones.
pub fn outline(bands: [Band]) -> Text {
  high_edge = List.filled_by(bands.size, day => "{day},{bands[day].high}")
  points(bands.map(band => band.low)) + " " + high_edge.reversed().join(" ")
}

expect length(1, 3) == 33.3 and length(0, 0) == 0.0
expect points([700, 735], first_day: 20) == "20,700 21,735"
expect outline([Band { low: 0, high: 0 }, Band { low: 30, high: 40 }]) == "0,0 1,30 1,40 0,0"
