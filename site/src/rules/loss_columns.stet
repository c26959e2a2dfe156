// The corridor panel's chart of hatch rates, with the finished eggs in columns by their loss at day
// 40.
import ./breakdown
import ./egg { Egg, final_day }
import ./ending { carried_loss, has_ending }
import ./scale
import ./tally { Tally }

// The columns of final loss run from 6% to 24%, two points at a time.
const least_loss = 600
const column_width = 200
const column_count = 9
const most_loss = least_loss + column_width * column_count

// The first and last columns also take whatever is beyond them. An egg with no ending is in none.
fn column_of(egg: Egg) -> Int {
  if not has_ending(egg) { return -1 }
  ((carried_loss(egg, final_day) - least_loss) / column_width).clamp(0, column_count - 1)
}

spec fn is_in_column(loss: Int, column: Int) -> Bool {
  (column == 0 or loss >= 600 + 200 * column) and (column == 8 or loss < 800 + 200 * column)
}

fn by_final_loss(eggs: [Egg]) -> List<Tally> {
  claim result.sum(tally => tally.set) == eggs.count(has_ending)
  claim every column in 0..9 {
    result[column] == Tally.of(
      eggs.filter(has_ending).filter(egg => is_in_column(carried_loss(egg, final_day), column))
    )
  }

  breakdown.split(eggs.filter(has_ending), column_count, column_of)
}

// `label` goes under the column, and `range` in its tip.
pub data LossColumn { tally: Tally, label: Text, range: Text }

// The first and last columns say so when they've taken a loss that's beyond them.
pub fn columns_of(eggs: [Egg]) -> List<LossColumn> {
  tallies = by_final_loss(eggs)
  losses = eggs.filter(has_ending).map(egg => carried_loss(egg, final_day))
  List.filled_by(column_count, column => {
    (tally, from) = (tallies[column], (least_loss + column * column_width) / 100)
    to = from + column_width / 100
    if column == 0 and losses.any(loss => loss < least_loss) {
      LossColumn { tally, label: "≤{from}%", range: "Under {to}%" }
    } else if column == column_count - 1 and losses.any(loss => loss > most_loss) {
      LossColumn { tally, label: "{from}%", range: "{from}% or more" }
    } else {
      LossColumn { tally, label: "{from}%", range: "{from}–{to}%" }
    }
  })
}

// How far across the chart a loss is, in percent. It stops at the ends, though the corridor may
// not.
pub fn place_of(loss: Int) -> F64 {
  scale.length(loss.clamp(least_loss, most_loss) - least_loss, most_loss - least_loss)
}
