// Where each egg lies in its tray's drawing.
import ./egg { Egg }

const usual_columns = 12

pub data Spot { egg: Egg, column: Int, row: Int }
pub data Layout { spots: List<Spot>, columns: Int, rows: Int }

// The eggs fill the rows in order of week, so a tray is no taller for spanning many weeks.
pub fn lay_out(eggs: [Egg]) -> Layout {
  // Each egg is drawn once, in order of week, and never over another.
  claim is_permutation(result.spots.map(spot => spot.egg), eggs)
  claim every i in 1..eggs.size {
    result.spots[i - 1].egg.week_set <= result.spots[i].egg.week_set
  }

  claim every i, spot in result.spots {
    0 <= spot.column < result.columns
      and 0 <= spot.row < result.rows
      and spot.row * result.columns + spot.column == i
  }

  // Every row but the last is full.
  claim result.columns >= 12 and (result.rows - 1) * result.columns < eggs.size

  // A crowded tray gets longer rows, so that its drawing doesn't grow too tall.
  columns = max(usual_columns, F64(2 * eggs.size).sqrt().to_int_clamped(0, eggs.size))
  ordered = eggs.sorted_by(egg => egg.week_set)
  spots =
    List.filled_by(eggs.size, i => Spot { egg: ordered[i], column: i % columns, row: i / columns })

  Layout { spots, columns, rows: eggs.size.ceil_div(columns) }
}
