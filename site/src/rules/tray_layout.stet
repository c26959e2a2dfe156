// Where each egg lies in its tray's drawing.
import ./egg { Egg }

const usual_columns = 12

pub data Spot { egg: Egg, column: Int, row: Int }
pub data Layout { spots: List<Spot>, columns: Int, rows: Int }

// Each week's eggs start a row, and run on into more if they need to.
pub fn lay_out(eggs: [Egg]) -> Layout {
  // A crowded tray gets longer rows, so that its drawing doesn't grow too tall.
  columns = max(usual_columns, F64(2 * eggs.size).sqrt().to_int_clamped(0, eggs.size))
  var spots = List<Spot>(), column = 0, row = 0
  for egg in eggs.sorted_by(egg => egg.week_set) {
    if spots.last() is some(last) and (column == columns or last.egg.week_set != egg.week_set) {
      (column, row) = (0, row + 1)
    }

    spots.push(Spot { egg, column, row })
    column += 1
  }

  Layout { spots, columns, rows: row + 1 }
}
