// What's wrong with a file that's refused, and the order in which the farmer is told.
import ./columns { Column }

const listed_faults = 20

// It has no column if it's about its row as a whole.
pub data Fault { row: Int, column: Column? = none, problem: Text }

pub fn Fault.place(self) -> Text {
  if @column is some(column) { "Row {@row}, {column.name}" } else { "Row {@row}" }
}

// Within a row, they go from left to right, and then come the columns that are missing.
fn Fault.order(self) -> (Int, Int) {
  column = @column else return (@row, 0)
  (@row, column.listed_at else Int.max_value())
}

// `faults` are the first in the file, and `unlisted` counts the rest.
pub data Refusal { faults: List<Fault>, unlisted: Size = 0 }

pub fn Refusal.of(take faults: List<Fault>) -> Refusal {
  faults.sort_by(fault => fault.order())
  listed = min(faults.size, listed_faults)
  Refusal { faults: faults[..listed], unlisted: faults.size - listed }
}
