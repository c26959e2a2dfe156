// CSV makes one cell of all that's between two stray quote marks, such as dittos, and the rows in
// there would be lost without a word. A cell that may be like that is a runaway.
import ./grid { Grid, Row, count_of }

pub data Runaway { row: Int, position: Size }

// This looks at a cell with its spaces, since the line break, or some of the tabs, may be at an
// end.
fn is_runaway(cell: Str, file: Grid) -> Bool {
  separators = file.headings.cells.size - 1

  // Nearly every cell is too short to need a closer look.
  if cell.size <= separators { return false }
  (cell.has('\n') or cell.has('\r')) and count_of(file.separator, cell) >= separators
}

pub fn runaways_in(file: Grid) -> List<Runaway> {
  runaways_along(file.headings, file) + file.rows.flat_map(row => runaways_along(row, file))
}

fn runaways_along(row: Row, file: Grid) -> List<Runaway> {
  var found = List<Runaway>()
  for position, cell in row.cells {
    if is_runaway(cell, file) { found.push(Runaway { row: row.number, position }) }
  }

  found
}

// The headings, without any rows that they've swallowed.
pub fn headings_as_typed(file: Grid) -> List<Text> {
  var headings = file.headings.texts()
  for runaway in runaways_along(file.headings, file) {
    headings[runaway.position] = Text(headings[runaway.position].cut('\n').0.cut('\r').0)
  }

  headings
}
