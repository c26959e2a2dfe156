// Saves the same eggs in each way that a spreadsheet might, with awkward columns beside them.
import ./files { the_nine }
import ./records

table Piece | text: Str {
  word      | "note"
  comma     | ","
  semicolon | ";"
  tab       | "\t"
  bar       | "|"
  quote     | "\""
  lf        | "\n"
  cr        | "\r"
  space     | " "
}

// This is too short to have as many separators as the headings do.
type Cell = List<Piece> where it.size <= 8
type Place = Int where 0 <= it <= 10

data Column { place: Place, heading: Cell, first: Cell, second: Cell }
data Habits { has_mark: Bool, quotes_all: Bool, has_blank_rows: Bool, ends_last_row: Bool }

const good_rows: List<Text> = [
  "{the_nine},Day 40",
  "1,Hatched,12,Nala,Rex,3,1,D7,1000,860",
  "2,,7,Zuri,Max,0,2,A1,1500,",
]

fn saved(rows: [List<Text>], separator: Str, line_end: Str, habits: Habits) -> Text {
  lines = rows.map(row => {
    cells = row.map(cell => {
      is_quoted = habits.quotes_all or [separator, "\"", "\n", "\r"].any(it => cell.contains(it))
      if is_quoted { "\"{cell.replace("\"", "\"\"")}\"" } else { cell }
    })

    blank = if habits.has_blank_rows { "{separator.repeat(row.size - 1)}{line_end}" } else { "" }
    "{blank}{cells.join(separator)}"
  })

  mark = if habits.has_mark { "\u{feff}" } else { "" }
  "{mark}{lines.join(line_end)}{if habits.ends_last_row { line_end } else { "" }}"
}

test "a good file loads all its eggs, whatever its separator, line ends and other columns" (
  columns: List<Column>,
  habits: Habits,
) {
  eggs = records.read(good_rows.join("\n")).eggs
  expect eggs.map(egg => egg.id) == [1, 2]

  var rows = good_rows.map(row => row.split(',').list().map(cell => Text(cell)))
  for column in columns {
    for row, cell in [column.heading, column.first, column.second] {
      rows[row].insert(column.place, cell.map(piece => Text(piece.text)).join(""))
    }
  }

  for separator in [",", ";", "\t"] {
    for line_end in ["\n", "\r\n", "\r"] {
      expect records.read(saved(rows, separator, line_end, habits)).eggs == eggs
    }
  }
}
