// Makes slips all over a good file, as someone who edits it by hand might.
import ./files { the_nine }
import ./records

// Each row has all its cells, and some of those are blank.
const good_rows: List<Text> = [
  "{the_nine},Notes,Day 7,Day 14,Day 20,Vet",
  "1,Hatched,1,Nala,Rex,3,1,D7,1000,chipped,975,951,930,Ann",
  "2,,2,Zuri,Max,3,1,D7,1000,,975,951,,",
  "3,Infertile,3,Cleo,Kito,3,1,D7,1000,,,,,",
  "4,,4,Dot,Tau,3,1,D7,1000,,,951,930,",
]

fn good_cells() -> List<List<Text>> {
  good_rows.map(row => row.split(',').list().map(cell => Text(cell)))
}

fn is_refused(cells: [List<Text>], separator: Str, line_end: Str) -> Bool {
  _ = records.read(cells.map(row => row.join(separator)).join(line_end)) catch _ { return true }
  false
}

test "no egg is lost between two stray quote marks, wherever they are" {
  set_time_limit(120s)
  (separator, line_end) = (each(",", ";", "\t"), each("\n", "\r\n", "\r"))
  expect not is_refused(good_cells(), separator, line_end)
  (upper, lower) = each((1, 2), (1, 3), (3, 4))
  for first in 0..14 {
    for second in 0..14 {
      var cells = good_cells()
      cells[upper][first] = `"`
      cells[lower][second] = `"`
      expect (first, second, is_refused(cells, separator, line_end)) == (first, second, true)
    }
  }
}

test "no weight is moved to another day by a doubled separator, wherever it is" {
  (separator, line_end) = (each(",", ";", "\t"), each("\n", "\r\n", "\r"))
  for row in 1..=4 {
    for column in 0..=14 {
      var cells = good_cells()
      cells[row].insert(column, "")
      expect (row, column, is_refused(cells, separator, line_end)) == (row, column, true)
    }
  }
}
