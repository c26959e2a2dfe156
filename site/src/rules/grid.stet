// Splits a CSV file, as a spreadsheet saves it, into the rows that the spreadsheet showed.
import csv
import unicode

// `number` is the one beside the row in a spreadsheet. The cells still have any spaces around them.
pub data Row { number: Int, cells: List<Text> }

// A cell without its spaces. Some spreadsheets leave off the blank cells at the end of a row.
pub fn Row.text_at(self, position: Size?) -> Text {
  if position is some(at) and at < @cells.size { unicode.trim(@cells[at]) } else { "" }
}

pub fn Row.texts(self) -> List<Text> { List.filled_by(@cells.size, at => @text_at(at)) }

pub data Grid { headings: Row, rows: List<Row>, separator: csv.Separator }

pub data NotCsv { row: Int, reason: Text }

// What Windows-1252 has for the bytes 0x80 to 0x9f. Its others are the same as Latin-1's.
const windows_signs = "€\u{81}‚ƒ„…†‡ˆ‰Š‹Œ\u{8d}Ž\u{8f}\u{90}‘’“”•–—˜™š›œ\u{9d}žŸ"

// Excel's plain "CSV" isn't UTF-8, and is taken to be Windows-1252. A workbook gives none.
pub fn text_of(bytes: [u8]) -> Text? {
  if bytes.has(0) { return none }
  if bytes.utf8() is some(text) { return Text(text) }
  signs = windows_signs.chars.list()
  var text = ""
  for byte in bytes {
    text.push_char(if byte is 0x80..=0x9f { signs[byte - 0x80] } else { Char(byte) })
  }

  text
}

pub fn count_of(separator: csv.Separator, text: Str) -> Size {
  text.bytes.count(byte => byte == separator)
}

// Leaves out blank rows. The first of the rest has the headings, which should include `wanted`.
// There's no grid if every row is blank.
pub fn Grid.read(text: Str, wanted: [Str]) -> Grid? {
  separator = separator_of(text, wanted)
  var rows = split(text, separator)
  if rows.is_empty() { return none }
  headings = rows.remove(0)
  Grid { headings, rows, separator }
}

// Where decimals have commas, a spreadsheet puts semicolons between cells.
const separators: List<csv.Separator> = [',', ';', '\t', '|']

// A heading or a note may have any punctuation, so the separator is the one that gives the most of
// the wanted headings. If their row can't be read at all, the commonest explains the fault best.
fn separator_of(text: Str, wanted: [Str]) -> csv.Separator {
  separators.first_where(it => count_found(text, it, wanted) == wanted.size)
    else separators.max_by(it => (count_found(text, it, wanted), count_of(it, text)))
    else panic("there are separators")
}

fn count_found(text: Str, separator: csv.Separator, wanted: [Str]) -> Size {
  // Even its first row costs a pass over the whole text, to repair it.
  if not text.has(separator) { return 0 }
  top = split(text, separator, most_rows: 1) catch _ { return 0 }
  headings = (top.first() else return 0).texts()
  wanted.count(name => headings.any(cell => cell.equals_no_case_ascii(name)))
}

fn split(text: Str, separator: csv.Separator, most_rows: Int = Int.max_value()) -> List<Row> {
  strict =
    csv.repair(text, separator, csv.Leniency { quotes: :allow_bare, trim_around_quotes: true })
  var reader = csv.reader(strict, separator), rows = List<Row>()
  while rows.size < most_rows {
    has_row = reader.next() catch error {
      fail NotCsv { row: reader.row_number, reason: "{error.kind.message()}" }
    }

    if not has_row { break }
    if reader.row.all(cell => unicode.trim(cell).is_empty()) { continue }
    rows.push(Row { number: reader.row_number, cells: reader.row.map(cell => Text(cell)) })
  }

  rows
}
