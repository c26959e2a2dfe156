// Splits a CSV file, as a spreadsheet saves it, into the rows that the spreadsheet showed.
import csv
import unicode

// `number` is the one beside the row in a spreadsheet. The cells have no spaces around them.
// `runaways` are the columns whose cells may have swallowed the rows below.
pub data Row { number: Int, cells: List<Text>, runaways: List<Size> }

// `heading` is empty if the fault isn't in any one column.
pub data Fault { row: Int, heading: Text = "", problem: Text }

pub fn Fault.place(self) -> Text {
  if @heading.is_empty() { "Row {@row}" } else { "Row {@row}, {@heading}" }
}

// What Windows-1252 has for the bytes 0x80 to 0x9f. Its others are the same as Latin-1's.
const windows_signs = "€\u{81}‚ƒ„…†‡ˆ‰Š‹Œ\u{8d}Ž\u{8f}\u{90}‘’“”•–—˜™š›œ\u{9d}žŸ"

// Excel's plain "CSV" isn't UTF-8, and is taken to be Windows-1252. A workbook gives none.
pub fn text_of(bytes: [u8]) -> Text? {
  if bytes.has(0) { return none }
  if bytes.utf8() is some(text) { return Text(text) }
  signs = windows_signs.chars.list()
  var text = ""
  for byte in bytes {
    text.push_char(if byte is 0x80..=0x9f { signs[byte - 0x80] } else { Char(byte) })
  }

  text
}

fn count_of(separator: csv.Separator, text: Str) -> Size {
  text.bytes.count(byte => byte == separator)
}

// All that's between two stray quote marks becomes one cell. `cell` mustn't have been trimmed,
// since that line break, or some of those tabs, may be at either end of it.
fn could_hold_a_row(cell: Str, separator: csv.Separator, heading_count: Size) -> Bool {
  (cell.has('\n') or cell.has('\r')) and count_of(separator, cell) >= heading_count - 1
}

// Leaves out blank rows. The first of the rest has the headings, which should include `wanted`.
pub fn rows_of(text: Str, wanted: [Str]) -> List<Row> { split(text, separator_of(text, wanted)) }

// Where decimals have commas, a spreadsheet puts semicolons between cells.
const separators: List<csv.Separator> = [',', ';', '\t', '|']

// A heading or a note may have any punctuation, so the separator is the one that gives the most of
// the wanted headings. If their row can't be read at all, the commonest explains the fault best.
fn separator_of(text: Str, wanted: [Str]) -> csv.Separator {
  separators.first_where(it => count_found(text, it, wanted) == wanted.size)
    else separators.max_by(it => (count_found(text, it, wanted), count_of(it, text)))
    else panic("there are separators")
}

fn count_found(text: Str, separator: csv.Separator, wanted: [Str]) -> Size {
  // Even its first row costs a pass over the whole text, to repair it.
  if not text.has(separator) { return 0 }
  top = split(text, separator, most_rows: 1) catch _ { return 0 }
  headings = top.first() else return 0
  wanted.count(name => headings.cells.any(cell => cell.equals_no_case_ascii(name)))
}

fn split(text: Str, separator: csv.Separator, most_rows: Int = Int.max_value()) -> List<Row> {
  strict =
    csv.repair(text, separator, csv.Leniency { quotes: :allow_bare, trim_around_quotes: true })
  var reader = csv.reader(strict, separator), rows = List<Row>()
  while rows.size < most_rows {
    has_row = reader.next() catch error {
      fail Fault { row: reader.row_number, problem: "It isn’t CSV: {error.kind.message()}." }
    }

    if not has_row { break }
    cells = reader.row.map(cell => Text(unicode.trim(cell)))
    if cells.all(cell => cell.is_empty()) { continue }
    heading_count = if rows.is_empty() { cells.size } else { rows[0].cells.size }
    var runaways = List<Size>()
    for column, cell in reader.row {
      if could_hold_a_row(cell, separator, heading_count) { runaways.push(column) }
    }

    rows.push(Row { number: reader.row_number, cells, runaways })
  }

  rows
}
