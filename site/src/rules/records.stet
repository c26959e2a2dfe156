// Reads a hatchery's own records, which load whole or not at all.
import csv
import ./egg { Egg, final_day }
import ./entry { Entry, Fact, day_heading }
import ./sheet { Fault, Row }
import ./spreadsheet

pub const most_eggs = 5000
const listed_faults = 20

// `ignored` names the columns that the page doesn't know.
pub data Records { eggs: List<Egg>, ignored: List<Text> }

// `faults` are the first in the file, and `unlisted` counts the rest.
pub data Refusal { faults: List<Fault>, unlisted: Size = 0 }

pub fn read(text: Str) -> Records {
  rows = sheet.rows_of(text) catch fault { fail Refusal { faults: [fault] } }
  if rows.is_empty() {
    fail Refusal { faults: [Fault { row: 1, problem: "The file is empty." }] }
  }

  Records { eggs: eggs_under(rows[0], rows[1..]), ignored: unknown_columns(rows[0], rows[1..]) }
}

fn eggs_under(headings: Row, rows: [Row]) -> List<Egg> {
  entries = entries_under(headings, rows)
  faults = heading_faults(headings) + shape_faults(headings, rows) + cell_faults(entries)
  if not faults.is_empty() { fail refusal(headings, faults) }
  entries.map(entry => entry.egg() else panic("a row with no faults is an egg"))
}

fn known_headings() -> List<Text> {
  Fact.all.map(fact => Text(fact.heading)) + List.filled_by(final_day, i => day_heading(i + 1))
}

fn column_of(headings: Row, heading: Str) -> Size? {
  headings.cells.find_where(cell => cell.equals_no_case_ascii(heading))
}

// Some spreadsheets leave off the blank cells at the end of a row.
fn cell_in(row: Row, column: Size?) -> Text {
  if column is some(at) and at < row.cells.size { row.cells[at] } else { "" }
}

fn entries_under(headings: Row, rows: [Row]) -> List<Entry> {
  facts = Fact.all.map(fact => column_of(headings, fact.heading))
  days = List.filled_by(final_day, i => column_of(headings, day_heading(i + 1)))
  rows.map(row => Entry {
    row: row.number,
    facts: facts.map(column => cell_in(row, column)),
    days: days.map(column => cell_in(row, column)),
  })
}

// A column with neither a heading nor anything in it is only a spreadsheet's padding.
fn unknown_columns(headings: Row, rows: [Row]) -> List<Text> {
  known = known_headings()
  var names = List<Text>()
  for column, heading in headings.cells {
    if heading.is_empty() {
      if rows.any(row => cell_in(row, column) != "") {
        names.push("column {column + 1} (no heading)")
      }
    } else if not known.any(name => name.equals_no_case_ascii(heading)) and not names.has(heading) {
      names.push(heading)
    }
  }

  names
}

fn heading_faults(headings: Row) -> List<Fault> {
  var faults = List<Fault>()
  for heading in known_headings() {
    times = headings.cells.count(cell => cell.equals_no_case_ascii(heading))
    if times > 1 {
      faults.push(Fault { row: headings.number, heading, problem: "This column is repeated." })
    } else if times == 0 and Fact.all.any(fact => fact.heading == heading) {
      faults.push(Fault { row: headings.number, heading, problem: "This column is missing." })
    }
  }

  faults
}

fn shape_faults(headings: Row, rows: [Row]) -> List<Fault> {
  var faults = List<Fault>()
  if rows.is_empty() {
    faults.push(Fault {
      row: headings.number + 1,
      problem: "There are no eggs under the headings.",
    })
  }

  if rows.get(most_eggs) is some(row) {
    problem =
      "The file has {rows.size.with_commas()} eggs, and the most is {most_eggs.with_commas()}."
    faults.push(Fault { row: row.number, problem })
  }

  // A stray comma would have pushed this row's weights under the wrong days.
  for row in rows {
    if row.cells.size > headings.cells.size
        and row.cells[headings.cells.size..].any(cell => cell != "") {
      faults.push(Fault { row: row.number, problem: "It has more cells than there are headings." })
    }
  }

  faults
}

fn cell_faults(entries: [Entry]) -> List<Fault> {
  entries.flat_map(entry => entry.faults())
    + repeated_eggs(entries)
    + other_names(entries, :hen)
    + other_names(entries, :cock)
}

fn repeated_eggs(entries: [Entry]) -> List<Fault> {
  var first_rows = Map<Int, Int>(), faults = List<Fault>()
  for entry in entries {
    id = entry.id() else continue
    if first_rows.get(id) is some(row) {
      problem = "Egg {id} is already in row {row}."
      faults.push(Fault { row: entry.row, heading: Fact.egg.heading, problem })
    } else {
      first_rows[id] = entry.row
    }
  }

  faults
}

// The rows that give their pen another hen, or another cock, than its first row did.
fn other_names(entries: [Entry], parent: Fact) -> List<Fault> {
  var firsts = Map<Int, (Text, Int)>(), faults = List<Fault>()
  for entry in entries {
    (pen, name) = (entry.pen_number() else continue, entry.cell(parent))
    if name.is_empty() { continue }
    if firsts.get(pen) is some((first, row)) {
      if name == first { continue }
      problem = "It’s “{name}”, but pen {pen} has “{first}” in row {row}."
      faults.push(Fault { row: entry.row, heading: parent.heading, problem })
    } else {
      firsts[pen] = (name, entry.row)
    }
  }

  faults
}

// Puts the faults in the spreadsheet's order. A missing column is listed once, and not in each row.
fn refusal(headings: Row, faults: [Fault]) -> Refusal {
  columns = Map.of(known_headings(), heading => (heading, column_of(headings, heading)))
  var placed = List<(Int, Int, Fault)>()
  for fault in faults {
    column = columns.get(fault.heading) else some(0)
    if column is none and fault.row != headings.number { continue }
    placed.push((fault.row, column else headings.cells.size, fault))
  }

  placed.sort_by(((row, column, _)) => (row, column))
  listed = min(placed.size, listed_faults)
  Refusal { faults: placed[..listed].map(it => it.2), unlisted: placed.size - listed }
}

// Writes a file that `read` gives the same eggs from, with a column for each day that's used.
pub fn write(eggs: [Egg]) -> Text {
  days = List
    .filled_by(final_day, i => i + 1)
    .filter(day => eggs.any(egg => weight_cell(egg, day) != ""))
  var file = csv.Writer.for_programs(',')
  file.write_row(Fact.all.map(fact => Text(fact.heading)) + days.map(day_heading))
  for egg in eggs {
    file.write_row(spreadsheet.facts(egg) + days.map(day => weight_cell(egg, day)))
  }

  file.take_text()
}

fn weight_cell(egg: Egg, day: Int) -> Text {
  if egg.weights.get(day) is some(some(grams)) { "{grams}" } else { "" }
}
