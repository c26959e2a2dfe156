// Reads a hatchery's own records, which load whole or not at all.
import ./egg { Egg, final_day }
import ./entry { Entry, is_egg_of, is_good }
import ./fact { Fact, day_heading }
import ./grid { Fault, Grid, Row }
import ./stray_quotes { Runaway }

pub const most_eggs = 5000
const listed_faults = 20

// `ignored` names the columns that the page doesn't know.
pub data Records { eggs: List<Egg>, ignored: List<Text> }

// `faults` are the first in the file, and `unlisted` counts the rest.
pub data Refusal { faults: List<Fault>, unlisted: Size = 0 }

pub fn read(text: Str) -> Records {
  file = grid_of(text)
  Records { eggs: eggs_under(file, stray_quotes.runaways_in(file)), ignored: unknown_columns(file) }
}

// Reads a file that the page wrote. That has no runaways, however much a name may look like a row.
pub fn read_back(text: Str) -> List<Egg> { eggs_under(grid_of(text), []) }

fn grid_of(text: Str) -> Grid {
  file = Grid.read(text, Fact.all.map(fact => fact.heading)) catch fault {
    fail Refusal { faults: [fault] }
  }

  file else fail Refusal { faults: [Fault { row: 1, problem: "The file is empty." }] }
}

spec fn has_each_egg_once(entries: [Entry]) -> Bool {
  every later in 0..entries.size {
    every earlier in 0..later {
      entries[later].id() is none or entries[later].id() != entries[earlier].id()
    }
  }
}

spec fn has_one_name_to_a_pen(entries: [Entry], parent: Fact) -> Bool {
  every a in entries {
    every b in entries {
      if a.pen_number() is not none and a.pen_number() == b.pen_number() {
        a.cell(parent).size == 0 or b.cell(parent).size == 0 or a.cell(parent) == b.cell(parent)
      }
    }
  }
}

fn eggs_under(file: Grid, runaways: [Runaway]) -> List<Egg> {
  spec given = entries_under(file.headings, file.rows)

  // Every row becomes exactly one egg, or none does.
  claim if succeeds {
    result.size == file.rows.size and every i, egg in result { is_egg_of(egg, given[i]) }
  }

  // Every cell of a file that loads is under a heading, so none has been pushed along its row.
  claim if succeeds {
    every row in file.rows { row.cells.size <= file.headings.cells.size }
  }

  // A file is refused only if it breaks a rule.
  claim succeeds
    == (heading_faults(file.headings).is_empty()
      and 1 <= file.rows.size <= 5000
      and runaways.is_empty()
      and (every row in file.rows { row.cells.size <= file.headings.cells.size })
      and (every entry in given { is_good(entry) })
      and has_each_egg_once(given)
      and has_one_name_to_a_pen(given, :hen)
      and has_one_name_to_a_pen(given, :cock))

  // The page finds an egg by its number, and names a pen's parents from any one of its eggs.
  claim if succeeds {
    every i, a in result {
      every j, b in result {
        (i == j or a.id != b.id) and (a.pen.number != b.pen.number or a.pen == b.pen)
      }
    }
  }

  entries = entries_under(file.headings, file.rows)
  names = stray_quotes.headings_as_typed(file)
  faults = heading_faults(file.headings)
    + runaway_faults(names, runaways)
    + shape_faults(file.headings, file.rows)
    + cell_faults(entries)
  if not faults.is_empty() { fail refusal(file.headings, names, faults) }
  entries.map(entry => entry.egg())
}

fn known_headings() -> List<Text> {
  Fact.all.map(fact => Text(fact.heading)) + List.filled_by(final_day, i => day_heading(i + 1))
}

fn column_of(headings: Row, heading: Str) -> Size? {
  headings.texts().find_where(cell => cell.equals_no_case_ascii(heading))
}

fn entries_under(headings: Row, rows: [Row]) -> List<Entry> {
  facts = Fact.all.map(fact => column_of(headings, fact.heading))
  days = List.filled_by(final_day, i => column_of(headings, day_heading(i + 1)))
  rows.map(row => Entry {
    row: row.number,
    facts: facts.map(column => row.text_at(column)),
    days: days.map(column => row.text_at(column)),
  })
}

fn column_name(names: [Text], column: Size) -> Text {
  if names.get(column) is some(name) and name != "" {
    name
  } else {
    "column {column + 1} (no heading)"
  }
}

// A column with neither a heading nor anything in it is only a spreadsheet's padding.
fn unknown_columns(file: Grid) -> List<Text> {
  (headings, rows) = (file.headings.texts(), file.rows)
  known = known_headings()
  var names = List<Text>()
  for column, heading in headings {
    if heading.is_empty() {
      if rows.any(row => row.text_at(column) != "") { names.push(column_name(headings, column)) }
    } else if not known.any(name => name.equals_no_case_ascii(heading)) and not names.has(heading) {
      names.push(heading)
    }
  }

  names
}

fn heading_faults(headings: Row) -> List<Fault> {
  var faults = List<Fault>()
  for heading in known_headings() {
    times = headings.texts().count(cell => cell.equals_no_case_ascii(heading))
    if times > 1 {
      faults.push(Fault { row: headings.number, heading, problem: "This column is repeated." })
    } else if times == 0 and Fact.all.any(fact => fact.heading == heading) {
      faults.push(Fault { row: headings.number, heading, problem: "This column is missing." })
    }
  }

  faults
}

fn runaway_faults(names: [Text], runaways: [Runaway]) -> List<Fault> {
  runaways.map(runaway => Fault {
    row: runaway.row,
    heading: column_name(names, runaway.position),
    problem: "A stray quote mark may have swallowed the rows below.",
  })
}

// A stray comma would have pushed such a row's weights under the wrong days, even if all that it
// pushed past the headings is blank.
fn overflows(row: Row, headings: Row) -> Bool { row.cells.size > headings.cells.size }

fn shape_faults(headings: Row, rows: [Row]) -> List<Fault> {
  claim result.is_empty()
    == (1 <= rows.size <= 5000 and not rows.any(row => overflows(row, headings)))

  var faults = List<Fault>()
  if rows.is_empty() {
    faults.push(Fault {
      row: headings.number + 1,
      problem: "There are no eggs under the headings.",
    })
  }

  if rows.get(most_eggs) is some(row) {
    problem =
      "The file has {rows.size.with_commas()} eggs, and the most is {most_eggs.with_commas()}."
    faults.push(Fault { row: row.number, problem })
  }

  faults + rows.filter(row => overflows(row, headings)).map(row => {
    Fault { row: row.number, problem: "It has more cells than there are headings." }
  })
}

fn cell_faults(entries: [Entry]) -> List<Fault> {
  claim result.is_empty()
    == ((every entry in entries { is_good(entry) })
      and has_each_egg_once(entries)
      and has_one_name_to_a_pen(entries, :hen)
      and has_one_name_to_a_pen(entries, :cock))

  entries.flat_map(entry => entry.faults())
    + repeated_eggs(entries)
    + other_names(entries, :hen)
    + other_names(entries, :cock)
}

fn repeated_eggs(entries: [Entry]) -> List<Fault> {
  claim result.is_empty() == has_each_egg_once(entries)

  var first_rows = Map<Int, Int>(), faults = List<Fault>()
  for at, entry in entries {
    // A fault has been found just if the rows so far repeat a number.
    invariant faults.is_empty() == has_each_egg_once(entries[..at])
    invariant every used: Int {
      first_rows.has(used) == any done in 0..at { entries[done].id() == used }
    }

    id = entry.id() else continue
    if first_rows.get(id) is some(row) {
      problem = "Egg {id} is already in row {row}."
      faults.push(Fault { row: entry.row, heading: Fact.egg.heading, problem })
    } else {
      first_rows[id] = entry.row
    }
  }

  faults
}

// The rows that give their pen another hen, or another cock, than its first row did.
fn other_names(entries: [Entry], parent: Fact) -> List<Fault> {
  claim result.is_empty() == has_one_name_to_a_pen(entries, parent)

  var firsts = Map<Int, (Text, Int)>(), faults = List<Fault>()
  for at, entry in entries {
    // A fault has been found just if the rows so far give a pen two names.
    invariant faults.is_empty() == has_one_name_to_a_pen(entries[..at], parent)
    invariant every number, (named, _) in firsts {
      named.size > 0
        and any done in entries[..at] { done.pen_number() == number and done.cell(parent) == named }
    }

    invariant every done in entries[..at] {
      if done.pen_number() is some(number) and done.cell(parent).size > 0 {
        firsts.get(number) is some((named, _))
          and (named == done.cell(parent) or not faults.is_empty())
      }
    }

    (pen, name) = (entry.pen_number() else continue, entry.cell(parent))
    if name.is_empty() { continue }
    if firsts.get(pen) is some((first, row)) {
      if name == first { continue }
      problem = "It’s “{name}”, but pen {pen} has “{first}” in row {row}."
      faults.push(Fault { row: entry.row, heading: parent.heading, problem })
    } else {
      firsts[pen] = (name, entry.row)
    }
  }

  faults
}

// Puts the faults in the spreadsheet's order. A missing column is listed once, and not in each row.
fn refusal(headings: Row, names: [Text], faults: [Fault]) -> Refusal {
  var columns = Map.of(known_headings(), heading => (heading, column_of(headings, heading)))
  for column in reverse 0..headings.cells.size { columns[column_name(names, column)] = column }
  var placed = List<(Int, Int, Fault)>()
  for fault in faults {
    column = columns.get(fault.heading) else some(0)
    if column is none and fault.row != headings.number { continue }
    placed.push((fault.row, column else headings.cells.size, fault))
  }

  placed.sort_by(((row, column, _)) => (row, column))
  listed = min(placed.size, listed_faults)
  Refusal { faults: placed[..listed].map(it => it.2), unlisted: placed.size - listed }
}
