// The faults that a file of records can have. Those of a single row's cells are in entry.stet.
import ./columns { Column, Columns, has_every_fact }
import ./entry { Entry, is_good }
import ./fact { Fact }
import ./fault { Fault }
import ./grid { Row }
import ./stray_quotes { Runaway }

pub const most_eggs = 5000

pub fn heading_faults(row: Int, columns: Columns) -> List<Fault> {
  missing = columns.facts.filter(column => column.position is none)
  repeated = columns.known().filter(column => {
    columns.headings.count(heading => heading.equals_no_case_ascii(column.name)) > 1
  })

  missing.map(column => Fault { row, column, problem: "This column is missing." })
    + repeated.map(column => Fault { row, column, problem: "This column is repeated." })
}

pub fn runaway_faults(runaways: [Runaway], columns: Columns) -> List<Fault> {
  runaways.map(runaway => Fault {
    row: runaway.row,
    column: columns.at(runaway.position),
    problem: "A stray quote mark may have swallowed the rows below.",
  })
}

// A stray comma would have pushed such a row's weights under the wrong days, even if all that it
// pushed past the headings is blank.
fn overflows(row: Row, headings: Row) -> Bool { row.cells.size > headings.cells.size }

pub fn shape_faults(headings: Row, rows: [Row]) -> List<Fault> {
  claim result.is_empty()
    == (1 <= rows.size <= 5000 and not rows.any(row => overflows(row, headings)))

  var faults = List<Fault>()
  if rows.is_empty() {
    faults.push(Fault {
      row: headings.number + 1,
      problem: "There are no eggs under the headings.",
    })
  }

  if rows.get(most_eggs) is some(row) {
    problem =
      "The file has {rows.size.with_commas()} eggs, and the most is {most_eggs.with_commas()}."
    faults.push(Fault { row: row.number, problem })
  }

  faults + rows.filter(row => overflows(row, headings)).map(row => {
    Fault { row: row.number, problem: "It has more cells than there are headings." }
  })
}

pub spec fn has_each_egg_once(entries: [Entry]) -> Bool {
  every later in 0..entries.size {
    every earlier in 0..later {
      entries[later].id() is none or entries[later].id() != entries[earlier].id()
    }
  }
}

pub spec fn has_one_name_to_a_pen(entries: [Entry], parent: Fact) -> Bool {
  every a in entries {
    every b in entries {
      if a.pen_number() is not none and a.pen_number() == b.pen_number() {
        a.cell(parent).size == 0 or b.cell(parent).size == 0 or a.cell(parent) == b.cell(parent)
      }
    }
  }
}

pub fn cell_faults(entries: [Entry], columns: Columns) -> List<Fault> {
  spec are_good = (every entry in entries { is_good(entry) })
    and has_each_egg_once(entries)
    and has_one_name_to_a_pen(entries, :hen)
    and has_one_name_to_a_pen(entries, :cock)
  claim if are_good { result.is_empty() }
  claim if result.is_empty() and has_every_fact(columns) { are_good }

  entries.flat_map(entry => entry.faults(columns))
    + repeated_eggs(entries, columns.holding(:egg))
    + other_names(entries, :hen, columns.holding(:hen))
    + other_names(entries, :cock, columns.holding(:cock))
}

fn repeated_eggs(entries: [Entry], column: Column) -> List<Fault> {
  claim result.is_empty() == has_each_egg_once(entries)

  var first_rows = Map<Int, Int>(), faults = List<Fault>()
  for at, entry in entries {
    // A fault has been found just if the rows so far repeat a number.
    invariant faults.is_empty() == has_each_egg_once(entries[..at])
    invariant every used: Int {
      first_rows.has(used) == any done in 0..at { entries[done].id() == used }
    }

    id = entry.id() else continue
    if first_rows.get(id) is some(row) {
      problem = "Egg {id} is already in row {row}."
      faults.push(Fault { row: entry.row, column, problem })
    } else {
      first_rows[id] = entry.row
    }
  }

  faults
}

// The rows that give their pen another hen, or another cock, than its first row did.
fn other_names(entries: [Entry], parent: Fact, column: Column) -> List<Fault> {
  claim result.is_empty() == has_one_name_to_a_pen(entries, parent)

  var firsts = Map<Int, (Text, Int)>(), faults = List<Fault>()
  for at, entry in entries {
    // A fault has been found just if the rows so far give a pen two names.
    invariant faults.is_empty() == has_one_name_to_a_pen(entries[..at], parent)
    invariant every number, (named, _) in firsts {
      named.size > 0
        and any done in entries[..at] { done.pen_number() == number and done.cell(parent) == named }
    }

    invariant every done in entries[..at] {
      if done.pen_number() is some(number) and done.cell(parent).size > 0 {
        firsts.get(number) is some((named, _))
          and (named == done.cell(parent) or not faults.is_empty())
      }
    }

    (pen, name) = (entry.pen_number() else continue, entry.cell(parent))
    if name.is_empty() { continue }
    if firsts.get(pen) is some((first, row)) {
      if name == first { continue }
      problem = "It’s “{name}”, but pen {pen} has “{first}” in row {row}."
      faults.push(Fault { row: entry.row, column, problem })
    } else {
      firsts[pen] = (name, entry.row)
    }
  }

  faults
}
