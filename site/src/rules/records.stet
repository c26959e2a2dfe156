// Reads a hatchery's own records, which load whole or not at all. The text becomes a grid, the
// grid's columns are found, its rows are checked, and then each row becomes an egg.
import ./checks { has_each_egg_once, has_one_name_to_a_pen }
import ./columns { Columns }
import ./egg { Egg }
import ./entry { Entry, is_egg_of, is_good }
import ./fact { Fact }
import ./fault { Fault, Refusal }
import ./grid { Grid }
import ./stray_quotes { Runaway }

// `ignored` names the columns that the page doesn't know.
pub data Records { eggs: List<Egg>, ignored: List<Text> }

pub fn read(text: Str) -> Records {
  file = grid_of(text)
  eggs = eggs_under(file, stray_quotes.runaways_in(file))
  Records { eggs, ignored: Columns.of(file).unknown_in(file) }
}

// Reads a file that the page wrote. That has no runaways, however much a name may look like a row.
pub fn read_back(text: Str) -> List<Egg> { eggs_under(grid_of(text), []) }

fn grid_of(text: Str) -> Grid {
  file = Grid.read(text, Fact.all.map(fact => fact.heading)) catch error {
    fail Refusal.of([Fault { row: error.row, problem: "It isn’t CSV: {error.reason}." }])
  }

  file else fail Refusal.of([Fault { row: 1, problem: "The file is empty." }])
}

fn eggs_under(file: Grid, runaways: [Runaway]) -> List<Egg> {
  spec given = file.rows.map(row => Entry.of(row, Columns.of(file)))

  // Every row becomes exactly one egg, or none does.
  claim if succeeds {
    result.size == file.rows.size and every i, egg in result { is_egg_of(egg, given[i]) }
  }

  // A file is refused just when it breaks a rule.
  claim succeeds
    == (checks.heading_faults(file.headings.number, Columns.of(file)).is_empty()
      and 1 <= file.rows.size <= 5000
      and runaways.is_empty()
      and (every row in file.rows { row.cells.size <= file.headings.cells.size })
      and (every entry in given { is_good(entry) })
      and has_each_egg_once(given)
      and has_one_name_to_a_pen(given, :hen)
      and has_one_name_to_a_pen(given, :cock))

  // The page finds an egg by its number, and names a pen's parents from any one of its eggs.
  claim if succeeds {
    every i, a in result {
      every j, b in result {
        (i == j or a.id != b.id) and (a.pen.number != b.pen.number or a.pen == b.pen)
      }
    }
  }

  columns = Columns.of(file)
  entries = file.rows.map(row => Entry.of(row, columns))
  faults = checks.heading_faults(file.headings.number, columns)
    + checks.runaway_faults(runaways, columns)
    + checks.shape_faults(file.headings, file.rows)
    + checks.cell_faults(entries, columns)
  if not faults.is_empty() { fail Refusal.of(faults) }
  entries.map(entry => entry.egg())
}
