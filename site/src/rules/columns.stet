// Finds a file's columns by their headings, which may come in any order and any case.
import ./egg { final_day }
import ./fact { Fact, day_heading }
import ./grid { Grid }
import ./stray_quotes

// `name` is what a fault calls the column, and `position` is where its cells are, if the file has
// it. Faults under one name are listed together, at the first column that's spelled just that way.
// So `listed_at` is its position, unless a name is repeated or a heading has run away.
pub data Column { name: Text, position: Size?, listed_at: Size? }
  where position is none or listed_at is not none

// `facts` are in the order of `Fact.all`, and `days` are 1 to 40. `headings` and `names` have an
// item for each of the file's own columns.
pub data Columns {
  facts: List<Column>,
  days: List<Column>,
  headings: List<Text>,
  names: List<Text>,
} where facts.size == Fact.all.size and days.size == final_day

pub fn Columns.of(file: Grid) -> Columns {
  (headings, typed) = (file.headings.texts(), stray_quotes.headings_as_typed(file))
  names = List.filled_by(typed.size, at => if typed[at] == "" { unnamed(at) } else { typed[at] })
  facts = Fact.all.map(fact => find(fact.heading, headings, names))
  days = List.filled_by(final_day, i => find(day_heading(i + 1), headings, names))
  Columns { facts, days, headings, names }
}

fn unnamed(position: Size) -> Text { "column {position + 1} (no heading)" }

fn find(name: Str, headings: [Text], names: [Text]) -> Column {
  position = headings.find_where(heading => heading.equals_no_case_ascii(name))
  Column { name, position, listed_at: if names.find(name) is some(at) { at } else { position } }
}

pub fn Columns.holding(self, fact: Fact) -> read Column { @facts[Int(fact)] }

pub spec fn has_every_fact(columns: Columns) -> Bool {
  every column in columns.facts { column.position is not none }
}

pub fn Columns.known(self) -> List<Column> { @facts + @days }

// One that's past the last heading is listed first, with the faults of the row as a whole.
pub fn Columns.at(self, position: Size) -> Column {
  name = if position < @names.size { @names[position] } else { unnamed(position) }
  Column { name, position, listed_at: @names.find(name) else 0 }
}

// A column with neither a heading nor anything in it is only a spreadsheet's padding.
pub fn Columns.unknown_in(self, file: Grid) -> List<Text> {
  known = @known()
  var unknown = List<Text>()
  for position, heading in @headings {
    if heading.is_empty() {
      if file.rows.any(row => row.text_at(position) != "") { unknown.push(unnamed(position)) }
    } else if not known.any(column => column.name.equals_no_case_ascii(heading)) {
      if not unknown.has(heading) { unknown.push(heading) }
    }
  }

  unknown
}
