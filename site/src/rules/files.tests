// Files of records for the tests to load.

// One egg's row. Each weighing is a day and its grams.
pub data EggRow {
  id: Int,
  outcome: Text,
  weighings: List<(Int, Int)> = [],
  pen: Int = 12,
  hen: Text = "Nala",
  cock: Text = "Rex",
  stored: Int = 3,
  week: Int = 1,
  tray: Text = "D7",
  first_weight: Int = 1000,
  note: Text = "",
}

pub fn egg_row(id: Int, outcome: Str, weighings: List<(Int, Int)>) -> EggRow {
  EggRow { id, outcome, weighings }
}

// The headings that every file needs.
pub const the_nine = "Egg,Outcome,Pen,Hen,Cock,Days stored,Week set,Tray,Day 0"

// The row's cells under those headings.
pub fn EggRow.nine_cells(self) -> Text {
  "{@id},{@outcome},{@pen},{@hen},{@cock},{@stored},{@week},{@tray},{@first_weight}"
}

// A file with the nine headings, one for each of these days, and then Notes if it's asked for. Each
// cell is written just as it's given, so that a test can make a slip in it.
pub fn file_of(
  rows: [EggRow],
  days: List<Int> = [7, 14, 20, 28, 30, 35, 40],
  has_notes: Bool = false,
  line_end: Str = "\r\n",
) -> Text {
  var text = the_nine + days.map(day => ",Day {day}").join("")
  if has_notes { text.add(",Notes") }
  for row in rows {
    var weights = List<Text>.filled(days.size, ",")
    for (day, grams) in row.weighings {
      weights[days.find(day) else panic("the file has no column for that day")] = ",{grams}"
    }

    text.add("{line_end}{row.nine_cells()}{weights.join("")}")
    if has_notes { text.add(",{row.note}") }
  }

  text + line_end
}

// Twenty chicks, which are just enough for a corridor. It ends between 12.20% and 15.60%.
pub fn the_twenty(last_day: Int = 40) -> List<EggRow> {
  List.filled_by(20, i => egg_row(i + 1, "Hatched", [(20, 940 - i), (last_day, 880 - 2 * i)]))
}

// The last of the twenty died, which leaves too few chicks for a corridor.
pub fn nineteen_chicks() -> Text {
  var rows = the_twenty()
  rows[19].outcome = "Died late"
  file_of(rows)
}

// A file with twelve headings, of which the last is Notes. Each note is an egg's number and its
// cell.
pub fn with_notes(take rows: List<EggRow>, notes: [(Int, Text)]) -> Text {
  for (id, note) in notes {
    rows[rows.find_where(row => row.id == id) else panic("there's no such egg")].note = note
  }

  file_of(rows, days: [20, 40], has_notes: true, line_end: "\n")
}

// The twenty, and then an incubating egg whose weights for days 7, 14, 20 and 40 are typed by hand.
pub fn with_typed_weights(typed: Str) -> Text {
  chicks = file_of(the_twenty(), days: [7, 14, 20, 40], line_end: "\n")
  "{chicks}{egg_row(21, "", []).nine_cells()},{typed}\n"
}

pub const one_egg = """
  tray, EGG ,Notes,Outcome,Pen,Hen,Cock,Days stored,Week set,Day 14,Day 0,Day 7
  d7,501,"chipped, taped",,12,Nala,Rex,3,1,1424,1500,1463
  """

// The slips are in the spreadsheet's rows 3, 5 and 8.
pub fn three_slips() -> Text {
  var rows = the_twenty()
  rows[1].id = 1
  rows[3].tray = "G1"
  rows[6].weighings[0] = (20, 93)
  file_of(rows)
}

// These are weighed on all 41 days, and fill every pen and tray. Every tenth is incubating.
pub fn large_file(count: Int, first_hen: Str = "Hen 1") -> Text {
  rows = List.filled_by(count, i => {
    pen = i % 30 + 1
    EggRow {
      id: i + 1,
      outcome: if i % 10 == 0 { "" } else if i % 10 == 1 { "Died late" } else { "Hatched" },
      weighings: List.filled_by(40, at => (at + 1, 1500 - (at + 1) * (400 + i % 251) / 100)),
      pen,
      hen: if pen == 1 { Text(first_hen) } else { "Hen {pen}" },
      cock: "Cock {pen}",
      stored: i % 15,
      week: i / 600 + 1,
      tray: "{Char(u8(65 + i % 72 / 12))}{i % 12 + 1}",
      first_weight: 1500,
    }
  })

  file_of(rows, days: List.filled_by(40, at => at + 1), line_end: "\n")
}
