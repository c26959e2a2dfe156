// The ticket's files. Each egg is from pen 12, was set in tray D7, and weighs 1000 on Day 0.
const days: List<Int> = [7, 14, 20, 28, 30, 35, 40]

// Each weighing is a day and its grams.
pub fn egg_row(id: Int, outcome: Str, weighings: [(Int, Int)]) -> Text {
  weights = days.map(day => {
    if weighings.first_where(weighing => weighing.0 == day) is some((_, grams)) {
      "{grams}"
    } else {
      ""
    }
  })

  "{id},{outcome},12,Nala,Rex,3,1,D7,1000,{weights.join(",")}"
}

pub fn the_twenty() -> List<Text> {
  List.filled_by(20, i => egg_row(i + 1, "Hatched", [(20, 940 - i), (40, 880 - 2 * i)]))
}

const fact_headings = "Egg,Outcome,Pen,Hen,Cock,Days stored,Week set,Tray"

pub fn file_of(rows: [Text]) -> Text {
  "{fact_headings},Day 0,{days.map(day => "Day {day}").join(",")}\r\n{rows.join("\r\n")}\r\n"
}

pub const the_nine = "{fact_headings},Day 0"

// Each note is an egg's number and its last cell, just as the file has it.
pub fn twenty_with_notes(notes: [(Int, Text)]) -> Text {
  rows = List.filled_by(20, i => {
    note = notes.first_where(it => it.0 == i + 1).map(it => copy it.1) else ""
    "{i + 1},Hatched,12,Nala,Rex,3,1,D7,1000,{940 - i},{880 - 2 * i},{note}"
  })

  "{the_nine},Day 20,Day 40,Notes\n{rows.join("\n")}\n"
}

// The twenty with blank columns for days 7 and 14, and then these rows.
pub fn twenty_and(last_rows: Str) -> Text {
  rows = List.filled_by(20, i => {
    "{i + 1},Hatched,12,Nala,Rex,3,1,D7,1000,,,{940 - i},{880 - 2 * i}"
  })

  "{the_nine},Day 7,Day 14,Day 20,Day 40\n{rows.join("\n")}\n{last_rows}\n"
}

pub const one_egg = """
  tray, EGG ,Notes,Outcome,Pen,Hen,Cock,Days stored,Week set,Day 14,Day 0,Day 7
  d7,501,"chipped, taped",,12,Nala,Rex,3,1,1424,1500,1463
  """

// Row 3 has Egg 1 again, row 5 has Tray G1, and row 8 has 93 under Day 20.
pub fn three_slips() -> Text {
  var rows = the_twenty()
  rows[1] = rows[1].replace("2,Hatched", "1,Hatched")
  rows[3] = rows[3].replace("D7", "G1")
  rows[6] = rows[6].replace(",934,", ",93,")
  file_of(rows)
}

// These are weighed on all 41 days, and fill every pen and tray. Every tenth is incubating.
pub fn large_file(count: Int) -> Text {
  rows = List.filled_by(count, i => {
    (pen, tray) = (i % 30 + 1, "{Char(u8(65 + i % 72 / 12))}{i % 12 + 1}")
    outcome = if i % 10 == 0 { "" } else if i % 10 == 1 { "Died late" } else { "Hatched" }
    weights = List.filled_by(41, day => "{1500 - day * (400 + i % 251) / 100}")
    "{i + 1},{outcome},{pen},Hen {pen},Cock {pen},{i % 15},{i / 600 + 1},{tray},{weights.join(",")}"
  })

  "{fact_headings},{List.filled_by(41, day => "Day {day}").join(",")}\n{rows.join("\n")}"
}
