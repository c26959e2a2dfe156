import ./egg { Outcome, Pen, Tray }
import ./files {
  EggRow, egg_row, file_of, large_file, one_egg, the_nine, the_twenty, three_slips, with_notes,
  with_typed_weights,
}
import ./record_writing { write }
import ./samples { weighed }

fn faults(text: Str) -> List<Text> {
  _ = read(text) catch refused {
    return refused.faults.map(fault => "{fault.place()}: {fault.problem}")
  }

  []
}

fn places(text: Str) -> List<Text> { faults(text).map(fault => Text(fault.cut(':').0)) }

test "columns come in any order and any case, and an unknown one is named" {
  loaded = read(one_egg)
  expect loaded.ignored == ["Notes"] and loaded.eggs.size == 1
  egg = loaded.eggs[0]
  expect (egg.id, egg.stored_days, egg.week_set) == (501, 3, 1) and egg.outcome == :incubating
  expect egg.pen == Pen { number: 12, hen: "Nala", cock: "Rex" }
  expect egg.tray == Tray { incubator: :d, shelf: 7 }
  expect egg.weights.filter_map(weight => weight) == [1500, 1463, 1424]
  expect egg.age() == 14 and [7, 10, 14].map(day => egg.curve[day]) == [247, 358, 507]
}

const headings: List<Text> = [
  "Egg", "Outcome", "Pen", "Hen", "Cock", "Days stored", "Week set", "Tray", "Day 0", "Day 40",
]

fn with_cell(heading: Str, cell: Str) -> Text {
  var row: List<Text> = ["1", "Hatched", "12", "Nala", "Rex", "3", "1", "D7", "1001", ""]
  row[headings.find(heading) else panic("there's no such column")] = "\"{cell}\""
  "{headings.join(",")}\n{row.join(",")}"
}

test "each column takes what it should up to its limits, and nothing past them" {
  (heading, good, bad) = each(
    ("Egg", "1|999999| 07 ", "|0|1000000|-1|+1|1.0|1e3|99999999999999999999"),
    ("Outcome", "|hatched|DIED LATE|Died early|infertile|Incubating", "Died|died_late|0"),
    ("Pen", "1|30", "|0|31|A"),
    ("Hen", "Zoë|7|a, b", "| "),
    ("Cock", "Rex", ""),
    ("Days stored", "0|60", "|61|-1|2.5"),
    ("Week set", "1|53", "|0|54"),
    ("Tray", "A1|f12", "|G1|A0|A13|A|7|AA1|A-1"),
    ("Day 0", "500|3000", "|499|3001|1,500|1500 g"),
    ("Day 40", "|501|1001", "500|1002|0|900.5|n/a"),
  )
  for cell in good.split('|') { expect faults(with_cell(heading, cell)) == [] }
  for cell in bad.split('|') {
    expect places(with_cell(heading, cell)) == ["Row 2, {heading}"]
  }
}

test "every slip is listed with its row and heading, and what's wrong" {
  expect faults(three_slips()) == [
    "Row 3, Egg: Egg 1 is already in row 2.",
    "Row 5, Tray: It’s “G1”, but should be a tray from A1 to F12.",
    "Row 8, Day 20: It’s “93”, but should be blank, or whole grams from 500 to 1000 (half of Day "
      + "0’s weight to all of it).",
  ]
}

test "if Day 0 is at fault, a later day is held only to what any egg may weigh" {
  row = EggRow { id: 1, outcome: "", first_weight: 100, weighings: [(7, 975), (14, 200)] }
  expect faults(file_of([row], days: [7, 14])) == [
    "Row 2, Day 0: It’s “100”, but should be a whole number of grams from 500 to 3000.",
    "Row 2, Day 14: It’s “200”, but should be blank, or whole grams from 250 to 3000 (half of Day "
      + "0’s weight to all of it).",
  ]
}

test "a fault quotes just the start of a long cell" {
  row = egg_row(1, "Hatched on the second day with help from the vet", [])
  expect faults(file_of([row], days: [])) == [
    "Row 2, Outcome: It’s “Hatched on the second day with help from…”, but should be Hatched, Died "
      + "late, Died early, Infertile, Incubating or blank.",
  ]
}

test "a file may mix LF with CR LF, but not with a CR alone" {
  (first, second) = (egg_row(1, "Hatched", []).nine_cells(), egg_row(2, "Hatched", []).nine_cells())
  expect read("{the_nine}\n{first}\r\n{second}\n").eggs.size == 2
  expect faults("{the_nine}\n{first}\r{second}\n")
    == ["Row 2: It isn’t CSV: a CR isn't followed by an LF."]
}

test "a pen keeps its names, case and all, and another pen may have any" {
  rows = the_twenty()
  renamed = [rows[0], EggRow { ..rows[1], hen: "nala" }, EggRow { ..rows[2], cock: "Max" }]
  expect faults(file_of(renamed)) == [
    "Row 3, Hen: It’s “nala”, but pen 12 has “Nala” in row 2.",
    "Row 4, Cock: It’s “Max”, but pen 12 has “Rex” in row 2.",
  ]
  expect faults(file_of([rows[0], EggRow { ..rows[1], pen: 13, hen: "Zuri" }])) == []
}

test "a missing or repeated column is listed once, and the rows are still checked" {
  expect faults(file_of(the_twenty()).replace("Outcome", "Fate"))
    == ["Row 1, Outcome: This column is missing."]
  expect faults(file_of(the_twenty()).replace("Day 30", "day 20"))
    == ["Row 1, Day 20: This column is repeated."]
  expect places("\n" + three_slips().replace("Day 0", "Grams"))
    == ["Row 2, Day 0", "Row 4, Egg", "Row 6, Tray", "Row 9, Day 20"]
}

test "the first twenty faults are listed in the spreadsheet's order, and the rest are counted" {
  (bad_tray, bad_egg) = ("Z9", "0")
  text = one_egg + "\n{bad_tray},{bad_egg},,,12,Nala,Rex,3,1,1424,1500,1463".repeat(12)
  expect places(text) == List.filled_by(20, i => "Row {3 + i / 2}, {["Tray", "Egg"][i % 2]}")
  expect read(text) fails Refusal { unlisted: 4, .. }
}

test "a short row ends in blanks, but a long one may have slipped" {
  expect read(file_of([egg_row(1, "", [])]) + egg_row(2, "", []).nine_cells()).eggs.size == 2
  expect faults(file_of([egg_row(1, "", [])]).trim() + each(",900", ",", ",,"))
    == ["Row 2: It has more cells than there are headings."]
}

test "a doubled comma is a fault, even if it pushes only a blank past the headings" {
  expect faults(with_typed_weights(",975,951,,"))
    == ["Row 22: It has more cells than there are headings."]
}

test "two bare ditto marks are a fault, and those that a spreadsheet saves aren't" {
  later = each(11, 3)
  expect faults(with_notes(the_twenty(), [(2, `"`), (later, `"`)]))
    == ["Row 3, Notes: A stray quote mark may have swallowed the rows below."]
  expect read(with_notes(the_twenty(), [(2, `""""`), (later, `""""`)])).eggs.size == 20
}

test "a note on two lines may have fewer commas than the headings, and one on one line any number" {
  expect read(with_notes(the_twenty(), [(2, "\"a,b,c,d,e,f\ng,h,i,j,k,l\"")])).eggs.size == 20
  expect places(with_notes(the_twenty(), [(2, "\"a,b,c,d,e,f\ng,h,i,j,k,l,m\"")]))
    == ["Row 3, Notes"]
  expect read(with_notes(the_twenty(), [(2, "\"a,b,c,d,e,f,g,h,i,j,k,l,m\"")])).eggs.size == 20
}

test "a cell that swallows rows is listed in its place, whatever its heading" {
  dittos: List<(Int, Text)> = [(2, `"`), (11, `"`)]
  misplaced =
    the_twenty().map(row => if row.id is 2 | 12 { EggRow { ..row, tray: "G7" } } else { row })
  expect places(with_notes(misplaced, dittos)) == ["Row 3, Tray", "Row 3, Notes", "Row 4, Tray"]
  expect places(with_notes(the_twenty(), dittos).replace("Notes", ""))
    == ["Row 3, column 12 (no heading)"]
  expect places(with_notes(the_twenty(), [(2, `"`)]).replace("Notes", `"Notes`)) == ["Row 1, Notes"]
}

// This has a line break, and more commas than any of these files' headings do.
const swallowed = "\"a{",".repeat(20)}\nb\""

test "a row's faults under one name are listed at the first column that's spelled that way" {
  cells = EggRow { id: 1, outcome: "", tray: "G7" }.nine_cells()
  expect places("Notes,{the_nine},Notes\n,{cells},{swallowed}") == ["Row 2, Notes", "Row 2, Tray"]
  expect places("egg,{the_nine}\n0,{cells}") == ["Row 1, Egg", "Row 2, Egg", "Row 2, Tray"]
  expect places("egg,{the_nine.replace("Egg", "Notes")},Egg\n0,{cells}")
    == ["Row 1, Egg", "Row 2, Tray", "Row 2, Egg"]
}

test "a row's faults that are under no heading come first, and a missing column comes last" {
  cells = EggRow { id: 1, outcome: "", tray: "G7" }.nine_cells()
  expect places("{the_nine}\n{cells},{swallowed}")
    == ["Row 2, column 10 (no heading)", "Row 2", "Row 2, Tray"]
  expect places("{the_nine.replace("Egg", "Number")},Day 7,Day 7\n{cells}")
    == ["Row 1, Day 7", "Row 1, Egg", "Row 2, Tray"]
}

test "a needed heading that has swallowed a row is missing, and blank in the rows that are left" {
  file = file_of([egg_row(1, "", []), egg_row(2, "", [])], days: [], line_end: "\n")
  expect faults(file.replace("Day 0", "\"Day 0").replace("1000\n2", "1000\"\n2")) == [
    "Row 1, Day 0: This column is missing.",
    "Row 1, Day 0: A stray quote mark may have swallowed the rows below.",
    "Row 2, Day 0: It’s blank, but should be a whole number of grams from 500 to 3000.",
  ]
}

// A semicolon in `top` or `row` stands for the separator.
fn split_by(separator: Str, top: Str, row: Str, line_end: Str = "\n") -> Text {
  "{top}{line_end}{row}{line_end}".replace(";", separator)
}

const nine = the_nine.replace(",", ";")
const chick = "1;Hatched;12;Nala;Rex;3;1;D7;1000"

test "a heading may be on two lines in a file with semicolons or tabs" {
  separator = each(";", "\t")
  (top, row, ignored, grams) = each(
    ("{nine};\"Shell\nnotes\"", "{chick};chipped", "Shell\nnotes", 1000),
    ("\"Date\nlaid\";{nine}", "3 May;{chick}", "Date\nlaid", 1000),
    ("{nine};\"Day 40\n\"", "{chick};860", "", 860),
  )
  loaded = read(split_by(separator, top, row))
  expect loaded.eggs.map(egg => egg.latest_grams()) == [grams]
    and loaded.ignored.join("") == ignored
}

test "a file with semicolons or tabs may have an old Mac's line ends, and commas in its notes" {
  row = "{chick};\"chipped, taped\nleaking\""
  loaded = read(split_by(each(";", "\t"), "{nine};Notes, vet", row, line_end: "\r"))
  expect loaded.eggs.size == 1 and loaded.ignored == ["Notes, vet"]
}

test "a fault in the headings is named alike whatever the separator" {
  separator = each(",", ";", "\t", "|")
  top = "{nine};\"Shell\nnotes\""
  expect faults(split_by(separator, top, chick)) == []
  expect faults(split_by(separator, top.replace("Pen", "Camp"), chick))
    == ["Row 1, Pen: This column is missing."]
  expect faults(split_by(separator, "{nine};\"Notes", chick))
    == ["Row 1: It isn’t CSV: a quote isn't closed."]
  expect faults(split_by(separator, "{nine};\"Vet\" notes", chick))
    == ["Row 1: It isn’t CSV: there's text after a cell's closing quote."]
}

test "each unknown column is named once, unless it's only padding" {
  text = "{headings.join(",")},Notes,Day 41,,Notes,\n1,,12,Nala,Rex,3,1,D7,1000,,a,b,c,d,"
  expect read(text).ignored == ["Notes", "Day 41", "column 13 (no heading)"]
}

test "a file has from 1 to 5,000 eggs" {
  set_time_limit(120s)
  expect faults(" \n,,\n") == ["Row 1: The file is empty."]
  expect faults(file_of([])) == ["Row 2: There are no eggs under the headings."]
  expect read(large_file(5000)).eggs.map(egg => egg.id) == List.filled_by(5000, i => i + 1)
  expect faults(large_file(5001)) == ["Row 5002: The file has 5,001 eggs, and the most is 5,000."]
}

test "any good egg that's written is read back, on a plain model's curve" (
  names: (Text, Text),
  tray: Tray,
  outcome: Outcome,
  first: u16,
  later: List<(u8, u16)>,
) {
  grams = 500 + Int(first) % 2501
  by_day = Map.of(later, ((day, lost)) => (1 + Int(day) % 40, grams - Int(lost) % (grams / 2 + 1)))
  weighings = [(0, grams)] + by_day.map((day, weight) => (day, weight)).sorted()
  pen = Pen { number: 30, hen: "<{names.0}>", cock: "={names.1}\"" }
  egg = Egg { ..weighed(weighings, outcome: outcome), pen, tray }
  expect read_back(write([egg])) == [egg]

  for i in 1..weighings.size {
    ((from, before), (to, after)) = (weighings[i - 1], weighings[i])
    for day in from..=to {
      weight = F64(before) + F64(after - before) * F64(day - from) / F64(to - from)
      expect -0.499_999 < F64(egg.curve[day]) - 10_000.0 * (1.0 - weight / F64(grams)) < 0.500_001
    }
  }
}
