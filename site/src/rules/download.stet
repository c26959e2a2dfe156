// The file that "Download CSV" gives, with a column for each day's loss in percent.
import csv
import ./egg { Egg, final_day }

const headings: List<Text> = [
  "Egg", "Outcome", "Pen", "Hen", "Cock", "Days stored", "Week set", "Tray", "Grams when set",
]

pub fn write(eggs: [Egg]) -> Text {
  var file = csv.Writer.for_people(',')
  file.write_row(headings + List.filled_by(final_day + 1, day => "% lost by day {day}"))
  for egg in eggs {
    file.write_row(facts(egg) + List.filled_by(final_day + 1, day => loss_on(egg, day)))
  }

  // Without this mark, Excel would garble a name that has an accent.
  text = file.take_text()
  if text.size == text.char_count() { text } else { "\u{feff}{text}" }
}

pub fn facts(egg: Egg) -> List<Text> {
  [
    "{egg.id}", egg.outcome.label, "{egg.pen.number}", egg.pen.hen, egg.pen.cock,
    "{egg.stored_days}", "{egg.week_set}", egg.tray.label(), "{egg.grams_at_set()}",
  ]
}

// A day that the egg hasn't reached is blank, so that no average takes it for a zero.
fn loss_on(egg: Egg, day: Int) -> Text {
  loss = egg.curve.get(day) else return ""
  "{loss / 100}.{(loss % 100).zero_pad(2)}"
}
