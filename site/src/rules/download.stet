// The file that "Download CSV" gives, with a column for each day's loss in percent.
import csv
import ./egg { Egg, final_day }
import ./fact { Fact }

// Here the days' columns are losses, so "Day 0" would be taken for one.
fn heading_for(fact: Fact) -> Text {
  if fact == :first_weight { "Grams when set" } else { fact.heading }
}

pub fn write(eggs: [Egg]) -> Text {
  var file = csv.Writer.for_people(',')
  days = List.filled_by(final_day + 1, day => day)
  file.write_row(Fact.all.map(heading_for) + days.map(day => "% lost by day {day}"))
  for egg in eggs {
    file.write_row(Fact.all.map(fact => fact.cell_for(egg)) + days.map(day => loss_on(egg, day)))
  }

  // Without this mark, Excel would garble a name that has an accent.
  text = file.take_text()
  if text.size == text.char_count() { text } else { "\u{feff}{text}" }
}

// A day that the egg hasn't reached is blank, so that no average takes it for a zero.
fn loss_on(egg: Egg, day: Int) -> Text {
  loss = egg.curve.get(day) else return ""
  "{loss / 100}.{(loss % 100).zero_pad(2)}"
}
