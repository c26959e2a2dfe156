// Writes eggs as a file of records, for the browser to keep and for the example.
import csv
import ./egg { Egg, final_day }
import ./fact { Fact, day_heading }

// `records.read_back` gives the same eggs from this. It has a column for each day that's used.
pub fn write(eggs: [Egg]) -> Text {
  days = List
    .filled_by(final_day, i => i + 1)
    .filter(day => eggs.any(egg => weight_cell(egg, day) != ""))
  var file = csv.Writer.for_programs(',')
  file.write_row(Fact.all.map(fact => Text(fact.heading)) + days.map(day_heading))
  for egg in eggs {
    facts = Fact.all.map(fact => fact.cell_for(egg))
    file.write_row(facts + days.map(day => weight_cell(egg, day)))
  }

  file.take_text()
}

fn weight_cell(egg: Egg, day: Int) -> Text {
  if egg.weights.get(day) is some(some(grams)) { "{grams}" } else { "" }
}
