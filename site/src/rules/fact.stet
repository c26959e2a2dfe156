// The columns of a file of records, for reading one and for writing one.
import ./egg { Egg }

// The columns that every file has. `rule` is both the page's explanation and part of a fault.
pub table Fact | heading: Str  | rule: Str {
  egg          | "Egg"         | "a whole number from 1 to 999999"
  outcome      | "Outcome"     | "Hatched, Died late, Died early, Infertile, Incubating or blank"
  pen          | "Pen"         | "a whole number from 1 to 30"
  hen          | "Hen"         | "a name"
  cock         | "Cock"        | "a name"
  stored       | "Days stored" | "a whole number from 0 to 60"
  week         | "Week set"    | "a whole number from 1 to 53"
  tray         | "Tray"        | "a tray from A1 to F12"
  first_weight | "Day 0"       | "a whole number of grams from 500 to 3000"
}

pub fn Fact.cell_for(self, egg: Egg) -> Text {
  match self {
    :egg => "{egg.id}"
    :outcome => egg.outcome.label
    :pen => "{egg.pen.number}"
    :hen => egg.pen.hen
    :cock => egg.pen.cock
    :stored => "{egg.stored_days}"
    :week => "{egg.week_set}"
    :tray => egg.tray.label()
    :first_weight => "{egg.grams_at_set()}"
  }
}

pub fn day_heading(day: Int) -> Text { "Day {day}" }
