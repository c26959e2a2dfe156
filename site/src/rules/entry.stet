// One egg's row in a hatchery's records: what each cell may hold, and the egg that they make.
import ./egg {
  Day, Egg, Grams, Incubator, Outcome, Pen, PenNumber, Shelf, Tray, Weights, final_day,
}
import ./sheet { Fault }
import ./weighing { curve_through, passes_through }

// The columns that every file has. `rule` is both the page's explanation and part of a fault.
pub table Fact | heading: Str  | rule: Str {
  egg          | "Egg"         | "a whole number from 1 to 999999"
  outcome      | "Outcome"     | "Hatched, Died late, Died early, Infertile, Incubating or blank"
  pen          | "Pen"         | "a whole number from 1 to 30"
  hen          | "Hen"         | "a name"
  cock         | "Cock"        | "a name"
  stored       | "Days stored" | "a whole number from 0 to 60"
  week         | "Week set"    | "a whole number from 1 to 53"
  tray         | "Tray"        | "a tray from A1 to F12"
  first_weight | "Day 0"       | "a whole number of grams from 500 to 3000"
}

pub fn day_heading(day: Int) -> Text { "Day {day}" }

// A row's cells, in the order of `Fact.all` and of days 1 to 40. One that's absent is blank.
pub data Entry { row: Int, facts: List<Text>, days: List<Text> }
  where facts.size == Fact.all.size and days.size == final_day

pub fn Entry.cell(self, fact: Fact) -> Str { @facts[Int(fact)] }

fn Entry.weight_cell(self, day: Int) -> Str { @days[day - 1] }

fn whole(cell: Str, least: Int, most: Int) -> Int? {
  number = try cell.parse_digits(10)
  if least <= number <= most { number } else { none }
}

pub fn Entry.id(self) -> Int? { whole(@cell(:egg), 1, 999_999) }

pub fn Entry.pen_number(self) -> PenNumber? { PenNumber.of(try @cell(:pen).parse_digits(10)) }

fn Entry.stored_days(self) -> Int? { whole(@cell(:stored), 0, 60) }

fn Entry.week_set(self) -> Int? { whole(@cell(:week), 1, 53) }

fn Entry.first_weight(self) -> Int? { whole(@cell(:first_weight), 500, 3000) }

fn Entry.outcome(self) -> Outcome? {
  if @cell(:outcome).is_empty() { return Outcome.incubating }
  Outcome.all.first_where(outcome => outcome.label.equals_no_case_ascii(@cell(:outcome)))
}

fn Entry.tray(self) -> Tray? {
  label = @cell(:tray).upper_ascii()
  incubator = try Incubator.all.first_where(incubator => label.starts_with(incubator.letter))
  shelf = try (try label.strip_prefix(incubator.letter)).parse_digits(10)
  Tray { incubator, shelf: try Shelf.of(shelf) }
}

fn Entry.has_good(self, fact: Fact) -> Bool {
  match fact {
    :egg => @id() is not none
    :outcome => @outcome() is not none
    :pen => @pen_number() is not none
    :hen | :cock => not @cell(fact).is_empty()
    :stored => @stored_days() is not none
    :week => @week_set() is not none
    :tray => @tray() is not none
    :first_weight => @first_weight() is not none
  }
}

// The weights that a later day may have. If Day 0 is at fault, they're those that any egg may have,
// so that one slip isn't listed forty times.
fn Entry.later_range(self) -> (Grams, Grams) {
  first = @first_weight() else return (250, 3000)
  (first.ceil_div(2), first)
}

fn Entry.fault(self, heading: Str, cell: Str, rule: Str) -> Fault {
  start = cell.first_bytes(40)
  found = if cell.is_empty() { "blank" } else if start == cell { "“{cell}”" } else { "“{start}…”" }
  Fault { row: @row, heading, problem: "It’s {found}, but should be {rule}." }
}

pub fn Entry.faults(self) -> List<Fault> {
  var faults = List<Fault>()
  for fact in Fact.all {
    if not @has_good(fact) { faults.push(@fault(fact.heading, @cell(fact), fact.rule)) }
  }

  (least, most) = @later_range()
  for day in 1..=final_day {
    if @weight_cell(day).is_empty() or whole(@weight_cell(day), least, most) is not none {
      continue
    }

    rule = "blank, or whole grams from {least} to {most} (half of Day 0’s weight to all of it)"
    faults.push(@fault(day_heading(day), @weight_cell(day), rule))
  }

  faults
}

// This is none only for a row that has faults.
pub fn Entry.egg(self) -> Egg? {
  weights = try @weights()
  Egg {
    id: try @id(),
    pen: Pen { number: try @pen_number(), hen: @cell(:hen), cock: @cell(:cock) },
    stored_days: try @stored_days(),
    week_set: try @week_set(),
    tray: try @tray(),
    curve: curve_through(weights),
    weights,
    outcome: try @outcome(),
  }
}

fn Entry.weights(self) -> Weights? {
  (least, most) = @later_range()
  var weights: List<Grams?> = [try @first_weight()]
  for day in 1..=final_day {
    if @weight_cell(day).is_empty() { continue }
    weights.grow_by(day - weights.size, none)
    weights.push(try whole(@weight_cell(day), least, most))
  }

  weights
}
