// One egg's row in a hatchery's records: what each cell may hold, and the egg that they make.
import ./columns { Column, Columns, has_every_fact }
import ./egg {
  Day, Egg, Grams, Incubator, Outcome, Pen, PenNumber, Shelf, Tray, Weights, final_day,
}
import ./fact { Fact }
import ./fault { Fault }
import ./grid { Row }
import ./weighing { curve_through, never_exceeds_first, passes_through }

// A row's cells, in the order of `Fact.all` and of days 1 to 40. One that's absent is blank.
pub data Entry { row: Int, facts: List<Text>, days: List<Text> }
  where facts.size == Fact.all.size and days.size == final_day

pub fn Entry.of(row: Row, columns: Columns) -> Entry {
  Entry {
    row: row.number,
    facts: columns.facts.map(column => row.text_at(column.position)),
    days: columns.days.map(column => row.text_at(column.position)),
  }
}

pub fn Entry.cell(self, fact: Fact) -> Str { @facts[Int(fact)] }

fn whole(cell: Str, least: Int, most: Int) -> Int? {
  number = try cell.parse_digits(10)
  if least <= number <= most { number } else { none }
}

pub fn Entry.id(self) -> Int? { whole(@cell(:egg), 1, 999_999) }

pub fn Entry.pen_number(self) -> PenNumber? { PenNumber.of(try @cell(:pen).parse_digits(10)) }

fn Entry.stored_days(self) -> Int? { whole(@cell(:stored), 0, 60) }

fn Entry.week_set(self) -> Int? { whole(@cell(:week), 1, 53) }

fn Entry.first_weight(self) -> Int? { whole(@cell(:first_weight), 500, 3000) }

fn Entry.outcome(self) -> Outcome? {
  if @cell(:outcome).is_empty() { return Outcome.incubating }
  Outcome.all.first_where(outcome => outcome.label.equals_no_case_ascii(@cell(:outcome)))
}

fn Entry.tray(self) -> Tray? {
  label = @cell(:tray).upper_ascii()
  incubator = try Incubator.all.first_where(incubator => label.starts_with(incubator.letter))
  shelf = try (try label.strip_prefix(incubator.letter)).parse_digits(10)
  Tray { incubator, shelf: try Shelf.of(shelf) }
}

fn Entry.has_good(self, fact: Fact) -> Bool {
  match fact {
    :egg => @id() is not none
    :outcome => @outcome() is not none
    :pen => @pen_number() is not none
    :hen | :cock => not @cell(fact).is_empty()
    :stored => @stored_days() is not none
    :week => @week_set() is not none
    :tray => @tray() is not none
    :first_weight => @first_weight() is not none
  }
}

// The weights that a later day may have. If Day 0 is at fault, they're those that any egg may have,
// so that one slip isn't listed forty times.
fn Entry.later_range(self) -> (Grams, Grams) {
  first = @first_weight() else return (250, 3000)
  (first.ceil_div(2), first)
}

fn Entry.fault(self, column: Column, cell: Str, rule: Str) -> Fault {
  start = cell.first_bytes(40)
  found = if cell.is_empty() { "blank" } else if start == cell { "“{cell}”" } else { "“{start}…”" }
  Fault { row: @row, column, problem: "It’s {found}, but should be {rule}." }
}

spec fn is_number(cell: Str, least: Int, most: Int) -> Bool {
  cell.parse_digits(10) is some(number) and least <= number <= most
}

// The limits on a row that README.md gives. Which words are outcomes and trays is left to the code.
pub spec fn is_good(entry: Entry) -> Bool {
  first = entry.cell(:first_weight).parse_digits(10) else 0
  is_number(entry.cell(:egg), 1, 999_999)
    and entry.outcome() is not none
    and is_number(entry.cell(:pen), 1, 30)
    and entry.cell(:hen).size > 0
    and entry.cell(:cock).size > 0
    and is_number(entry.cell(:stored), 0, 60)
    and is_number(entry.cell(:week), 1, 53)
    and entry.tray() is not none
    and 500 <= first <= 3000
    and every cell in entry.days { cell.size == 0 or is_number(cell, (first + 1) / 2, first) }
}

// The egg has its row's facts, and just its row's weighings, which its curve passes through.
pub spec fn is_egg_of(egg: Egg, entry: Entry) -> Bool {
  entry.cell(:egg).parse_digits(10) == egg.id
    and entry.outcome() == egg.outcome
    and entry.cell(:pen).parse_digits(10) == egg.pen.number
    and entry.cell(:hen) == egg.pen.hen
    and entry.cell(:cock) == egg.pen.cock
    and entry.cell(:stored).parse_digits(10) == egg.stored_days
    and entry.cell(:week).parse_digits(10) == egg.week_set
    and entry.tray() == egg.tray
    and are_weights_of(egg.weights, entry)
    and passes_through(egg.curve, egg.weights)
}

spec fn are_weights_of(weights: [Grams?], entry: Entry) -> Bool {
  is_weight_in(entry.cell(:first_weight), weights, 0)
    and every day in 1..=40 { is_weight_in(entry.days[day - 1], weights, day) }
}

spec fn is_weight_in(cell: Str, weights: [Grams?], day: Int) -> Bool {
  if 0 <= day < weights.size and weights[day] is some(grams) {
    cell.parse_digits(10) == grams
  } else {
    cell.size == 0
  }
}

pub fn Entry.faults(self, columns: Columns) -> List<Fault> {
  claim if is_good(self) { result.is_empty() }
  claim if result.is_empty() and has_every_fact(columns) { is_good(self) }

  // A missing column is one fault in the headings, and not another in each row.
  bad_facts =
    Fact.all.filter(fact => columns.holding(fact).listed_at is not none and not @has_good(fact))
  bad_facts.map(fact => @fault(columns.holding(fact), @cell(fact), fact.rule))
    + @weight_faults(columns)
}

fn Entry.weight_faults(self, columns: Columns) -> List<Fault> {
  (least, most) = @later_range()
  var faults = List<Fault>()
  for at, cell in @days {
    invariant faults.is_empty()
      == every done in @days[..at] { done.size == 0 or is_number(done, least, most) }

    if cell.is_empty() or whole(cell, least, most) is not none { continue }
    rule = "blank, or whole grams from {least} to {most} (half of Day 0’s weight to all of it)"
    faults.push(@fault(columns.days[at], cell, rule))
  }

  faults
}

pub fn Entry.egg(self) -> Egg {
  proved require is_good(self)
  claim never panics
  claim is_egg_of(result, self)

  weights = @weights()
  Egg {
    id: good(@id()),
    pen: Pen { number: good(@pen_number()), hen: @cell(:hen), cock: @cell(:cock) },
    stored_days: good(@stored_days()),
    week_set: good(@week_set()),
    tray: good(@tray()),
    curve: curve_through(weights),
    weights,
    outcome: good(@outcome()),
  }
}

fn good<T>(take value: T?) -> T { value else panic("the row has no faults") }

fn Entry.weights(self) -> Weights {
  proved require is_good(self)
  claim never panics
  claim are_weights_of(result, self) and never_exceeds_first(result)

  weighed_days = if @days.find_last_where(cell => not cell.is_empty()) is some(at) {
    at + 1
  } else {
    0
  }

  List.filled_by(weighed_days + 1, day => {
    cell = if day == 0 { @cell(:first_weight) } else { @days[day - 1] }
    if cell.is_empty() { none } else { Grams.of(good(cell.parse_digits(10))) }
  })
}
