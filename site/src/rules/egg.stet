// What the hatchery records about an egg.

// Eggs are weighed until this day, when they move to the hatcher.
pub const final_day = 40
pub const most_pens = 30
pub const trays_per_incubator = 12

pub type Day = Int where 0 <= it <= final_day

// The share of its first weight that an egg has lost, in hundredths of a percent. Whole numbers
// keep the test for "inside a box" exact, even on the box's edge.
pub type Loss = Int where 0 <= it <= 10_000

// The loss on each day, from day 0 to the latest weighing.
pub type Curve = List<Loss> where 1 <= it.size <= final_day + 1

pub type Grams = Int where 1 <= it <= 3000

// The weight on each day from day 0 to the latest weighing, which is none if it wasn't weighed.
pub type Weights = List<Grams?>
  where 1 <= it.size <= final_day + 1 and it[0] is not none and it[it.size - 1] is not none

pub fn first_weight(weights: Weights) -> Grams { weights[0] else panic("day 0 is weighed") }

pub table Outcome | label: Str {
  hatched         | "Hatched"
  died_late       | "Died late"
  died_early      | "Died early"
  infertile       | "Infertile"
  incubating      | "Incubating"
}

pub type PenNumber = Int where 1 <= it <= most_pens

// Each breeding pen holds one pair, so an egg's pen gives its parents.
pub data Pen { key number: PenNumber, hen: Text, cock: Text }

pub fn Pen.parents(self) -> Text { "{@hen} & {@cock}" }

pub table Incubator | letter: Str {
  a                 | "A"
  b                 | "B"
  c                 | "C"
  d                 | "D"
  e                 | "E"
  f                 | "F"
}

// Trays are numbered from the top of their incubator.
pub type Shelf = Int where 1 <= it <= trays_per_incubator
pub data Tray { incubator: Incubator, shelf: Shelf }

pub fn all_trays() -> List<Tray> {
  Incubator.all.flat_map(incubator => {
    List.filled_by(trays_per_incubator, i => Tray { incubator, shelf: i + 1 })
  })
}

pub fn Tray.label(self) -> Text { "{@incubator.letter}{@shelf}" }

// How long an egg waited between being laid and being set.
pub table Wait | label: Str {
  fresh        | "0–3"
  short        | "4–6"
  medium       | "7–9"
  long         | "10–12"
  stale        | "13+"
}

pub table wait_for(days: Size) -> Wait {
  0..=3   => :fresh
  4..=6   => :short
  7..=9   => :medium
  10..=12 => :long
  else    => :stale
}

pub data Egg {
  key id: Int,
  pen: Pen,
  stored_days: Size,
  week_set: Int,
  tray: Tray,
  weights: Weights,
  curve: Curve,
  outcome: Outcome,
} where weights.size == curve.size

// The day of the latest weighing.
pub fn Egg.age(self) -> Day { @curve.size - 1 }

pub fn Egg.latest_loss(self) -> Loss {
  claim result == @curve.last()

  @curve[@age()]
}

pub fn Egg.grams_at_set(self) -> Grams { first_weight(@weights) }

pub fn Egg.latest_grams(self) -> Grams { @weights[@age()] else panic("its last day is weighed") }

pub fn Egg.wait(self) -> Wait {
  // Each wait is the days that its label says.
  claim match result {
    :fresh => @stored_days <= 3
    :short => 4 <= @stored_days <= 6
    :medium => 7 <= @stored_days <= 9
    :long => 10 <= @stored_days <= 12
    :stale => @stored_days >= 13
  }

  wait_for(@stored_days)
}
