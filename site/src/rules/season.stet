// Makes up a season of eggs. It has stories in it for a farmer to find: a pen with porous shells
// and one with thick ones, a cock who's often infertile, a dry tray and a damp one, eggs that were
// stored too long, and a humidifier that has failed twice.
import random { Rng }
import ./egg { Curve, Egg, Grams, Incubator, Loss, Outcome, Pen, Tray, final_day }

const pens: List<Pen> = [
  Pen { number: 1, hen: "Amara", cock: "Bongo" },
  Pen { number: 2, hen: "Bella", cock: "Duke" },
  Pen { number: 3, hen: "Cleo", cock: "Kito" },
  Pen { number: 4, hen: "Dot", cock: "Major" },
  Pen { number: 5, hen: "Elsa", cock: "Rafi" },
  Pen { number: 6, hen: "Fern", cock: "Otto" },
  Pen { number: 7, hen: "Gigi", cock: "Tau" },
  Pen { number: 8, hen: "Hazel", cock: "Zulu" },
  Pen { number: 9, hen: "Imara", cock: "Pip" },
]

const incubators: List<Incubator> = [:a, :b, :c]
const shelves = 6

// Each week, one tray in each incubator is loaded.
pub const weeks = 30
const eggs_per_load = 12

// Days are counted from the first setting. The latest eggs were set three days ago.
const today = 7 * (weeks - 1) + 3
const hatch_day = 42

// Paces are in hundredths of a percent a day. The ideal one loses 14% in 40 days.
const ideal_pace = 35.0
const fastest_pace = 60.0

table porosity(pen: Int) -> F64 {
  3    => 1.27
  7    => 0.76
  2    => 1.05
  9    => 0.96
  else => 1.0
}

table fertility(pen: Int) -> F64 {
  5    => 0.48
  8    => 0.78
  else => 0.88
}

// The top of C is beside the fan, and the bottom of A is over the water pan.
table dryness(incubator: Incubator, shelf: Int) -> F64 {
  :c | 1 => 1.3
  :c | 2 => 1.1
  :a | 6 => 0.74
  _  | _ => 1.0
}

// B's humidifier failed for nine days in the middle of the season, and has been failing again for
// the last six.
fn humidifier_fault(incubator: Incubator, date: Int) -> F64 {
  if incubator == :b and (88 <= date < 97 or date > today - 6) { 1.35 } else { 1.0 }
}

// A shared link means the same eggs only as long as this seed stays the same.
const shown_seed = 1

// The season that the page shows until the farmer loads their own.
pub fn made_up() -> List<Egg> { make(shown_seed) }

fn make(seed: Int) -> List<Egg> {
  var rng = random.new(seed), eggs = List<Egg>()
  for week in 1..=weeks {
    for incubator in incubators {
      tray = Tray { incubator, shelf: (week - 1) % shelves + 1 }
      for _ in 0..eggs_per_load { eggs.push(make_egg(edit rng, eggs.size + 1, week, tray)) }
    }
  }

  eggs
}

fn make_egg(edit rng: Rng, id: Int, week: Int, tray: Tray) -> Egg {
  pen = pens[rng.below(pens.size)]
  stored_days = if rng.chance(0.55) { rng.between(1, 7) } else { rng.between(3, 15) }
  grams_at_set = (1480.0 + 110.0 * scatter(edit rng)).to_int_clamped(1100, 1900)
  date_set = 7 * (week - 1)
  curve = make_curve(edit rng, pen, tray, date_set)
  outcome = if today - date_set < hatch_day {
    Outcome.incubating
  } else {
    fate(edit rng, pen, stored_days, curve[final_day])
  }

  weights = curve.map(loss => Grams.of((grams_at_set * (10_000 - loss) + 5_000) / 10_000))
  Egg { id, pen, stored_days, week_set: week, tray, weights, curve, outcome }
}

fn make_curve(edit rng: Rng, pen: Pen, tray: Tray, date_set: Int) -> Curve {
  shell = porosity(pen.number) * (1.0 + 0.1 * scatter(edit rng))
  usual_pace = ideal_pace * shell * dryness(tray.incubator, tray.shelf)
  crack_day = if rng.chance(0.03) { rng.between(6, 30) } else { final_day + 1 }
  var curve: List<Loss> = [0], loss = 0.0, drift = 0.0
  for day in 1..=min(today - date_set, final_day) {
    drift = 0.75 * drift + 0.06 * scatter(edit rng)
    leak = if day >= crack_day { 1.55 } else { 1.0 }
    pace = usual_pace * (1.0 + drift) * leak * humidifier_fault(tray.incubator, date_set + day)
    loss += min(pace, fastest_pace)
    curve.push(loss.to_int_clamped(0, 10_000))
  }

  curve
}

// The pen decides fertility, storage brings early deaths, and water loss brings late ones.
fn fate(edit rng: Rng, pen: Pen, stored_days: Int, final_loss: Loss) -> Outcome {
  if not rng.chance(fertility(pen.number)) { return :infertile }
  if rng.chance(0.04 + 0.045 * F64(max(stored_days - 7, 0))) { return :died_early }
  points_off = (F64(final_loss) - ideal_pace * F64(final_day)).abs() / 100.0
  risk = 0.04 + 0.24 * max(points_off - 2.0, 0.0)
  if rng.chance(min(risk, 0.96)) { :died_late } else { :hatched }
}

// A bell-shaped number from -3 to 3. Rng.normal may change between releases, and a shared link
// should go on selecting the same eggs.
fn scatter(edit rng: Rng) -> F64 { 2.0 * (rng.float() + rng.float() + rng.float() - 1.5) }
