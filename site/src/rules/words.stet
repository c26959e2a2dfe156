// How the page writes its numbers.
import ./corridor { least_chicks }
import ./egg { Outcome }
import ./ending { carried_from }
import ./tally { Rate, Tally }
import ./timebox { Timebox }
import ./warning { Warning }

type Percent = Decimal(2)

// A loss isn't rounded, or one that's just outside the corridor would look the same as its edge.
pub fn percent(loss: Int) -> Text { "{Percent.units(loss)}%" }

pub fn eggs(count: Int) -> Text { count.with_noun("egg", "eggs") }

pub fn rate(known: Rate?) -> Text {
  if known is some(share) { "{share.percent()}%" } else { "–" }
}

pub fn outcomes(tally: Tally) -> Text {
  if tally.set == 0 { return "No eggs" }
  present = Outcome.all.filter(outcome => tally.count(outcome) > 0)
  counts = present.map(outcome => "{tally.count(outcome)} {outcome.label.lower_ascii()}")
  "{eggs(tally.set)} set: {counts.join(", ")}"
}

pub fn no_corridor() -> Text {
  "There’s no corridor, so no egg can be warned about. It needs {least_chicks} chicks to make it "
    + "from, each weighed on day {carried_from} or later."
}

// Where an egg leaves the corridor, and when.
pub fn departure(warning: Warning) -> Text {
  side = if warning.side == :above { "Above" } else { "Below" }
  if warning.is_outside_now() { "{side} now" } else { "{side} from day {warning.day}" }
}

// A box's edges are on tenths of a percent, so one decimal is exact.
fn edge(loss: Int) -> Text { "{loss / 100}.{loss / 10 % 10}" }

pub fn box(timebox: Timebox) -> Text {
  losses = "{edge(timebox.low)}–{edge(timebox.high)}%"
  if timebox.first_day == timebox.last_day { return "Day {timebox.first_day}, {losses}" }
  "Days {timebox.first_day}–{timebox.last_day}, {losses}"
}

expect percent(1295) == "12.95%" and percent(1300) == "13.00%" and percent(0) == "0.00%"
expect eggs(1) == "1 egg" and eggs(1080) == "1,080 eggs"
expect box(Timebox { first_day: 7, last_day: 7, low: 50, high: 1230 }) == "Day 7, 0.5–12.3%"
