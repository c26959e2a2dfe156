// How the page writes its numbers.
import ./corridor { Side }
import ./egg { Outcome }
import ./forecast { Warning }
import ./tally { Rate, Tally }
import ./timebox { Timebox }

// A loss to the nearest tenth of a percent, without the percent sign.
pub fn tenths(loss: Int) -> Text {
  rounded = (loss + 5) / 10
  "{rounded / 10}.{rounded % 10}"
}

pub fn percent(loss: Int) -> Text { "{tenths(loss)}%" }

pub fn eggs(count: Int) -> Text { count.with_noun("egg", "eggs") }

pub fn rate(known: Rate?) -> Text {
  if known is some(share) { "{share.percent()}%" } else { "–" }
}

pub fn outcomes(tally: Tally) -> Text {
  if tally.set == 0 { return "No eggs" }
  present = Outcome.all.filter(outcome => tally.count(outcome) > 0)
  counts = present.map(outcome => "{tally.count(outcome)} {outcome.label.lower_ascii()}")
  "{eggs(tally.set)} set: {counts.join(", ")}"
}

pub fn heading(warning: Warning) -> Text {
  side = if warning.side == :above { "Above" } else { "Below" }
  if warning.day == warning.egg.age() { "{side} now" } else { "{side} from day {warning.day}" }
}

// An egg above the corridor is drying out, and one below it is holding on to its water.
pub table remedy(ending: Side) -> Str {
  :above  => "Damper air"
  :inside => "Just watching"
  :below  => "Drier air"
}

pub fn box(timebox: Timebox) -> Text {
  losses = "{tenths(timebox.low)}–{percent(timebox.high)}"
  if timebox.first_day == timebox.last_day { return "Day {timebox.first_day}, {losses}" }
  "Days {timebox.first_day}–{timebox.last_day}, {losses}"
}

expect percent(1295) == "13.0%" and percent(1294) == "12.9%" and percent(0) == "0.0%"
expect eggs(1) == "1 egg" and eggs(1080) == "1,080 eggs"
expect box(Timebox { first_day: 7, last_day: 7, low: 50, high: 1230 }) == "Day 7, 0.5–12.3%"
