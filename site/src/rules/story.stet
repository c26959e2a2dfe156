// Tells one egg's course in a sentence or two.
import ./corridor { Corridor }
import ./egg { Egg, final_day }
import ./forecast { Warning, trend_days }
import ./words

pub fn tell(egg: Egg, corridor: Corridor) -> Text {
  if egg.outcome != :incubating { return looking_back(egg, corridor) }
  if not forecast.has_trend(egg) { return "It was set today, so it gets a forecast tomorrow." }
  pace = if egg.age() < trend_days { "its pace so far" } else { "this past week’s pace" }
  ending = "At {pace} it will have lost "
    + "{words.percent(forecast.expected_loss(egg, final_day))} by day {final_day}."
  warning = forecast.warning_for(egg, corridor) else return "It’s on course. {ending}"
  "{leaving(warning)} {ending} {advice(warning)}"
}

fn looking_back(egg: Egg, corridor: Corridor) -> Text {
  side = corridor.on(egg.age()).side_of(egg.latest_loss())
  course = "It lost {words.percent(egg.latest_loss())}, and ended {side.name} the corridor."
  if egg.outcome != :infertile { return course }
  "{course} It was never fertile, so it doesn’t count against its incubator."
}

fn leaving(warning: Warning) -> Text {
  if warning.day == warning.egg.age() { return "It’s {warning.side.name} the corridor now." }
  "It’s heading {warning.side.name} the corridor, from day {warning.day}."
}

fn advice(warning: Warning) -> Str {
  match warning.ending {
    :above => "Damper air would slow its loss."
    :inside => "That’s inside the corridor, so just keep an eye on it."
    :below => "Drier air would speed its loss."
  }
}
