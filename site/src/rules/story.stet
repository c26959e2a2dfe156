// Tells one egg's course in a sentence or two.
import ./advice
import ./corridor { Corridor }
import ./egg { Egg, final_day }
import ./ending { carried_loss, has_ending }
import ./forecast { trend_days }
import ./warning { Warning, warning_for }
import ./words

pub fn tell(egg: Egg, corridor: Corridor?) -> Text {
  if egg.outcome != :incubating { return looking_back(egg, corridor) }
  if not forecast.has_trend(egg) {
    return "It has only its first weighing, so it can’t be judged yet."
  }

  pace = if egg.age() < trend_days { "its pace so far" } else { "this past week’s pace" }
  outlook = "At {pace} it will have lost "
    + "{words.percent(forecast.expected_loss(egg, final_day))} by day {final_day}."
  known = corridor else return "{outlook} There’s no corridor to judge it by."
  warning = warning_for(egg, known) else return "It’s on course. {outlook}"
  "{leaving(warning)} {outlook} {advice.need(warning).advice}"
}

fn looking_back(egg: Egg, corridor: Corridor?) -> Text {
  course = whole_course(egg, corridor)
  if egg.outcome != :infertile { return course }
  "{course} It was never fertile, so it doesn’t count against its incubator."
}

fn whole_course(egg: Egg, corridor: Corridor?) -> Text {
  lost = words.percent(egg.latest_loss())
  stopped = "It was last weighed on day {egg.age()}, when it had lost {lost}."
  if not has_ending(egg) {
    return "{stopped} That’s too soon to say where it would have ended."
  }

  known = corridor else return stopped
  final_loss = carried_loss(egg, final_day)
  ended = "ended {known.ending_of(egg).name} the corridor"
  if egg.age() == final_day { return "It lost {lost}, and {ended}." }
  "{stopped} Carried on to day {final_day}, that’s {words.percent(final_loss)}, so it {ended}."
}

fn leaving(warning: Warning) -> Text {
  if warning.is_outside_now() { return "It’s {warning.side.name} the corridor now." }
  "It’s heading {warning.side.name} the corridor, from day {warning.day}."
}
