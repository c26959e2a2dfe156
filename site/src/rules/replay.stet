// Tries the warnings on the season's finished eggs, to show how much a warning is worth.
import ./corridor { Corridor }
import ./egg { Day, Egg, final_day }
import ./forecast { trend_start }
import ./warning { is_off_course, is_outside, warning_for }
import ./weighing { weighing_by }

// This reads no weighing after `replayed`, so a replay can't gain from hindsight. The days since
// the last one are left out too, as their losses are worked out from the next.
spec fn was_off_course(egg: Egg, corridor: Corridor, replayed: Day) -> Bool {
  today = weighing_by(egg.weights, replayed).0
  start = trend_start(today)
  today >= 1 and any day in today..=final_day {
    is_outside(
      egg.curve[today] + (egg.curve[today] - egg.curve[start]) * (day - today) / (today - start),
      corridor,
      day,
    )
  }
}

// The finished eggs that would have been warned about on `day`, and those that wouldn't.
pub fn replay(eggs: [Egg], corridor: Corridor, day: Day) -> (List<Egg>, List<Egg>) {
  spec judged = eggs.filter(egg => egg.outcome != :incubating)
  claim result.0 == judged.filter(egg => was_off_course(egg, corridor, day))
  claim result.1 == judged.filter(egg => not was_off_course(egg, corridor, day))

  var warned = List<Egg>(), passed = List<Egg>()
  for at, egg in eggs {
    spec done = eggs[..at].filter(other => other.outcome != :incubating)

    invariant warned == done.filter(other => was_off_course(other, corridor, day))
    invariant passed == done.filter(other => not was_off_course(other, corridor, day))

    if egg.outcome == :incubating { continue }
    days = weighing_by(egg.weights, day).0 + 1
    as_it_was = Egg {
      ..egg,
      weights: egg.weights[..days],
      curve: egg.curve[..days],
      outcome: :incubating,
    }

    prove is_off_course(as_it_was, corridor) == was_off_course(egg, corridor, day)
    if warning_for(as_it_was, corridor) is none { passed.push(egg) } else { warned.push(egg) }
  }

  (warned, passed)
}
