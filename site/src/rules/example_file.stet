// The example file: some of the made-up eggs, as a real hatchery would have recorded them.
import ./egg { Egg, Weights, final_day }
import ./record_writing
import ./season
import ./weighing { curve_through }

// Infertile eggs and early deaths are found when the eggs are candled, and are taken out.
const candling_day = 14

pub fn file() -> Text {
  record_writing.write(season.made_up().filter(egg => egg.id % 7 == 1).map(as_recorded))
}

fn as_recorded(egg: Egg) -> Egg {
  last_day = match egg.outcome {
    :infertile | :died_early => candling_day
    :incubating => egg.age() / 7 * 7
    :hatched | :died_late => final_day
  }

  weights: Weights = List.filled_by(last_day + 1, day => {
    if day % 7 == 0 or day == final_day { egg.weights[day] } else { none }
  })

  Egg { ..egg, curve: curve_through(weights), weights }
}
