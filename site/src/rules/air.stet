// What an incubator's air has cost: the eggs that died in it, and ended outside the corridor.
import ./corridor { Corridor }
import ./egg { Egg, Incubator, final_day }
import ./ending { carried_loss, has_ending }

pub data Cost { too_dry: Size, too_damp: Size }

pub table Verdict | label: Str {
  dry             | "Runs dry"
  damp            | "Runs damp"
}

spec fn died_in(egg: Egg, incubator: Incubator) -> Bool {
  egg.tray.incubator == incubator and (egg.outcome == :died_early or egg.outcome == :died_late)
}

pub fn cost(eggs: [Egg], corridor: Corridor, incubator: Incubator) -> Cost {
  spec last = corridor.bands[final_day]
  claim result.too_dry == eggs.count(egg => {
    died_in(egg, incubator) and has_ending(egg) and carried_loss(egg, final_day) > last.high
  })

  claim result.too_damp == eggs.count(egg => {
    died_in(egg, incubator) and has_ending(egg) and carried_loss(egg, final_day) < last.low
  })

  // An infertile egg would have failed in any air, so it never counts against an incubator.
  failed = eggs.filter(egg => {
    egg.tray.incubator == incubator and egg.outcome is :died_early | :died_late
  })

  Cost {
    too_dry: corridor.ended(:above, failed).size,
    too_damp: corridor.ended(:below, failed).size,
  }
}

// Wherever an egg is put among others, it adds at most one to the two counts together. It adds
// nothing to another incubator's, or if it hatched, was infertile or is still incubating.
pub proof fn an_egg_counts_once_at_most(
  others: [Egg],
  egg: Egg,
  at: Size,
  together: [Egg],
  corridor: Corridor,
  incubator: Incubator,
) {
  require at <= others.size and together == others[..at] + [egg] + others[at..]

  spec without = cost(others, corridor, incubator)
  spec with_it = cost(together, corridor, incubator)
  claim with_it.too_dry + with_it.too_damp <= without.too_dry + without.too_damp + 1
  claim if egg.tray.incubator != incubator { with_it == without }
  claim if egg.outcome is :hatched | :infertile | :incubating { with_it == without }
}

const enough_lost = 5

fn outweighs(count: Size, other: Size) -> Bool { count >= enough_lost and count >= 2 * other }

pub fn Cost.verdict(self) -> Verdict? {
  claim (result == Verdict.dry) == (@too_dry >= 5 and @too_dry >= 2 * @too_damp)
  claim (result == Verdict.damp) == (@too_damp >= 5 and @too_damp >= 2 * @too_dry)

  // Heeding it never sends the air toward the side that has cost as many eggs, or more.
  claim if result == Verdict.dry { @too_dry > @too_damp }
  claim if result == Verdict.damp { @too_damp > @too_dry }

  if outweighs(@too_dry, @too_damp) { return Verdict.dry }
  if outweighs(@too_damp, @too_dry) { return Verdict.damp }
  none
}
