// Counts what became of a group of eggs. Every count and rate on the page comes from a Tally.
import ./egg { Egg, Outcome }

// A rate keeps its counts, so that the page can show how many eggs are behind it.
pub data Rate { part: Int, whole: Int } where 0 <= part <= whole and whole > 0

// Rounds to the nearest percent, and a half goes up.
pub fn Rate.percent(self) -> Int {
  claim -@whole < 2 * (result * @whole - 100 * @part) <= @whole
  claim 0 <= result <= 100

  (200 * @part + @whole) / (2 * @whole)
}

// A rate from fewer eggs than this is too shaky to point at.
pub const enough_eggs = 10

// Whether this is worth a farmer's attention, at 15 points or more below the usual rate.
pub fn Rate.is_well_below(self, usual: Rate) -> Bool {
  @whole >= enough_eggs and @percent() <= usual.percent() - 15
}

pub type Tally {
  pub readonly set: Size = 0,
  pub readonly hatched: Size = 0,
  pub readonly died_late: Size = 0,
  pub readonly died_early: Size = 0,
  pub readonly infertile: Size = 0,
  pub readonly incubating: Size = 0,
}
  // Outcome counts always add up to eggs set.
  claim @set == @hatched + @died_late + @died_early + @infertile + @incubating

pub fn Tally.of(eggs: [Egg]) -> Tally {
  claim result.set == eggs.size
  claim result.hatched == eggs.count(egg => egg.outcome == :hatched)
  claim result.died_late == eggs.count(egg => egg.outcome == :died_late)
  claim result.died_early == eggs.count(egg => egg.outcome == :died_early)
  claim result.infertile == eggs.count(egg => egg.outcome == :infertile)
  claim result.incubating == eggs.count(egg => egg.outcome == :incubating)

  var tally = Tally {}
  for egg in eggs { tally.add(egg.outcome) }

  tally
}

fn Tally.add(edit self, outcome: Outcome) {
  @set += 1
  match outcome {
    :hatched => @hatched += 1
    :died_late => @died_late += 1
    :died_early => @died_early += 1
    :infertile => @infertile += 1
    :incubating => @incubating += 1
  }
}

pub fn Tally.count(self, outcome: Outcome) -> Size {
  match outcome {
    :hatched => @hatched
    :died_late => @died_late
    :died_early => @died_early
    :infertile => @infertile
    :incubating => @incubating
  }
}

// Nobody knows yet whether an incubating egg is fertile, so this counts only finished ones.
pub fn Tally.fertile(self) -> Int { @hatched + @died_late + @died_early }

// The share of finished, fertile eggs that hatched. It's none, and not 0%, if there are none.
pub fn Tally.hatch_rate(self) -> Rate? {
  if @fertile() == 0 { return none }
  Rate { part: @hatched, whole: @fertile() }
}

// The share of finished eggs that were fertile.
pub fn Tally.fertility(self) -> Rate? {
  finished = @set - @incubating
  if finished == 0 { return none }
  Rate { part: @fertile(), whole: finished }
}

pub proof fn hatch_rate_is_chicks_over_fertile_eggs(eggs: [Egg]) {
  spec chicks = eggs.count(egg => egg.outcome == :hatched)
  spec early = eggs.count(egg => egg.outcome == :died_early)
  spec late = eggs.count(egg => egg.outcome == :died_late)
  claim match Tally.of(eggs).hatch_rate() {
    some(rate) => rate.part == chicks and rate.whole == chicks + early + late
    none => chicks + early + late == 0
  }
}

pub proof fn fertility_is_fertile_over_finished_eggs(eggs: [Egg]) {
  spec finished = eggs.count(egg => egg.outcome != :incubating)
  spec fertile = finished - eggs.count(egg => egg.outcome == :infertile)
  claim Tally.of(eggs).fertile() == fertile
  claim match Tally.of(eggs).fertility() {
    some(rate) => rate.part == fertile and rate.whole == finished
    none => finished == 0
  }
}

// The charts read a tally through `count`, so that has to be right for each outcome too.
pub proof fn each_count_is_of_its_outcome(eggs: [Egg], outcome: Outcome) {
  claim Tally.of(eggs).count(outcome) == eggs.count(egg => egg.outcome == outcome)
}

// Wherever an infertile egg is put among others, their hatch rate stays as it was.
pub proof fn infertile_eggs_never_count(others: [Egg], egg: Egg, at: Size, together: [Egg]) {
  require egg.outcome == :infertile
  require at <= others.size and together == others[..at] + [egg] + others[at..]
  claim Tally.of(together).hatch_rate() == Tally.of(others).hatch_rate()
}

// An egg that's still incubating moves neither rate.
pub proof fn incubating_eggs_never_count(others: [Egg], egg: Egg, at: Size, together: [Egg]) {
  require egg.outcome == :incubating
  require at <= others.size and together == others[..at] + [egg] + others[at..]
  claim Tally.of(together).hatch_rate() == Tally.of(others).hatch_rate()
  claim Tally.of(together).fertility() == Tally.of(others).fertility()
}
