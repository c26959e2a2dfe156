// The corridor that successful eggs followed: on each day, the range that holds the middle nine
// tenths of the eggs that hatched.
import ./egg { Day, Egg, final_day }
import ./ending { carried_loss, has_ending }

pub type Side = below | inside | above

// An egg that was putting on weight can be carried on to a loss that's below zero.
pub data Band { low: Int, high: Int } where low <= high

pub fn Band.side_of(self, loss: Int) -> Side {
  if loss < @low { :below } else if loss > @high { :above } else { :inside }
}

pub fn Band.middle(self) -> Int { (@low + @high) / 2 }

// How far a loss is past the nearer edge, which is 0 if it's inside.
pub fn Band.distance_to(self, loss: Int) -> Int { max(max(@low - loss, loss - @high), 0) }

// The band leaves out at most a twentieth of the losses on each side, and no narrower one would.
spec fn is_middle_of(band: Band, losses: [Int]) -> Bool {
  20 * losses.count(loss => loss < band.low) <= losses.size
    and 20 * losses.count(loss => loss > band.high) <= losses.size
    and 20 * losses.count(loss => loss <= band.low) > losses.size
    and 20 * losses.count(loss => loss >= band.high) > losses.size
}

// The ends are left out so that one lucky chick can't widen the corridor.
fn middle_band(losses: [Int]) -> Band {
  require losses.size > 0
  claim is_middle_of(result, losses)

  ordered = losses.sorted()
  skipped = ordered.size / 20
  Band { low: ordered[skipped], high: ordered[ordered.size - 1 - skipped] }
}

pub type Corridor {
  pub readonly bands: List<Band>,
  pub readonly chick_count: Size,
  // Each of its chicks' own curves reaches this day.
  pub readonly weighed_until: Day,
}
  claim @bands.size == final_day + 1

pub const least_chicks = 20

// There's no corridor until enough eggs that were weighed near the end have hatched.
pub fn Corridor.find(eggs: [Egg]) -> Corridor? {
  spec hatched = eggs.filter(egg => egg.outcome == :hatched and has_ending(egg))
  claim (result is none) == (hatched.size < 20)
  claim if result is some(corridor) { corridor.chick_count == hatched.size }
  claim if result is some(corridor) {
    every day in 0..=final_day {
      is_middle_of(corridor.bands[day], hatched.map(egg => carried_loss(egg, day)))
    }
  }

  chicks = eggs.filter(egg => egg.outcome == :hatched and has_ending(egg))
  if chicks.size < least_chicks { return none }
  weighed_until = chicks.map(chick => chick.age()).min() else panic("there are chicks")
  var bands = List<Band>()
  for day in 0..=final_day {
    invariant bands.size == day
    invariant every done in 0..day {
      is_middle_of(bands[done], chicks.map(egg => carried_loss(egg, done)))
    }

    bands.push(middle_band(chicks.map(chick => carried_loss(chick, day))))
  }

  Corridor { bands, chick_count: chicks.size, weighed_until }
}

pub fn Corridor.on(self, day: Day) -> Band { @bands[day] }

pub fn Corridor.ending_of(self, egg: Egg) -> Side {
  require has_ending(egg)

  @on(final_day).side_of(carried_loss(egg, final_day))
}

// The finished eggs that ended on this side of the corridor.
pub fn Corridor.ended(self, side: Side, eggs: [Egg]) -> List<Egg> {
  spec last = @bands[final_day]
  claim result == eggs.filter(
    egg => has_ending(egg) and match side {
      :below => carried_loss(egg, final_day) < last.low
      :inside => last.low <= carried_loss(egg, final_day) <= last.high
      :above => carried_loss(egg, final_day) > last.high
    }
  )

  eggs.filter(egg => has_ending(egg) and @ending_of(egg) == side)
}
