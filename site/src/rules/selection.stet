// Which eggs the farmer has asked to see, by drawing boxes and by picking from the linked charts.
import ./egg { Day, Egg, Incubator, PenNumber, Tray, Wait }
import ./timebox { Timebox }

pub type Place = incubator(Incubator) | tray(Tray)

pub fn Place.covers(self, tray: Tray) -> Bool {
  match self {
    :incubator(incubator) => tray.incubator == incubator
    :tray(own) => tray == own
  }
}

pub fn Place.label(self) -> Text {
  match self {
    :incubator(incubator) => "Incubator {incubator.letter}"
    :tray(tray) => "Tray {tray.label()}"
  }
}

// A pick that's none lets every egg through.
pub data Picks { pen: PenNumber? = none, wait: Wait? = none, place: Place? = none }

pub fn Picks.allow(self, egg: Egg) -> Bool {
  if @pen is some(pen) and egg.pen.number != pen { return false }
  if @wait is some(wait) and egg.wait() != wait { return false }
  if @place is some(place) and not place.covers(egg.tray) { return false }

  true
}

pub data Selection { boxes: List<Timebox> = [], picks: Picks = Picks {} }

// The brief's rule, written without the code that it checks.
spec fn stays_within_all(egg: Egg, boxes: [Timebox]) -> Bool {
  every box in boxes {
    every day in box.first_day..=box.last_day {
      day < egg.curve.size and box.low <= egg.curve[day] <= box.high
    }
  }
}

pub fn inside(eggs: [Egg], boxes: [Timebox]) -> List<Egg> {
  claim result == eggs.filter(egg => stays_within_all(egg, boxes))

  eggs.filter(egg => boxes.all(box => box.holds(egg)))
}

spec fn matches_picks(egg: Egg, picks: Picks) -> Bool {
  (picks.pen is none or picks.pen == egg.pen.number)
    and (picks.wait is none or picks.wait == egg.wait())
    and (picks.place is none
      or picks.place == Place.tray(egg.tray)
      or picks.place == Place.incubator(egg.tray.incubator))
}

pub fn picked(eggs: [Egg], picks: Picks) -> List<Egg> {
  claim result == eggs.filter(egg => matches_picks(egg, picks))

  eggs.filter(egg => picks.allow(egg))
}

// No pick brings back an egg that a box has left out.
pub proof fn selected_eggs_are_in_every_box(eggs: [Egg], selection: Selection) {
  spec selected = picked(inside(eggs, selection.boxes), selection.picks)
  claim every egg in selected { stays_within_all(egg, selection.boxes) }
}

spec fn was_weighed_outside(egg: Egg, boxes: [Timebox]) -> Bool {
  any box in boxes {
    any day in box.first_day..=box.last_day {
      day < egg.curve.size and (egg.curve[day] < box.low or egg.curve[day] > box.high)
    }
  }
}

// The incubating eggs that are left out only because they're too young: they've kept to every box
// so far, but haven't reached the end of one.
pub fn count_too_young(eggs: [Egg], boxes: [Timebox]) -> Size {
  claim result == eggs.count(egg => {
    egg.outcome == :incubating
      and not stays_within_all(egg, boxes)
      and not was_weighed_outside(egg, boxes)
  })

  eggs.count(egg => egg.outcome == :incubating and only_stops_short(egg, boxes))
}

// The finished eggs that are left out only because their weighings stop before a box ends.
pub fn count_stopped_short(eggs: [Egg], boxes: [Timebox]) -> Size {
  claim result == eggs.count(egg => {
    egg.outcome != :incubating
      and not stays_within_all(egg, boxes)
      and not was_weighed_outside(egg, boxes)
  })

  eggs.count(egg => egg.outcome != :incubating and only_stops_short(egg, boxes))
}

// No egg is dropped without a word, or counted twice. Each is selected, or has a curve that's seen
// to leave a box, or is in one of the two counts.
pub proof fn every_egg_is_accounted_for(eggs: [Egg], boxes: [Timebox]) {
  claim eggs.size
    == inside(eggs, boxes).size
      + eggs.count(egg => was_weighed_outside(egg, boxes))
      + count_too_young(eggs, boxes)
      + count_stopped_short(eggs, boxes)
}

// An egg that's finished, or has been weighed to the end, is never put down as too young.
pub proof fn no_finished_egg_is_too_young(eggs: [Egg], boxes: [Timebox]) {
  claim count_too_young(eggs, boxes)
    <= eggs.count(egg => egg.outcome == :incubating and egg.curve.size <= 40)
}

// The last day of a box, if no egg was weighed that late.
pub fn unreached_day(eggs: [Egg], boxes: [Timebox]) -> Day? {
  claim (result is none) == every box in boxes {
    any egg in eggs { box.last_day < egg.curve.size }
  }

  claim if result is some(day) {
    boxes.any(box => box.last_day == day) and eggs.all(egg => egg.curve.size <= day)
  }

  // The boxes are never blamed for this while they hold an egg.
  claim if result is not none { inside(eggs, boxes).is_empty() }

  boxes.first_where(box => eggs.all(egg => egg.age() < box.last_day))?.last_day
}

fn only_stops_short(egg: Egg, boxes: [Timebox]) -> Bool {
  boxes.any(box => egg.age() < box.last_day) and boxes.all(box => has_kept_to(egg, box))
}

fn has_kept_to(egg: Egg, box: Timebox) -> Bool {
  if egg.age() < box.first_day { return true }
  Timebox { ..box, last_day: min(box.last_day, egg.age()) }.holds(egg)
}
