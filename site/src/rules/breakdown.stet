// Splits eggs among the rows of the linked charts, so that each egg is in exactly one row.
import ./egg { Egg, Incubator, PenNumber, Tray, Wait, most_pens, trays_per_incubator }
import ./tally { Tally }

pub fn split(eggs: [Egg], row_count: Size, row_of: fn(Egg) -> Int) -> List<Tally> {
  require eggs.all(egg => 0 <= row_of(egg) < row_count)
  claim result.size == row_count and result.sum(tally => tally.set) == eggs.size
  claim every row in 0..row_count {
    result[row] == Tally.of(eggs.filter(egg => row_of(egg) == row))
  }

  var rows = List<Tally>()
  for row in 0..row_count {
    invariant rows.size == row
      and rows.sum(tally => tally.set) == eggs.count(egg => row_of(egg) < row)
    invariant every done in 0..row {
      rows[done] == Tally.of(eggs.filter(egg => row_of(egg) == done))
    }

    rows.push(Tally.of(eggs.filter(egg => row_of(egg) == row)))
  }

  rows
}

pub fn by_pen(eggs: [Egg]) -> List<Tally> {
  claim result.sum(tally => tally.set) == eggs.size
  claim every pen: PenNumber {
    result[pen - 1] == Tally.of(eggs.filter(egg => egg.pen.number == pen))
  }

  split(eggs, most_pens, egg => egg.pen.number - 1)
}

pub fn by_wait(eggs: [Egg]) -> List<Tally> {
  claim result.sum(tally => tally.set) == eggs.size
  claim every wait: Wait {
    result[Int(wait)] == Tally.of(eggs.filter(egg => egg.wait() == wait))
  }

  split(eggs, Wait.all.size, egg => Int(egg.wait()))
}

pub fn by_incubator(eggs: [Egg]) -> List<Tally> {
  claim result.sum(tally => tally.set) == eggs.size
  claim every incubator: Incubator {
    result[Int(incubator)] == Tally.of(eggs.filter(egg => egg.tray.incubator == incubator))
  }

  split(eggs, Incubator.all.size, egg => Int(egg.tray.incubator))
}

// Where a tray's tally is in the list that `by_tray` returns.
pub fn row_of_tray(tray: Tray) -> Int { Int(tray.incubator) * trays_per_incubator + tray.shelf - 1 }

pub fn by_tray(eggs: [Egg]) -> List<Tally> {
  claim result.sum(tally => tally.set) == eggs.size
  claim every tray: Tray {
    result[row_of_tray(tray)] == Tally.of(eggs.filter(egg => egg.tray == tray))
  }

  split(eggs, Incubator.all.size * trays_per_incubator, egg => row_of_tray(egg.tray))
}
