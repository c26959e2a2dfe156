// Splits eggs among the rows of the linked charts, so that each egg is in exactly one row.
import ./egg { Egg, Incubator, PenNumber, Tray, Wait, final_day, most_pens, trays_per_incubator }
import ./ending { carried_loss, has_ending }
import ./tally { Tally }

fn split(eggs: [Egg], row_count: Size, row_of: fn(Egg) -> Int) -> List<Tally> {
  require eggs.all(egg => 0 <= row_of(egg) < row_count)
  claim result.size == row_count and result.sum(tally => tally.set) == eggs.size
  claim every row in 0..row_count {
    result[row] == Tally.of(eggs.filter(egg => row_of(egg) == row))
  }

  var rows = List<Tally>()
  for row in 0..row_count {
    invariant rows.size == row
      and rows.sum(tally => tally.set) == eggs.count(egg => row_of(egg) < row)
    invariant every done in 0..row {
      rows[done] == Tally.of(eggs.filter(egg => row_of(egg) == done))
    }

    rows.push(Tally.of(eggs.filter(egg => row_of(egg) == row)))
  }

  rows
}

pub fn by_pen(eggs: [Egg]) -> List<Tally> {
  claim result.sum(tally => tally.set) == eggs.size
  claim every pen: PenNumber {
    result[pen - 1] == Tally.of(eggs.filter(egg => egg.pen.number == pen))
  }

  split(eggs, most_pens, egg => egg.pen.number - 1)
}

pub fn by_wait(eggs: [Egg]) -> List<Tally> {
  claim result.sum(tally => tally.set) == eggs.size
  claim every wait: Wait {
    result[Int(wait)] == Tally.of(eggs.filter(egg => egg.wait() == wait))
  }

  split(eggs, Wait.all.size, egg => Int(egg.wait()))
}

pub fn by_incubator(eggs: [Egg]) -> List<Tally> {
  claim result.sum(tally => tally.set) == eggs.size
  claim every incubator: Incubator {
    result[Int(incubator)] == Tally.of(eggs.filter(egg => egg.tray.incubator == incubator))
  }

  split(eggs, Incubator.all.size, egg => Int(egg.tray.incubator))
}

// Where a tray's tally is in the list that `by_tray` returns.
pub fn row_of_tray(tray: Tray) -> Int { Int(tray.incubator) * trays_per_incubator + tray.shelf - 1 }

pub fn by_tray(eggs: [Egg]) -> List<Tally> {
  claim result.sum(tally => tally.set) == eggs.size
  claim every tray: Tray {
    result[row_of_tray(tray)] == Tally.of(eggs.filter(egg => egg.tray == tray))
  }

  split(eggs, Incubator.all.size * trays_per_incubator, egg => row_of_tray(egg.tray))
}

// The columns of final loss run from 6% to 24%, two points at a time.
pub const least_loss = 600
pub const column_width = 200
pub const column_count = 9

// The first and last columns also take whatever is beyond them. An egg with no ending is in none.
fn column_of(egg: Egg) -> Int {
  if not has_ending(egg) { return -1 }
  ((carried_loss(egg, final_day) - least_loss) / column_width).clamp(0, column_count - 1)
}

spec fn is_in_column(loss: Int, column: Int) -> Bool {
  (column == 0 or loss >= 600 + 200 * column) and (column == 8 or loss < 800 + 200 * column)
}

pub fn by_final_loss(eggs: [Egg]) -> List<Tally> {
  claim result.sum(tally => tally.set) == eggs.count(has_ending)
  claim every column in 0..9 {
    result[column] == Tally.of(
      eggs.filter(has_ending).filter(egg => is_in_column(carried_loss(egg, final_day), column))
    )
  }

  split(eggs.filter(has_ending), column_count, column_of)
}
