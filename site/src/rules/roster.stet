// The pens and trays that a season has. The charts draw a row for each, so an egg whose own was
// missing here would be in no row.
import ./egg { Egg, Pen, Tray, all_trays, most_pens }

pub fn pens(eggs: [Egg]) -> List<Pen> {
  claim every egg in eggs {
    any pen in result { pen.number == egg.pen.number }
  }

  claim every pen in result {
    any egg in eggs { egg.pen == pen }
  }

  claim every i in 1..result.size { result[i - 1].number < result[i].number }

  var found = List<Pen>()
  for number in 1..=most_pens {
    invariant every egg in eggs {
      egg.pen.number >= number or any pen in found { pen.number == egg.pen.number }
    }

    invariant every pen in found {
      pen.number < number and any egg in eggs { egg.pen == pen }
    }

    if eggs.first_where(egg => egg.pen.number == number) is some(egg) { found.push(egg.pen) }
  }

  found
}

pub fn trays(eggs: [Egg]) -> List<Tray> {
  claim every tray: Tray {
    result.has(tray) == any egg in eggs { egg.tray == tray }
  }

  all_trays().filter(tray => eggs.any(egg => egg.tray == tray))
}
