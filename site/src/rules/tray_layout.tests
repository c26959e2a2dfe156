import ./samples { steady_egg }

fn set_in(weeks: [Int]) -> List<Egg> {
  List.filled_by(weeks.size, i => Egg { ..steady_egg(35, id: i), week_set: weeks[i] })
}

test "each week starts a row, whatever order the eggs were listed in, and a long one runs on" {
  layout = lay_out(set_in([9] + List.filled(13, 2) + [9]))
  expect (layout.columns, layout.rows) == (12, 3)
  expect layout.spots[11..].map(spot => (spot.egg.id, spot.column, spot.row))
    == [(12, 11, 0), (13, 0, 1), (0, 0, 2), (14, 1, 2)]
}

test "every egg has a spot of its own, inside the drawing" (weeks: List<u8>, more: u8) {
  eggs = set_in(weeks.map(week => Int(week) % 4) + List.filled(more, 1))
  layout = lay_out(eggs)
  expect layout.spots.map(spot => spot.egg.id).sorted() == eggs.map(egg => egg.id)
  expect Set.of(layout.spots.map(spot => (spot.column, spot.row))).size == eggs.size
  expect layout.spots.all(spot => spot.column < layout.columns and spot.row < layout.rows)
}
