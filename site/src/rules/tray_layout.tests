import ./samples { steady_egg }

fn set_in(weeks: [Int]) -> List<Egg> {
  List.filled_by(weeks.size, i => Egg { ..steady_egg(35, id: i), week_set: weeks[i] })
}

test "eggs fill the rows in order of week, whatever order they were listed in" {
  layout = lay_out(set_in([9] + List.filled(13, 2) + [9]))
  expect (layout.columns, layout.rows) == (12, 2)
  expect layout.spots[11..].map(spot => (spot.egg.id, spot.column, spot.row))
    == [(12, 11, 0), (13, 0, 1), (0, 1, 1), (14, 2, 1)]
}

test "a tray is no taller for spanning many weeks" {
  expect lay_out(set_in(List.filled(53, 1))).rows == 5
  expect lay_out(set_in(List.filled_by(53, i => 53 - i))).rows == 5
}

test "every egg has a spot of its own, inside the drawing" (weeks: List<u8>, more: u8) {
  eggs = set_in(weeks.map(week => Int(week) % 4) + List.filled(more, 1))
  layout = lay_out(eggs)
  expect layout.spots.map(spot => spot.egg.id).sorted() == eggs.map(egg => egg.id)
  expect Set.of(layout.spots.map(spot => (spot.column, spot.row))).size == eggs.size
  expect layout.spots.all(spot => spot.column < layout.columns and spot.row < layout.rows)
}
