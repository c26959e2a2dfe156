// Writes a selection as a word for the page's address, such as "box-10-14-30-60_pen-3_tray-C-1".
// A box's losses are in tenths of a percent.
import ./egg { Incubator, Pen, Shelf, Tray, Wait, final_day }
import ./scale { top_loss }
import ./selection { Place, Selection }
import ./timebox { Timebox, loss_step }

pub fn write(chosen: Selection) -> Text {
  var parts = chosen.boxes.map(box => {
    "box-{box.first_day}-{box.last_day}-{box.low / loss_step}-{box.high / loss_step}"
  })

  if chosen.picks.pen is some(pen) { parts.push("pen-{pen.number}") }
  if chosen.picks.wait is some(wait) { parts.push("stored-{wait.name}") }
  match chosen.picks.place {
    some(:incubator(incubator)) => parts.push("incubator-{incubator.letter}")
    some(:tray(tray)) => parts.push("tray-{tray.incubator.letter}-{tray.shelf}")
    none => {}
  }

  parts.join("_")
}

// A link with any damage gives none, since a part of it would select other eggs than were meant.
pub fn read(text: Str) -> Selection? {
  var chosen = Selection {}
  if text.is_empty() { return chosen }
  for part in text.split('_') {
    match part.split('-').list() {
      ["box", first, last, low, high] => chosen.boxes.push(try read_box(first, last, low, high))
      ["pen", number] =>
        chosen.picks.pen = try Pen.all.first_where(pen => number.to_int() == pen.number)
      ["stored", name] => chosen.picks.wait = try Wait.from_name(name)
      ["incubator", letter] => chosen.picks.place = Place.incubator(try read_incubator(letter))
      ["tray", letter, shelf] => chosen.picks.place = Place.tray(try read_tray(letter, shelf))
      else => return none
    }
  }

  chosen
}

fn read_box(first: Str, last: Str, least: Str, most: Str) -> Timebox? {
  (first_day, last_day) = (try first.to_int(), try last.to_int())
  (low, high) = (try least.to_int(), try most.to_int())
  if not (0 <= first_day <= last_day <= final_day) { return none }
  if not (0 <= low <= high <= top_loss / loss_step) { return none }
  Timebox { first_day, last_day, low: low * loss_step, high: high * loss_step }
}

fn read_incubator(letter: Str) -> Incubator? {
  Incubator.all.first_where(incubator => incubator.letter == letter)
}

fn read_tray(letter: Str, shelf: Str) -> Tray? {
  Tray { incubator: try read_incubator(letter), shelf: try Shelf.of(try shelf.to_int()) }
}
