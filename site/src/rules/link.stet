// Writes a selection as a word for the page's address, such as "box-10-14-30-60_pen-3_tray-C-1".
// A box's losses are in tenths of a percent.
import ./egg { Egg, Incubator, PenNumber, Shelf, Tray, Wait, final_day }
import ./scale { top_loss }
import ./selection { Picks, Place, Selection }
import ./timebox { Timebox, loss_step }

type Part = box(Timebox) | pen(PenNumber) | wait(Wait) | place(Place)

pub fn write(chosen: Selection) -> Text { parts_of(chosen).map(write_part).join("_") }

// A link that names a pen, an incubator or a tray that the season lacks was made for other eggs.
pub fn read_for(eggs: [Egg], text: Str) -> Selection? {
  claim never panics
  claim result
    == if read(text) is some(chosen) and has_all_of(eggs, chosen.picks) {
      some(chosen)
    } else {
      none
    }

  chosen = try read(text)
  if chosen.picks.pen is some(pen) and not eggs.any(egg => egg.pen.number == pen) { return none }
  if chosen.picks.place is some(place) and not eggs.any(egg => place.covers(egg.tray)) {
    return none
  }

  chosen
}

spec fn has_all_of(eggs: [Egg], picks: Picks) -> Bool {
  (picks.pen is none or any egg in eggs { picks.pen == egg.pen.number }) and match picks.place {
    some(:incubator(incubator)) => any egg in eggs { egg.tray.incubator == incubator }
    some(:tray(tray)) => any egg in eggs { egg.tray == tray }
    none => true
  }
}

// A link is followed in full or gives none, since a part of it would select other eggs than were
// meant.
fn read(text: Str) -> Selection? {
  claim never panics
  claim if result is some(chosen) and not text.is_empty() {
    every word in text.split('_').list() {
      read_part(word) is some(part) and asks_for(chosen, part)
    }
  }

  if text.is_empty() { return Selection {} }
  words = text.split('_').list()
  parts = words.filter_map(read_part)
  if parts.size < words.size { return none }
  selection_of(parts)
}

spec fn asks_for(chosen: Selection, part: Part) -> Bool {
  match part {
    :box(box) => chosen.boxes.has(box)
    :pen(pen) => chosen.picks.pen == pen
    :wait(wait) => chosen.picks.wait == wait
    :place(place) => chosen.picks.place == place
  }
}

fn parts_of(chosen: Selection) -> List<Part> {
  var parts = chosen.boxes.map(box => Part.box(box))
  if chosen.picks.pen is some(pen) { parts.push(:pen(pen)) }
  if chosen.picks.wait is some(wait) { parts.push(:wait(wait)) }
  if chosen.picks.place is some(place) { parts.push(:place(place)) }

  parts
}

// A selection has room for one pick of each kind, so there's none if two of them differ.
fn selection_of(parts: [Part]) -> Selection? {
  claim if result is some(chosen) {
    every part in parts { asks_for(chosen, part) }
  }

  boxes = parts.filter_map(part => if part is :box(box) { some(box) } else { none })
  pens = parts.filter_map(part => if part is :pen(pen) { some(pen) } else { none })
  waits = parts.filter_map(part => if part is :wait(wait) { some(wait) } else { none })
  places = parts.filter_map(part => if part is :place(place) { some(place) } else { none })
  if not (agree(pens) and agree(waits) and agree(places)) { return none }
  Selection { boxes, picks: Picks { pen: pens.last(), wait: waits.last(), place: places.last() } }
}

fn agree<T: Equal>(picks: [T]) -> Bool { picks.all(pick => pick == picks[picks.size - 1]) }

fn write_part(part: Part) -> Text {
  match part {
    :box(box) => "box-{box.first_day}-{box.last_day}-{box.low / loss_step}-{box.high / loss_step}"
    :pen(pen) => "pen-{pen}"
    :wait(wait) => "stored-{wait.name}"
    :place(:incubator(incubator)) => "incubator-{incubator.letter}"
    :place(:tray(tray)) => "tray-{tray.incubator.letter}-{tray.shelf}"
  }
}

fn read_part(word: Str) -> Part? {
  match word.split('-').list() {
    ["box", first, last, low, high] => Part.box(try read_box(first, last, low, high))
    ["pen", number] => Part.pen(try PenNumber.of(try number.to_int()))
    ["stored", name] => Part.wait(try Wait.from_name(name))
    ["incubator", letter] => Part.place(:incubator(try read_incubator(letter)))
    ["tray", letter, shelf] => Part.place(:tray(try read_tray(letter, shelf)))
    else => none
  }
}

fn read_box(first: Str, last: Str, least: Str, most: Str) -> Timebox? {
  (first_day, last_day) = (try first.to_int(), try last.to_int())
  (low, high) = (try least.to_int(), try most.to_int())
  if not (0 <= first_day <= last_day <= final_day) { return none }
  if not (0 <= low <= high <= top_loss / loss_step) { return none }
  Timebox { first_day, last_day, low: low * loss_step, high: high * loss_step }
}

fn read_incubator(letter: Str) -> Incubator? {
  Incubator.all.first_where(incubator => incubator.letter == letter)
}

fn read_tray(letter: Str, shelf: Str) -> Tray? {
  Tray { incubator: try read_incubator(letter), shelf: try Shelf.of(try shelf.to_int()) }
}

// A link gives back the very selection that it was written from.
pub proof fn a_link_reads_back(chosen: Selection) {
  claim read(write(chosen)) == chosen

  spec parts = parts_of(chosen)
  spec words = parts.map(write_part)
  prove every i, word in words { read_part(word) == parts[i] and is_one_word(word) } by {
    a_part_reads_back(parts[i])
  }

  parts_make_their_selection(chosen)
  if parts.size > 0 { joined_words_split_again(words) }
}

spec fn is_one_word(word: Str) -> Bool { word.size > 0 and not word.has('_') }

proof fn a_part_reads_back(part: Part) {
  claim read_part(write_part(part)) == part and is_one_word(write_part(part))

  if part is :box(box) { a_box_reads_back(box) }
}

proof fn a_box_reads_back(box: Timebox) {
  claim read_part(write_part(:box(box))) == Part.box(box)

  // No edge is negative, so the only dashes are those between the numbers.
  spec first = signed_decimal(box.first_day)
  spec last = signed_decimal(box.last_day)
  spec low = signed_decimal(box.low / loss_step)
  spec high = signed_decimal(box.high / loss_step)
  parts_join(low, '-', high)
  parts_join(last, '-', low + "-" + high)
  parts_join(first, '-', last + "-" + low + "-" + high)
  parts_join("box", '-', first + "-" + last + "-" + low + "-" + high)
  prove write_part(:box(box)).parts('-') == ["box".bytes, first, last, low, high]
}

proof fn joined_words_split_again(words: [Text]) {
  require words.size > 0 and every word in words { not word.has('_') }
  claim words.join("_").parts('_') == words.map(word => word.bytes)
}

proof fn parts_make_their_selection(chosen: Selection) {
  claim selection_of(parts_of(chosen)) == chosen

  // The boxes' parts give back the boxes, and no picks.
  spec boxes = chosen.boxes.map(box => Part.box(box))
  prove selection_of(boxes)?.boxes == chosen.boxes
  prove selection_of(boxes)?.picks == Picks {}
}
