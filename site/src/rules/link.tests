import ./gesture
import ./samples { in_pen }
import ./season

test "any selection that can be drawn reads back the same" (
  corners: List<(u8, u8, u8, u8)>,
  picks: Picks,
) {
  boxes = corners.map(((a, b, c, d)) => gesture.between(a % 41, b % 41, Int(c) * 10, Int(d) * 10))
  chosen = Selection { boxes, picks }
  expect read(write(chosen)) == chosen
}

test "a damaged link isn't read at all" {
  damage = each(
    "box-14-10-30-60",
    "box-10-41-30-60",
    "box-10-14-60-30",
    "box-10-14-30-241",
    "box-10-14-30",
    "box-1-2-3-99999999999999999999",
    "pen-0",
    "pen-10",
    "stored-",
    "tray-C-7",
    "incubator-D",
    "",
  )
  expect read_for(season.made_up(), "pen-3_{damage}") is none
}

test "a link may name just the pens, incubators and trays that the season has" {
  eggs = [Egg { ..in_pen(30), tray: Tray { incubator: :f, shelf: 12 } }, in_pen(12)]
  for text in ["", "pen-30_tray-F-12", "pen-12_incubator-F", "tray-A-1_stored-stale"] {
    expect read_for(eggs, text) is not none
  }

  for text in ["pen-3", "pen-31", "incubator-B", "incubator-G", "tray-F-1", "tray-F-13"] {
    expect read_for(eggs, text) is none
  }
}

test "a link that asks for two pens, storage times or places isn't read as just one of them" {
  expect read(each("pen-3_pen-5", "stored-fresh_stored-long", "incubator-B_tray-C-1")) is none
}

// Links that were shared earlier have to go on working, which a round trip alone wouldn't notice.
test "a link is spelled as it always was" {
  box = Timebox { first_day: 10, last_day: 14, low: 300, high: 600 }
  picks = Picks { pen: 3, wait: :medium, place: :tray(Tray { incubator: :c, shelf: 1 }) }
  expect write(Selection { boxes: [box], picks }) == "box-10-14-30-60_pen-3_stored-medium_tray-C-1"
  expect write(Selection { picks: Picks { place: :incubator(:b) } }) == "incubator-B"
  expect write(Selection {}) == ""
}
