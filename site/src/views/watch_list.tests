import test_tabs { css, open_tab }
import ../answers {
  all_eggs, carried_on, corridor_edges, first_day_outside, is_listed_on, parents, percent,
  tray_name,
}
import ../driving { cells, drag }
import ../rules/egg { Egg }

with test_tabs

fn final_loss(egg: Egg) -> Int { carried_on(egg, egg.curve.size - 1, 40) }

// The eggs that should be listed, with the one that will miss by most first.
fn off_course() -> List<Egg> {
  corridor = corridor_edges()
  (low, high) = corridor[40]
  current = all_eggs().filter(egg => egg.outcome == :incubating)
  listed = current.filter(egg => is_listed_on(egg.curve.size - 1, egg, corridor))
  listed.sorted_by(egg => min(0, min(final_loss(egg) - low, high - final_loss(egg))))
}

test "every egg that's heading outside is listed, worst first, with where it will end" {
  tab = open_tab("/")
  tab.type("Rows per page", "100")
  (eggs, (low, high)) = (off_course(), corridor_edges()[40])
  expect tab.is_visible("{eggs.size} eggs heading off course")
  expect tab.is_visible("Heading off course ({eggs.size})")
  expect tab.texts(css("#lists th"))
    == ["Egg", "Tray", "Parents", "Day", "Lost", "Course", "Corridor", "By day 40", "Needs"]
  expect cells(tab, 1) == eggs.map(egg => "{egg.id}")
  expect cells(tab, 2) == eggs.map(egg => "{egg.tray.incubator.letter}{egg.tray.shelf}")
  expect cells(tab, 3) == eggs.map(egg => parents(egg))
  expect cells(tab, 4) == eggs.map(egg => "{egg.curve.size - 1}")
  expect cells(tab, 5) == eggs.map(egg => percent(egg.curve[egg.curve.size - 1]))
  expect cells(tab, 8) == eggs.map(egg => percent(final_loss(egg)))
  for i, need in cells(tab, 9) {
    expect (need == "Damper air") == (final_loss(eggs[i]) > high)
    expect (need == "Drier air") == (final_loss(eggs[i]) < low)
  }
}

test "the list says which eggs are outside already, and on which day the others will leave" {
  tab = open_tab("/")
  tab.type("Rows per page", "100")
  (corridor, departures) = (corridor_edges(), cells(tab, 7))
  expect departures.any(departure => departure.contains("from day"))
  for i, egg in off_course() {
    today = egg.curve.size - 1
    expect (departures[i] == "Above now") == (egg.curve[today] > corridor[today].1)
    expect (departures[i] == "Below now") == (egg.curve[today] < corridor[today].0)

    day = first_day_outside(today, egg, corridor) else panic("it's off course")
    side = if carried_on(egg, today, day) > corridor[day].1 { "Above" } else { "Below" }
    expect departures[i] == if day == today { "{side} now" } else { "{side} from day {day}" }
  }
}

test "a selection hides nothing from the list" {
  tab = open_tab("/")
  before = cells(tab, 1)
  drag(tab, (5.0, 20.0), (9.0, 22.0))
  expect tab.count(css(".curve")) == 0 and before.size == 10 and cells(tab, 1) == before
  expect tab.has_text(css("#watch-summary"), "Of 216 eggs incubating")

  for target in ["[data-pen='1']", "[data-wait=stale]", "[data-tray=A2]", ".outcome.hatched"] {
    tab.click(css(target))
  }

  expect cells(tab, 1) == before and tab.is_visible("{off_course().size} eggs heading off course")
}

test "no column is cut off on a small laptop" {
  tab = open_tab("/")
  tab.resize(1280, 720)
  tab.type("Rows per page", "100")
  (panel, table) = (tab.bounding_box(css("#lists")), tab.bounding_box(css("#lists table")))
  expect table.x + table.width <= panel.x + panel.width
}

test "a row's small drawing carries its egg on from today, measured from the corridor's middle" {
  tab = open_tab("/")
  (egg, corridor) = (all_eggs()[989], corridor_edges())
  ahead = List.filled_by(24, i => {
    (low, high) = corridor[17 + i]
    "{17 + i},{carried_on(egg, 17, 17 + i) - (low + high) / 2}"
  })

  expect tab.attribute(css("tr:has([aria-label='Open egg 990']) .ahead"), "points")
    == ahead.join(" ")

  so_far = List.filled_by(18, day => {
    "{day},{egg.curve[day] - (corridor[day].0 + corridor[day].1) / 2}"
  })

  expect tab.attribute(css("tr:has([aria-label='Open egg 990']) polyline:not(.ahead)"), "points")
    == so_far.join(" ")
}

test "an egg in its first week is listed if it's drying out" {
  tab = open_tab("/")
  tab.type("Rows per page", "100")
  egg = all_eggs()[1064]
  expect egg.curve.size == 4 and egg.curve[3] > corridor_edges()[3].1
  expect cells(tab, 1).has("1065")
}

test "the listed eggs, and no others, are ringed and counted in their trays, whatever is selected" {
  tab = open_tab(each("/", "/?show=box-5-9-200-220_tray-A-1"))
  (eggs, listed) = (all_eggs(), off_course())
  expect tab.count(css(".tray .off-course")) == listed.size
  for egg in listed {
    (x, y) = (10 * ((egg.id - 1) % 12) + 5, 8 * ((egg.week_set - 1) / 6) + 4)
    expect tab.count(css("[data-tray={tray_name(egg)}] .off-course[cx='{x}'][cy='{y}']")) == 1
  }

  for name in Set.of(eggs.map(tray_name)) {
    count = listed.count(egg => tray_name(egg) == name)
    expect tab.texts(css("[data-tray={name}] .alarm")).join("")
      == if count == 0 { "" } else { "{count} heading off course" }
  }
}
