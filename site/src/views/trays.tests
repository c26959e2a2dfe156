import test_tabs { BrowserTab, css, open_tab }
import ../answers { all_eggs, corridor_edges, counts, hatch_rate, stays }
import ../driving {
  boxes, choose_file, drag, open_with, open_with_twenty_and, selected_count, shows_just,
}
import ../rules/egg { Egg }
import ../rules/files { EggRow, egg_row, file_of, nineteen_chicks, the_twenty }
import ./marks { expect_row_of }

with test_tabs

fn score(eggs: [Egg]) -> Text { "{counts(eggs)[0]}/{counts(eggs)[..3].sum()}" }

fn expect_trays_of(tab: BrowserTab, eggs: [Egg]) {
  cabinets = ["A", "B", "C"].map(letter => eggs.filter(egg => egg.tray.incubator.letter == letter))
  expect tab.texts(css(".incubator .hatch-rate b")) == cabinets.map(own => hatch_rate(own))
  expect tab.texts(css(".incubator small")) == cabinets.map(own => score(own))

  trays = List.filled_by(18, i => cabinets[i / 6].filter(egg => egg.tray.shelf == i % 6 + 1))
  expect tab.texts(css(".tray .hatch-rate b")) == trays.map(own => hatch_rate(own))
  expect tab.texts(css(".tray small")) == trays.map(own => score(own))
  expect tab.count(css("ellipse.counted")) == eggs.size
  expect tab.count(css("[data-tray=C1] .counted.died_late")) == counts(trays[12])[1]

  for i, name in ["a", "b", "c"] { expect_row_of(tab, "[data-incubator={name}]", cabinets[i]) }
  for i, own in trays {
    expect_row_of(tab, "[data-tray={["A", "B", "C"][i / 6]}{i % 6 + 1}]", own)
  }
}

test "incubators and trays are scored on the fertile eggs in the boxes" {
  tab = open_tab("/")
  expect_trays_of(tab, all_eggs())
  drag(tab, (20.0, 9.0), (22.0, 14.0))
  expect_trays_of(tab, all_eggs().filter(egg => stays(egg, 20, 22, 900, 1400)))
}

test "the pen whose eggs are often infertile drags no incubator down" {
  tab = open_tab("/")
  tab.click(css("[data-pen='5']"))
  fifth = all_eggs().filter(egg => egg.pen.number == 5)
  expect tab.count(css("ellipse.counted.infertile")) > 30
  expect_trays_of(tab, fifth)
  expect tab.count(css(".incubator .low")) == 0
}

test "an incubator or one of its trays can be picked" {
  tab = open_tab("/")
  in_c = all_eggs().filter(egg => egg.tray.incubator == :c)
  tab.click(css("[data-incubator=c]"))
  expect shows_just(tab, in_c) and tab.count(css(".passed-over")) == 12
  tab.click(css("[data-tray=C1]"))
  expect shows_just(tab, in_c.filter(egg => egg.tray.shelf == 1))
  expect_trays_of(tab, all_eggs())
  tab.click(css("[data-tray=C1]"))
  expect tab.count(css(".curve")) == 1080
}

test "a picked storage time narrows the trays, and each egg is lit in its own place" {
  tab = open_tab("/?show=stored-stale")
  expect_trays_of(tab, all_eggs().filter(egg => egg.stored_days >= 13))

  // A tray is loaded every sixth week, with a row of twelve eggs.
  for i, egg in all_eggs().filter(egg => egg.tray.incubator == :b and egg.tray.shelf == 4) {
    (x, y) = (10 * (i % 12) + 5, 8 * (egg.week_set / 6) + 4)
    cell = "[data-tray=B4] ellipse.{egg.outcome.name}[cx='{x}'][cy='{y}']"
    expect tab.count(css(cell)) == 1
    expect tab.count(css("{cell}.counted")) == Int(egg.stored_days >= 13)
  }
}

fn air_lines(tab: BrowserTab) -> List<Text> { tab.texts(css(".incubator + .air")) }

const nothing_lost = "Lost this season: 0 too dry, 0 too damp"

test "chicks outside the corridor aren't lost, and with no corridor there's no line" {
  tab = open_with(file_of(the_twenty()))
  expect air_lines(tab) == [nothing_lost]
  choose_file(tab, nineteen_chicks())
  expect air_lines(tab) == [] and tab.is_visible("Incubator D")
}

test "an egg that died on the corridor's edge wasn't lost to the air" {
  tab = open_with_twenty_and([
    egg_row(21, "Died late", [(40, 843)]),
    egg_row(22, "Died late", [(40, 844)]),
    egg_row(23, "Died early", [(40, 879)]),
    egg_row(24, "Died late", [(40, 878)]),
  ])
  expect air_lines(tab) == ["Lost this season: 1 too dry, 1 too damp"]
}

test "an egg that's carried on from day 35 counts, and one that stopped too soon doesn't" {
  tab = open_with_twenty_and([
    egg_row(21, "Died late", [(28, 874), (35, 839)]),
    egg_row(22, "Died early", [(14, 900)]),
  ])
  expect air_lines(tab) == ["Lost this season: 1 too dry, 0 too damp"]
}

// The twenty are in D. The dry eggs are in tray A1, and the damp ones in A2.
fn open_with_deaths(dry: Int, damp: Int) -> BrowserTab {
  deaths = List.filled_by(dry + damp, i => {
    (tray, grams) = if i < dry { ("A1", 800) } else { ("A2", 900) }
    EggRow { ..egg_row(21 + i, "Died late", [(40, grams)]), tray }
  })

  open_with_twenty_and(deaths)
}

test "an incubator runs dry or damp when one count is 5 or more, and twice the other" {
  (dry, damp, line) = each(
    (4, 0, "4 too dry, 0 too damp"),
    (5, 0, "5 too dry, 0 too damp. Runs dry"),
    (6, 3, "6 too dry, 3 too damp. Runs dry"),
    (5, 3, "5 too dry, 3 too damp"),
    (2, 5, "2 too dry, 5 too damp. Runs damp"),
  )
  expect air_lines(open_with_deaths(dry, damp)) == ["Lost this season: {line}", nothing_lost]
}

test "a box and a picked tray leave each incubator's line as it was" {
  tab = open_with_deaths(6, 3)
  lines: List<Text> = ["Lost this season: 6 too dry, 3 too damp. Runs dry", nothing_lost]
  drag(tab, (39.9, 12.0), (39.8, 16.0))
  expect boxes(tab) == ["Box 1: Day 40, 12.0–16.0%"]
  expect selected_count(tab) == "20 of 29 eggs selected" and air_lines(tab) == lines
  tab.click(css("[data-tray=D7]"))
  expect tab.texts(css(".picked")) == ["Tray D7"] and air_lines(tab) == lines
}

test "the made-up incubators' lines count their own deaths, whatever is selected" {
  tab = open_tab(each("/", "/?show=box-20-22-90-140_pen-3_stored-long_incubator-B"))
  (low, high) = corridor_edges()[40]
  deaths = all_eggs().filter(egg => egg.outcome.name.starts_with("died"))
  lost = ["A", "B", "C"].map(letter => {
    endings = deaths.filter(egg => egg.tray.incubator.letter == letter).map(egg => egg.curve[40])
    (endings.count(loss => loss > high), endings.count(loss => loss < low))
  })

  expect lost == [(11, 30), (16, 13), (40, 10)]
  expect air_lines(tab) == [
    "Lost this season: 11 too dry, 30 too damp. Runs damp",
    "Lost this season: 16 too dry, 13 too damp",
    "Lost this season: 40 too dry, 10 too damp. Runs dry",
  ]
}

test "six trays that got a few eggs each week for 26 weeks fit a screen, with every egg apart" {
  rows = List.filled_by(364, i => {
    EggRow { id: i + 1, outcome: "Incubating", week: i / 14 + 1, tray: "A{i % 6 + 1}" }
  })

  tab = open_with(file_of(rows))
  tab.resize(1440, 900)
  panel = tab.bounding_box(css("[aria-label='Incubator trays']"))
  expect panel.height < 900.0

  eggs = tab.bounding_boxes(css(".tray ellipse"))
  expect eggs.size == 364
  for i, egg in eggs {
    expect egg.width > 8.0 and egg.height > 6.0 and egg.overlaps(panel)
    expect not eggs[..i].any(other => other.overlaps(egg))
  }
}
