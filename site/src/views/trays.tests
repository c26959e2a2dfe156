import test_tabs { BrowserTab, css, open_tab }
import ../driving { all_eggs, counts, drag, expect_row_of, hatch_rate, shows_just, stays }
import ../rules/egg { Egg }

with test_tabs

fn score(eggs: [Egg]) -> Text { "{counts(eggs)[0]}/{counts(eggs)[..3].sum()}" }

fn expect_trays_of(tab: BrowserTab, eggs: [Egg]) {
  cabinets = ["A", "B", "C"].map(letter => eggs.filter(egg => egg.tray.incubator.letter == letter))
  expect tab.texts(css(".incubator .hatch-rate b")) == cabinets.map(own => hatch_rate(own))
  expect tab.texts(css(".incubator small")) == cabinets.map(own => score(own))

  trays = List.filled_by(18, i => cabinets[i / 6].filter(egg => egg.tray.shelf == i % 6 + 1))
  expect tab.texts(css(".tray .hatch-rate b")) == trays.map(own => hatch_rate(own))
  expect tab.texts(css(".tray small")) == trays.map(own => score(own))
  expect tab.count(css("ellipse.counted")) == eggs.size
  expect tab.count(css("[data-tray=C1] .counted.died_late")) == counts(trays[12])[1]

  for i, name in ["a", "b", "c"] { expect_row_of(tab, "[data-incubator={name}]", cabinets[i]) }
  for i, own in trays {
    expect_row_of(tab, "[data-tray={["A", "B", "C"][i / 6]}{i % 6 + 1}]", own)
  }
}

test "incubators and trays are scored on the fertile eggs in the boxes" {
  tab = open_tab("/")
  expect_trays_of(tab, all_eggs())
  drag(tab, (20.0, 9.0), (22.0, 14.0))
  expect_trays_of(tab, all_eggs().filter(egg => stays(egg, 20, 22, 900, 1400)))
}

test "the pen whose eggs are often infertile drags no incubator down" {
  tab = open_tab("/")
  tab.click(css("[data-pen='5']"))
  fifth = all_eggs().filter(egg => egg.pen.number == 5)
  expect tab.count(css("ellipse.counted.infertile")) > 30
  expect_trays_of(tab, fifth)
  expect tab.count(css(".incubator .low")) == 0
}

test "an incubator or one of its trays can be picked" {
  tab = open_tab("/")
  in_c = all_eggs().filter(egg => egg.tray.incubator == :c)
  tab.click(css("[data-incubator=c]"))
  expect shows_just(tab, in_c) and tab.count(css(".passed-over")) == 12
  tab.click(css("[data-tray=C1]"))
  expect shows_just(tab, in_c.filter(egg => egg.tray.shelf == 1))
  expect_trays_of(tab, all_eggs())
  tab.click(css("[data-tray=C1]"))
  expect tab.count(css(".curve")) == 1080
}

test "a picked storage time narrows the trays, and each egg is lit in its own place" {
  tab = open_tab("/?show=stored-stale")
  expect_trays_of(tab, all_eggs().filter(egg => egg.stored_days >= 13))

  // A tray is loaded every sixth week, with a row of twelve eggs.
  for i, egg in all_eggs().filter(egg => egg.tray.incubator == :b and egg.tray.shelf == 4) {
    (x, y) = (10 * (i % 12) + 5, 8 * (egg.week_set / 6) + 4)
    cell = "[data-tray=B4] ellipse.{egg.outcome.name}[cx='{x}'][cy='{y}']"
    expect tab.count(css(cell)) == 1
    expect tab.count(css("{cell}.counted")) == Int(egg.stored_days >= 13)
  }
}
