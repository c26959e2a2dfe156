import test_tabs { BrowserTab, css, open_tab }
import ../driving { all_eggs, counts, drag, fertility, hatch_rate, shows_just, stays }
import ../rules/egg { Egg }

with test_tabs

fn expect_pens_of(tab: BrowserTab, eggs: [Egg]) {
  rows = List.filled_by(9, i => eggs.filter(egg => egg.pen.number == i + 1))
  expect tab.texts(css(".pen .count")) == rows.map(row => "{row.size}")
  expect tab.texts(css(".pen .fertility b")) == rows.map(row => fertility(row))
  expect tab.texts(css(".pen .hatch-rate b")) == rows.map(row => hatch_rate(row))
}

fn expect_storage_of(tab: BrowserTab, eggs: [Egg]) {
  ranges = [(0, 3), (4, 6), (7, 9), (10, 12), (13, 99)]
  rows = ranges.map(((least, most)) => eggs.filter(egg => least <= egg.stored_days <= most))
  expect tab.texts(css(".wait .count")) == rows.map(row => "{row.size}")
  expect tab.texts(css(".wait .hatch-rate b")) == rows.map(row => hatch_rate(row))
}

test "pens and storage times follow the boxes" {
  tab = open_tab("/")
  expect_pens_of(tab, all_eggs())
  expect_storage_of(tab, all_eggs())

  drag(tab, (20.0, 9.0), (22.0, 14.0))
  dry = all_eggs().filter(egg => stays(egg, 20, 22, 900, 1400))
  expect_pens_of(tab, dry)
  expect_storage_of(tab, dry)
}

test "a pen's bar has a piece as long as each of its outcomes" {
  tab = open_tab("/")
  fifth = counts(all_eggs().filter(egg => egg.pen == :fifth))
  pieces = tab.bounding_boxes(css("[data-pen='5'] .bar span")).map(piece => piece.width)
  for i, count in fifth {
    expect (pieces[i] - pieces.sum() * F64(count) / F64(fifth.sum())).abs() < 0.5
  }
}

test "the pen with an infertile cock is marked for fertility, and not for its hatch rate" {
  tab = open_tab("/")
  expect tab.texts(css(".pen:has(.fertility .low) .parents")) == ["5 Elsa & Rafi"]
  expect tab.texts(css(".pen:has(.hatch-rate .low) .parents")) == ["3 Cleo & Kito", "7 Gigi & Tau"]
}

test "a pick narrows the other charts but not its own, and a second press lets it go" {
  tab = open_tab("/")
  third = all_eggs().filter(egg => egg.pen == :third)
  tab.click(css("[data-pen='3']"))
  tab.click(css("[data-wait=stale]"))
  expect shows_just(tab, third.filter(egg => egg.stored_days >= 13))
  expect_pens_of(tab, all_eggs().filter(egg => egg.stored_days >= 13))
  expect_storage_of(tab, third)

  tab.click(css("[data-wait=stale]"))
  expect shows_just(tab, third)
  tab.click("Undo")
  expect tab.attribute(css("[data-wait=stale]"), "aria-pressed") == "true"
}
