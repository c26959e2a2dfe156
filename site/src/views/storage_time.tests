import test_tabs { BrowserTab, css, open_tab }
import ../answers { all_eggs, hatch_rate, stays }
import ../driving { drag, shows_just }
import ../rules/egg { Egg }
import ./marks { expect_bars_of, expect_row_of }

with test_tabs

fn in_waits(eggs: [Egg]) -> List<List<Egg>> {
  ranges = [(0, 3), (4, 6), (7, 9), (10, 12), (13, 99)]
  ranges.map(((least, most)) => eggs.filter(egg => least <= egg.stored_days <= most))
}

fn expect_storage_of(tab: BrowserTab, eggs: [Egg]) {
  rows = in_waits(eggs)
  expect tab.texts(css(".wait .count")) == rows.map(row => "{row.size}")
  expect tab.texts(css(".wait .hatch-rate b")) == rows.map(row => hatch_rate(row))
  expect tab.texts(css(".wait .days")) == ["0–3", "4–6", "7–9", "10–12", "13+"].map(n => "{n} days")
  for i, name in ["fresh", "short", "medium", "long", "stale"] {
    expect_row_of(tab, "[data-wait={name}]", rows[i])
  }
}

test "the storage times follow the boxes" {
  tab = open_tab("/")
  expect_storage_of(tab, all_eggs())

  drag(tab, (20.0, 9.0), (22.0, 14.0))
  expect_storage_of(tab, all_eggs().filter(egg => stays(egg, 20, 22, 900, 1400)))

  // This box leaves few eggs in some rows.
  tab.visit("/?show=box-17-18-40-53")
  expect_storage_of(tab, all_eggs().filter(egg => stays(egg, 17, 18, 400, 530)))
}

test "each storage time's bar has a piece as tall as each of its outcomes" {
  expect_bars_of(open_tab("/"), ".wait", in_waits(all_eggs()), is_upright: true)
}

test "a picked storage time narrows the curves but not its own chart, and a second press lets go" {
  tab = open_tab("/")
  third = all_eggs().filter(egg => egg.pen.number == 3)
  tab.click(css("[data-pen='3']"))
  tab.click(css("[data-wait=stale]"))
  expect shows_just(tab, third.filter(egg => egg.stored_days >= 13))
  expect_storage_of(tab, third)

  tab.click(css("[data-wait=stale]"))
  expect shows_just(tab, third)
  tab.click("Undo")
  expect tab.attribute(css("[data-wait=stale]"), "aria-pressed") == "true"
}

test "a picked tray narrows the storage times" {
  tab = open_tab("/?show=tray-B-3")
  expect_storage_of(tab, all_eggs().filter(egg => egg.tray.incubator == :b and egg.tray.shelf == 3))
}
