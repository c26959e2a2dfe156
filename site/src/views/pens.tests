import test_tabs { BrowserTab, css, open_tab }
import ../answers {
  all_eggs, chicks, counts, fertile, fertility, finished, hatch_rate, outcomes_tip, parents, stays,
}
import ../driving { drag }
import ../rules/egg { Egg }
import ./marks { expect_bars_of, expect_emphasis, expect_row_of }

with test_tabs

fn in_pens(eggs: [Egg]) -> List<List<Egg>> {
  List.filled_by(9, i => eggs.filter(egg => egg.pen.number == i + 1))
}

fn expect_pens_of(tab: BrowserTab, eggs: [Egg]) {
  rows = in_pens(eggs)
  expect tab.texts(css(".pen .parents"))
    == in_pens(all_eggs()).map(row => "{row[0].pen.number} {parents(row[0])}")
  expect tab.texts(css(".pen .count")) == rows.map(row => "{row.size}")
  expect tab.texts(css(".pen .fertility b")) == rows.map(row => fertility(row))
  expect tab.texts(css(".pen .hatch-rate b")) == rows.map(row => hatch_rate(row))
  for i, row in rows {
    pen = "[data-pen='{i + 1}']"
    expect_row_of(tab, pen, row)
    expect_emphasis(tab, "{pen} .fertility", fertile(row), finished(row), 84)
    expect tab.attribute(css("{pen} .bar"), "aria-label") == outcomes_tip(row)
  }
}

test "the pens follow the boxes" {
  tab = open_tab("/")
  expect_pens_of(tab, all_eggs())

  drag(tab, (20.0, 9.0), (22.0, 14.0))
  dry = all_eggs().filter(egg => stays(egg, 20, 22, 900, 1400))
  expect_pens_of(tab, dry)
}

test "each bar has a piece as long as each of its outcomes, and says what they add up to" {
  tab = open_tab("/")
  pens = in_pens(all_eggs())
  expect_bars_of(tab, ".pen", pens)

  n = counts(pens[2])
  expect tab.attribute(css("[data-pen='3']"), "data-tip")
    == "{n.sum()} eggs set: {n[0]} hatched, {n[1]} died late, {n[2]} died early, "
      + "{n[3]} infertile, {n[4]} incubating"
}

test "the pen with an infertile cock is marked for fertility, and not for its hatch rate" {
  tab = open_tab("/")
  expect tab.texts(css(".pen:has(.fertility .low) .parents")) == ["5 Elsa & Rafi"]
  expect tab.texts(css(".pen:has(.hatch-rate .low) .parents")) == ["3 Cleo & Kito", "7 Gigi & Tau"]
}

test "a rate is faint by the number of eggs that it comes from, and not by how many hatched" {
  tab = open_tab("/?show=box-17-18-40-53")
  eggs = all_eggs().filter(egg => stays(egg, 17, 18, 400, 530))
  expect_pens_of(tab, eggs)

  // The box was chosen to leave pens on each side of the limit.
  rows = in_pens(eggs)
  expect rows.any(row => fertile(row) == 10 and chicks(row) < 10)
  expect rows.any(row => fertile(row) == 9 and row.size >= 10)
}

test "a picked tray narrows the pens" {
  tab = open_tab("/?show=tray-B-3")
  eggs = all_eggs().filter(egg => egg.tray.incubator == :b and egg.tray.shelf == 3)
  expect_pens_of(tab, eggs)
}

test "a picked storage time narrows the pens, and a picked pen doesn't" {
  tab = open_tab("/")
  tab.click(css("[data-pen='3']"))
  tab.click(css("[data-wait=stale]"))
  expect_pens_of(tab, all_eggs().filter(egg => egg.stored_days >= 13))
}
