import test_tabs { BrowserTab, css, open_tab }
import ../answers {
  all_eggs, chicks, counts, fertile, fertility, finished, hatch_rate, outcomes_tip, parents, stays,
}
import ../driving { drag, shows_just }
import ./marks { expect_emphasis, expect_row_of }
import ../rules/egg { Egg }

with test_tabs

fn in_pens(eggs: [Egg]) -> List<List<Egg>> {
  List.filled_by(9, i => eggs.filter(egg => egg.pen.number == i + 1))
}

fn in_waits(eggs: [Egg]) -> List<List<Egg>> {
  ranges = [(0, 3), (4, 6), (7, 9), (10, 12), (13, 99)]
  ranges.map(((least, most)) => eggs.filter(egg => least <= egg.stored_days <= most))
}

fn expect_pens_of(tab: BrowserTab, eggs: [Egg]) {
  rows = in_pens(eggs)
  expect tab.texts(css(".pen .parents"))
    == in_pens(all_eggs()).map(row => "{row[0].pen.number} {parents(row[0])}")
  expect tab.texts(css(".pen .count")) == rows.map(row => "{row.size}")
  expect tab.texts(css(".pen .fertility b")) == rows.map(row => fertility(row))
  expect tab.texts(css(".pen .hatch-rate b")) == rows.map(row => hatch_rate(row))
  for i, row in rows {
    pen = "[data-pen='{i + 1}']"
    expect_row_of(tab, pen, row)
    expect_emphasis(tab, "{pen} .fertility", fertile(row), finished(row), 84)
    expect tab.attribute(css("{pen} .bar"), "aria-label") == outcomes_tip(row)
  }
}

fn expect_storage_of(tab: BrowserTab, eggs: [Egg]) {
  rows = in_waits(eggs)
  expect tab.texts(css(".wait .count")) == rows.map(row => "{row.size}")
  expect tab.texts(css(".wait .hatch-rate b")) == rows.map(row => hatch_rate(row))
  expect tab.texts(css(".wait .days")) == ["0–3", "4–6", "7–9", "10–12", "13+"].map(n => "{n} days")
  for i, name in ["fresh", "short", "medium", "long", "stale"] {
    expect_row_of(tab, "[data-wait={name}]", rows[i])
  }
}

test "pens and storage times follow the boxes" {
  tab = open_tab("/")
  expect_pens_of(tab, all_eggs())
  expect_storage_of(tab, all_eggs())

  drag(tab, (20.0, 9.0), (22.0, 14.0))
  dry = all_eggs().filter(egg => stays(egg, 20, 22, 900, 1400))
  expect_pens_of(tab, dry)
  expect_storage_of(tab, dry)
}

// Every piece of every bar has to be on the same scale.
fn expect_to_scale(lengths: [F64], rows: [List<Egg>]) {
  pieces = rows.flat_map(row => counts(row))
  expect lengths.size == pieces.size and lengths.sum() > 200.0
  for i, count in pieces {
    expect (lengths[i] - lengths.sum() * F64(count) / F64(pieces.sum())).abs() < 0.5
  }
}

test "each bar has a piece as long as each of its outcomes, and says what they add up to" {
  tab = open_tab("/")
  (pens, waits) = (in_pens(all_eggs()), in_waits(all_eggs()))
  expect_to_scale(tab.bounding_boxes(css(".pen .bar span")).map(piece => piece.width), pens)
  expect_to_scale(tab.bounding_boxes(css(".wait .bar span")).map(piece => piece.height), waits)

  for i, name in ["hatched", "died_late", "died_early", "infertile", "incubating"] {
    expect tab.count(css(".bar .{name}:nth-child({i + 1})")) == pens.size + waits.size
  }

  n = counts(pens[2])
  expect tab.attribute(css("[data-pen='3']"), "data-tip")
    == "{n.sum()} eggs set: {n[0]} hatched, {n[1]} died late, {n[2]} died early, "
      + "{n[3]} infertile, {n[4]} incubating"
}

test "the pen with an infertile cock is marked for fertility, and not for its hatch rate" {
  tab = open_tab("/")
  expect tab.texts(css(".pen:has(.fertility .low) .parents")) == ["5 Elsa & Rafi"]
  expect tab.texts(css(".pen:has(.hatch-rate .low) .parents")) == ["3 Cleo & Kito", "7 Gigi & Tau"]
}

test "a pick narrows the other charts but not its own, and a second press lets it go" {
  tab = open_tab("/")
  third = all_eggs().filter(egg => egg.pen.number == 3)
  tab.click(css("[data-pen='3']"))
  tab.click(css("[data-wait=stale]"))
  expect shows_just(tab, third.filter(egg => egg.stored_days >= 13))
  expect_pens_of(tab, all_eggs().filter(egg => egg.stored_days >= 13))
  expect_storage_of(tab, third)

  tab.click(css("[data-wait=stale]"))
  expect shows_just(tab, third)
  tab.click("Undo")
  expect tab.attribute(css("[data-wait=stale]"), "aria-pressed") == "true"
}

test "a rate is faint by the number of eggs that it comes from, and not by how many hatched" {
  tab = open_tab("/?show=box-17-18-40-53")
  eggs = all_eggs().filter(egg => stays(egg, 17, 18, 400, 530))
  expect_pens_of(tab, eggs)
  expect_storage_of(tab, eggs)

  // The box was chosen to leave pens on each side of the limit.
  rows = in_pens(eggs)
  expect rows.any(row => fertile(row) == 10 and chicks(row) < 10)
  expect rows.any(row => fertile(row) == 9 and row.size >= 10)
}

test "a picked tray narrows the pens and the storage times" {
  tab = open_tab("/?show=tray-B-3")
  eggs = all_eggs().filter(egg => egg.tray.incubator == :b and egg.tray.shelf == 3)
  expect_pens_of(tab, eggs)
  expect_storage_of(tab, eggs)
}
