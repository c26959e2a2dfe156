// Checks of the figures that the linked charts share.
import test_tabs { BrowserTab, css }
import ../answers { chicks, counts, fertile, outcomes_tip }
import ../rules/egg { Egg }

// A rate is faint under ten eggs, and otherwise marked if it's 15 points or more below `usual`.
pub fn expect_emphasis(tab: BrowserTab, figure: Str, part: Int, whole: Int, usual: Int) {
  is_low = whole >= 10 and (100.0 * F64(part) / F64(whole)).round() <= F64(usual - 15)
  expect tab.count(css("{figure} b")) == 1
  expect tab.count(css("{figure} b.shaky")) == Int(whole < 10)
  expect tab.count(css("{figure} b.low")) == Int(is_low)
}

// The tip of a row in a linked chart, and how its hatch rate stands out from the season's 71%.
pub fn expect_row_of(tab: BrowserTab, row: Str, eggs: [Egg]) {
  expect tab.attribute(css(row), "data-tip") == outcomes_tip(eggs)
  expect_emphasis(tab, "{row} .hatch-rate", chicks(eggs), fertile(eggs), 71)
}

// Every piece of every bar has to be on the same scale.
pub fn expect_bars_of(tab: BrowserTab, row: Str, rows: [List<Egg>], is_upright: Bool = false) {
  drawn = tab.bounding_boxes(css("{row} .bar span"))
  lengths = drawn.map(piece => if is_upright { piece.height } else { piece.width })
  pieces = rows.flat_map(eggs => counts(eggs))
  expect lengths.size == pieces.size and lengths.sum() > 200.0
  for i, count in pieces {
    expect (lengths[i] - lengths.sum() * F64(count) / F64(pieces.sum())).abs() < 0.5
  }

  for i, name in ["hatched", "died_late", "died_early", "infertile", "incubating"] {
    expect tab.count(css("{row} .bar .{name}:nth-child({i + 1})")) == rows.size
  }
}
