// Checks of the figures that the linked charts share.
import test_tabs { BrowserTab, css }
import ../answers { chicks, fertile, outcomes_tip }
import ../rules/egg { Egg }

// A rate is faint under ten eggs, and otherwise marked if it's 15 points or more below `usual`.
pub fn expect_emphasis(tab: BrowserTab, figure: Str, part: Int, whole: Int, usual: Int) {
  is_low = whole >= 10 and (100.0 * F64(part) / F64(whole)).round() <= F64(usual - 15)
  expect tab.count(css("{figure} b")) == 1
  expect tab.count(css("{figure} b.shaky")) == Int(whole < 10)
  expect tab.count(css("{figure} b.low")) == Int(is_low)
}

// The tip of a row in a linked chart, and how its hatch rate stands out from the season's 71%.
pub fn expect_row_of(tab: BrowserTab, row: Str, eggs: [Egg]) {
  expect tab.attribute(css(row), "data-tip") == outcomes_tip(eggs)
  expect_emphasis(tab, "{row} .hatch-rate", chicks(eggs), fertile(eggs), 71)
}
