import test_tabs { BrowserTab, css, open_tab }
import ../answers { all_eggs, corridor_edges, stays }
import ../driving { boxes, shows_just }

with test_tabs

fn shown_hatch_rate(tab: BrowserTab) -> Int {
  tab.texts(css("#hatch-rate b"))[0].replace("%", "").to_int() else panic("there's no rate")
}

test "the examples find what they're named for" {
  tab = open_tab("/")
  expect tab.is_visible(css(".hint"))
  tab.click("Lost too much")
  expect not tab.is_visible(css(".hint")) and shown_hatch_rate(tab) < 40
  ceiling = corridor_edges()[35].1.ceil_div(10) * 10
  expect shows_just(tab, all_eggs().filter(egg => stays(egg, 35, 38, ceiling, 2400)))

  tab.click("Lost too little")
  floor = F64(corridor_edges()[38].0 / 10) / 10.0
  expect shown_hatch_rate(tab) < 40
    and boxes(tab) == ["Box 1: Days 35–38, 0.0–{floor.to_fixed(1)}%"]
  tab.click("Stayed on course")
  expect shown_hatch_rate(tab) > 80 and boxes(tab).size == 4
  tab.click("Dried out later")
  expect shown_hatch_rate(tab) < 60 and boxes(tab).size == 2
}

test "an example that's pressed twice is one step to undo" {
  tab = open_tab("/")
  tab.double_click("Lost too much")
  tab.click("Undo")
  expect boxes(tab) == [] and tab.is_disabled("Undo")
}

test "the corridor's key has the same marks as the chart, where no curve is drawn over them" {
  tab = open_tab("/")
  for (mark, count) in [(".corridor-glow", 1), (".corridor-edge", 2), (".corridor-fill", 0)] {
    expect tab.count(css(".key {mark}")) == count and tab.count(css(".chart {mark}")) == count
  }

  expect tab.count(css(".layer:has(.curve) ~ .layer .corridor-glow")) == 1
}
