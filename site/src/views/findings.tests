import test_tabs { css, open_tab }
import ../driving { all_eggs, corridor_on, hatch_rate, is_listed_on, percent }

with test_tabs

test "the corridor that's drawn and described is the middle nine tenths of the chicks" {
  tab = open_tab("/")
  eggs = all_eggs()
  edges = List.filled_by(41, day => corridor_on(eggs, day))
  expect tab.attribute(css("#curves .corridor-edge:first-of-type"), "points")
    == List.filled_by(41, day => "{day},{edges[day].0}").join(" ")
  expect tab.attribute(css("#curves .corridor-edge:last-of-type"), "points")
    == List.filled_by(41, day => "{day},{edges[day].1}").join(" ")
  expect tab.texts(css("#corridor-summary b")) == [percent(edges[40].0), percent(edges[40].1)]
}

test "hatch rates are given by final loss, and for each side of the corridor" {
  tab = open_tab("/")
  finished = all_eggs().filter(egg => egg.outcome != :incubating)
  expect tab.texts(css(".column b"))
    == List.filled_by(9, i => hatch_rate(finished.filter(egg => egg.curve[40] / 200 == i + 3)))

  (low, high) = corridor_on(finished, 40)
  expect tab.texts(css("#endings b")) == [
    hatch_rate(finished.filter(egg => egg.curve[40] < low)),
    hatch_rate(finished.filter(egg => low <= egg.curve[40] <= high)),
    hatch_rate(finished.filter(egg => egg.curve[40] > high)),
  ]
}

test "the replay splits finished eggs by what the list would have said on day 21" {
  tab = open_tab("/")
  finished = all_eggs().filter(egg => egg.outcome != :incubating)
  edges = List.filled_by(41, day => corridor_on(finished, day))
  expect tab.texts(css("#replay b")) == [
    hatch_rate(finished.filter(egg => is_listed_on(21, egg, edges))),
    hatch_rate(finished.filter(egg => not is_listed_on(21, egg, edges))),
  ]
}

test "each column is as tall as its rate, and the corridor is shaded between its edges" {
  tab = open_tab("/")
  (chart, bars) = (tab.bounding_box(css(".rate-columns")), tab.bounding_boxes(css(".column span")))
  for i, label in tab.texts(css(".column b")) {
    rate = label.replace("%", "").to_float() else panic("every column has eggs")
    expect (bars[i].height - chart.height * rate / 100.0).abs() < 1.5
  }

  ((low, high), shade) = (corridor_on(all_eggs(), 40), tab.bounding_box(css(".shade")))
  expect (shade.x - chart.x - chart.width * F64(low - 600) / 1800.0).abs() < 1.0
  expect (shade.width - chart.width * F64(high - low) / 1800.0).abs() < 1.0
}
