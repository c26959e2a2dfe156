import test_tabs { BrowserTab, css, open_tab, wait }
import ../answers { all_eggs, chicks, corridor_edges, fertile, hatch_rate, is_listed_on, percent }
import ../driving { open_with }
import ../rules/egg { Egg }
import ../rules/files { egg_row, file_of }

with test_tabs

fn expect_findings(tab: BrowserTab, list: Str, labels: [Str], groups: [List<Egg>]) {
  expect tab.texts(css("{list} dt")) == labels.map(label => "{label}")
  expect tab.texts(css("{list} b")) == groups.map(eggs => hatch_rate(eggs))
  expect tab.texts(css("{list} .note"))
    == groups.map(eggs => "{chicks(eggs)} of {fertile(eggs)} fertile")
}

test "the corridor that's drawn and described is the middle nine tenths of the chicks" {
  tab = open_tab("/")
  edges = corridor_edges()
  expect tab.attribute(css(".chart .corridor-edge:first-of-type"), "points")
    == List.filled_by(41, day => "{day},{edges[day].0}").join(" ")
  expect tab.attribute(css(".chart .corridor-edge:last-of-type"), "points")
    == List.filled_by(41, day => "{day},{edges[day].1}").join(" ")
  expect tab.texts(css("#corridor-summary b")) == [percent(edges[40].0), percent(edges[40].1)]
  expect tab.has_text(css("#corridor-summary"), "of the 515 eggs that hatched")
}

test "hatch rates are given by final loss, and for each side of the corridor" {
  tab = open_tab("/")
  finished = all_eggs().filter(egg => egg.outcome != :incubating)
  columns = List.filled_by(9, i => finished.filter(egg => egg.curve[40] / 200 == i + 3))
  expect tab.texts(css(".column b")) == columns.map(eggs => hatch_rate(eggs))
  expect tab.texts(css(".column small")) == List.filled_by(9, i => "{6 + 2 * i}%")
  for i, eggs in columns {
    // The shading comes before the first column.
    column = ".column:nth-child({i + 2})"
    tip = "{6 + 2 * i}–{8 + 2 * i}%: {chicks(eggs)} of {fertile(eggs)} hatched"
    expect tab.attribute(css(column), "data-tip") == tip
    expect tab.attribute(css(column), "aria-label") == tip
    expect tab.count(css("{column}.shaky")) == Int(fertile(eggs) < 10)
  }

  (low, high) = corridor_edges()[40]
  expect_findings(
    tab,
    "#endings",
    ["Ended below", "Ended inside", "Ended above"],
    [
      finished.filter(egg => egg.curve[40] < low),
      finished.filter(egg => low <= egg.curve[40] <= high),
      finished.filter(egg => egg.curve[40] > high),
    ],
  )
}

test "the replay splits finished eggs by what the list would have said on day 21" {
  tab = open_tab("/")
  finished = all_eggs().filter(egg => egg.outcome != :incubating)
  edges = corridor_edges()
  expect_findings(
    tab,
    "#replay",
    ["Listed", "Not listed"],
    [
      finished.filter(egg => is_listed_on(21, egg, edges)),
      finished.filter(egg => not is_listed_on(21, egg, edges)),
    ],
  )
}

test "no box, pick or pressed outcome changes the corridor or what's said about it" {
  tab = open_tab("/")
  (panel, shape) = (css("[aria-label='The corridor']"), css(".chart .corridor-glow"))
  (said, drawn) = (tab.texts(panel), tab.attribute(shape, "d"))
  expect said.size == 1 and drawn is not none
  tab.click("Lost too much")
  for target in ["[data-pen='3']", "[data-wait=fresh]", "[data-tray=C1]", ".outcome.hatched"] {
    tab.click(css(target))
  }

  expect tab.texts(panel) == said and tab.attribute(shape, "d") == drawn
}

test "each column is as tall as its rate, and the corridor is shaded between its edges" {
  tab = open_tab("/")
  (chart, bars) = (tab.bounding_box(css(".rate-columns")), tab.bounding_boxes(css(".column span")))
  for i, label in tab.texts(css(".column b")) {
    rate = label.replace("%", "").to_float() else panic("every column has eggs")
    expect (bars[i].height - chart.height * rate / 100.0).abs() < 1.5
  }

  ((low, high), shade) = (corridor_edges()[40], tab.bounding_box(css(".shade")))
  expect (shade.x - chart.x - chart.width * F64(low - 600) / 1800.0).abs() < 1.0
  expect (shade.width - chart.width * F64(high - low) / 1800.0).abs() < 1.0
}

test "the keyboard can find out how many eggs are behind a column" {
  tab = open_tab("/")
  tab.focus(css(".tray[data-tray=C6]"))
  tab.press("tab")
  wait(1s)
  eggs = all_eggs().filter(egg => egg.outcome != :incubating and egg.curve[40] < 800)
  expect tab.is_visible("6–8%: {chicks(eggs)} of {fertile(eggs)} hatched")
}

test "the first column says so when it has taken a loss that's under 6%" {
  (grams, label, tip) = each((950, "≤6%", "Under 8%"), (940, "6%", "6–8%"))
  tab = open_with(file_of([egg_row(1, "Died late", [(40, grams)])], days: [40]))
  expect tab.texts(css(".column small"))[0] == label
  expect tab.attribute(css(".column:first-child"), "data-tip") == "{tip}: 0 of 1 hatched"
}
