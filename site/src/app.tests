import test_tabs { css, open_tab }
import ./answers { all_eggs }
import ./driving { choose_file, pixels, selected_count }

with test_tabs

test "every egg has a curve, drawn from its own weighings" {
  tab = open_tab("/")
  expect tab.count(css(".curve")) == 1080
  expect tab.count(css(".curve.incubating")) == 6 * 36

  youngest = all_eggs()[1079].curve
  expect tab.attribute(css(".curve[data-egg='1080']"), "points")
    == "0,0 1,{youngest[1]} 2,{youngest[2]} 3,{youngest[3]}"
}

test "every curve has its own outcome's color" {
  tab = open_tab("/")
  for name in ["hatched", "died_late", "died_early", "infertile", "incubating"] {
    own = all_eggs().filter(egg => egg.outcome.name == name)
    expect tab.count(css(own.map(egg => ".curve.{name}[data-egg='{egg.id}']").join(",")))
      == own.size
  }
}

test "a curve ends where the axes say, which is where a box would catch it" {
  tab = open_tab("/")
  egg = all_eggs()[989]
  (chart, line) = (tab.bounding_box(css("#brush")), tab.bounding_box(css("[data-egg='990']")))
  (x, y) = pixels(tab, 17.0, F64(egg.curve[17]) / 100.0)
  expect (line.x + line.width - chart.x - x).abs() < 1.0 and (line.y - chart.y - y).abs() < 1.0

  level = tab.bounding_box(css(".level", text: "12%"))
  day = tab.bounding_box(css(".day", text: "20"))
  expect (level.y - chart.y - chart.height / 2.0).abs() < 1.5
  expect (day.x + day.width / 2.0 - chart.x - chart.width / 2.0).abs() < 1.0
}

test "the page fits a phone, a tablet and a laptop, with a box at each side of the chart" {
  tab = open_tab("/?show=box-0-2-0-240_box-19-20-0-200_box-21-21-0-200_box-38-40-0-240")
  for width in [360, 768, 1024, 1280] {
    tab.resize(width, 800)
    expect not tab.overflows_horizontally(css("html"))
  }
}

test "the outcomes add up to the eggs in color, whatever is pressed" {
  set_time_limit(120s)
  tab = open_tab("/?show=box-20-22-90-140")
  for _ in 0..8 {
    tab.run_random_steps(6)
    counts = tab.texts(css(".outcome b")).map(text => text.to_int() else panic("it isn't a count"))
    expect tab.texts(css(".total b")) == [counts.sum().with_commas()]
    if tab.count(css(".outcome[aria-pressed=true]")) == 0 {
      expect tab.count(css(".curve")) == counts.sum()
    }
  }
}

test "the keyboard can reach everything that has a tip" {
  tab = open_tab("/?show=box-20-22-90-140_pen-3")
  for list in [".masthead .warnings", "#lists [role=tab]:last-of-type"] {
    tab.click(css(list))
    expect tab.count(css("[data-tip]")) > 0
    expect tab.count(css("[data-tip]:not(button, [tabindex='0'])")) == 0
  }
}

test "README.md's walk through the page gives the figures that it says" {
  tab = open_tab("/")
  expect selected_count(tab) == "1,080 of 1,080 eggs selected"

  tab.click("Load my records")
  tab.click("Download an example")
  example = tab.downloads()[0]
  expect example.name == "example-records.csv"
  choose_file(tab, example.text(), name: example.name)
  expect selected_count(tab) == "155 of 155 eggs selected"
  expect tab.texts(css("#hatch-rate b, #corridor-summary b")) == ["77%", "10.51%", "16.65%"]

  tab.click("Add a box")
  for (field, number) in [
    ("First day of", 20), ("Last day of", 22), ("Least loss in", 9), ("Most loss in", 14),
  ] {
    tab.type("{field} box 1", "{number}")
    tab.press("enter")
  }

  expect selected_count(tab) == "10 of 155 eggs selected"
  expect tab.texts(css("#hatch-rate :is(b, b + small)")) == ["11%", "1 of 9 fertile"]
  expect tab.texts(css("[data-pen='3'] :is(.parents, .count)")) == ["3 Cleo & Kito", "7"]

  tab.click("5 eggs heading off course")
  expect tab.texts(css("#lists td"))[..5] == ["974", "A4", "Cleo & Kito", "14", "7.24%"]
  tab.click("Open egg 974")
  expect tab.texts(css("dialog .story")) == [
    "It’s above the corridor now. At this past week’s pace it will have lost 20.35% by day 40. "
      + "Damper air would slow its loss.",
  ]
}
