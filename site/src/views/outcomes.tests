import test_tabs { BrowserTab, css, open_tab }
import ../answers { all_eggs, chicks, counts, fertile, fertility, finished, hatch_rate, stays }
import ../driving { drag, open_with, open_with_twenty_and, selected_count, shows_just }
import ../rules/egg { Egg }
import ../rules/files { EggRow, egg_row, file_of, the_twenty }

with test_tabs

fn expect_figures_of(tab: BrowserTab, eggs: [Egg]) {
  expected = counts(eggs)
  expect selected_count(tab) == "{eggs.size.with_commas()} of 1,080 eggs selected"
  expect tab.texts(css("#selected-count b")) == [eggs.size.with_commas()]
  expect tab.texts(css(".outcome b")) == expected.map(count => "{count}")
  expect tab.texts(css(".total b")) == [expected.sum().with_commas()]
  expect tab.texts(css(".headline b")) == [hatch_rate(eggs), fertility(eggs)]
  (born, alive, done) = (chicks(eggs), fertile(eggs), finished(eggs))
  expect tab.texts(css(".headline b + small")) == [
    if alive == 0 { "no fertile eggs" } else { "{born} of {alive} fertile" },
    if done == 0 { "no finished eggs" } else { "{alive} of {done} finished" },
  ]
  expect tab.texts(css(".outcome .swatch + span"))
    == ["Hatched", "Died late", "Died early", "Infertile", "Incubating"]
  expect tab.texts(css(".headline small:last-child"))
    == ["Whole season {hatch_rate(all_eggs())}", "Whole season {fertility(all_eggs())}"]
}

test "the outcomes are the whole season's, and then those of the eggs in a box" {
  tab = open_tab("/")
  expect_figures_of(tab, all_eggs())

  drag(tab, (20.0, 9.0), (22.0, 14.0))
  dry = all_eggs().filter(egg => stays(egg, 20, 22, 900, 1400))
  expect_figures_of(tab, dry)
  expect tab.is_visible("{counts(dry)[0]} of {counts(dry)[..3].sum()} fertile")

  // The eggs on days 3, 10 and 17 haven't reached the box.
  expect tab.has_text(css(".remark"), "Left out: 108 eggs still incubating")
}

test "a box that no curve stays in gives no rates, and says what to try" {
  tab = open_tab("/")
  drag(tab, (5.0, 6.0), (35.0, 8.0))
  expect_figures_of(tab, [])
  expect tab.has_text(css(".remark"), "try a taller or narrower box")
}

test "pressing an outcome colors just its curves, and changes no figure" {
  tab = open_tab("/")
  tab.click(css(".outcome.died_late"))
  expect shows_just(tab, all_eggs().filter(egg => egg.outcome == :died_late))
  expect_figures_of(tab, all_eggs())
  tab.click(css(".outcome.died_late"))
  expect tab.count(css(".curve")) == 1080

  tab.click(css(".outcome.infertile"))
  tab.click("Clear")
  expect tab.count(css(".curve")) == 1080
}

test "picks that leave no eggs say so" {
  tab = open_tab("/?show=box-35-38-154-240_pen-7_tray-A-6")
  expect_figures_of(tab, [])
  expect tab.has_text(css(".remark"), "No egg matches")
}

test "each outcome's bar is its share of the eggs set" {
  tab = open_tab("/")
  (tracks, bars) = (tab.bounding_boxes(css(".track")), tab.bounding_boxes(css(".track span")))
  for i, count in counts(all_eggs()) {
    expect (bars[i].width - tracks[i].width * F64(count) / 1080.0).abs() < 0.5
  }
}

fn left_out(count: Int) -> Text {
  "Left out: {count} eggs still incubating, too young to have passed every box."
}

test "the eggs that are too young are still counted while an outcome is pressed" {
  tab = open_tab("/?show=box-20-22-90-140")
  expect tab.texts(css(".remark p")) == [left_out(108)]
  tab.click(css(".outcome.incubating"))
  expect tab.texts(css(".remark p")) == [
    "Only the “Incubating” curves are in color. The figures still count every selected egg.",
    left_out(108),
  ]
}

test "the eggs that are too young are counted when no egg is selected" {
  tab = open_tab("/?show=box-17-18-39-52_pen-3")
  expect tab.texts(css(".remark p"))
    == ["No egg matches all of that. Let go of a pen, a storage time or a tray.", left_out(6)]

  tab.visit("/?show=box-20-22-230-240")
  expect tab.texts(css(".remark p")) == [
    "No curve stays inside for all those days. Curves climb, so try a taller or narrower box.",
    left_out(108),
  ]
}

test "only eggs that match the picks are counted as too young" {
  tab = open_tab("/?show=box-20-22-90-140")
  var young = all_eggs().filter(egg => egg.week_set >= 28)
  tab.click(css("[data-incubator=b]"))
  young.retain(egg => egg.tray.incubator == :b)
  expect tab.has_text(css(".remark"), left_out(young.size))
  tab.click(css("[data-wait=short]"))
  young.retain(egg => 4 <= egg.stored_days <= 6)
  expect tab.has_text(css(".remark"), left_out(young.size))
  tab.click(css("[data-pen='2']"))
  young.retain(egg => egg.pen.number == 2)
  expect tab.has_text(css(".remark"), left_out(young.size))

  // None of the last three weeks' eggs is in a top tray.
  tab.visit("/?show=box-20-22-90-140_tray-C-1")
  expect tab.texts(css(".remark p")) == ["Press an outcome to see just its curves."]
}

test "nothing below the remark moves as it grows, which would shake the page during a drag" {
  tab = open_tab("/")
  tab.resize(1280, 720)
  before = tab.bounding_box(css(".linked")).y
  drag(tab, (20.0, 23.0), (22.0, 22.0))
  expect tab.count(css(".remark p")) == 2 and tab.bounding_box(css(".linked")).y == before
}

fn remarks(tab: BrowserTab) -> List<Text> { tab.texts(css(".remark p")) }

fn stopped(eggs: Str) -> Text { "Left out: {eggs} whose weighings stop before a box ends." }

const one_too_young = "Left out: 1 egg still incubating, too young to have passed every box."

fn taken_out_on_day_14() -> List<EggRow> {
  [
    egg_row(21, "Died early", [(14, 951)]),
    egg_row(22, "Died early", [(14, 900)]),
    egg_row(23, "Incubating", [(14, 951)]),
  ]
}

test "finished eggs that stop before a box ends are counted, unless they had left it" {
  tab = open_with_twenty_and(taken_out_on_day_14())
  tab.visit("/?show=box-14-20-0-240")
  expect selected_count(tab) == "20 of 23 eggs selected"
  expect remarks(tab) == [one_too_young, stopped("2 finished eggs")]

  tab.type("Most loss in box 1", "9")
  tab.press("enter")
  expect selected_count(tab) == "20 of 23 eggs selected"
  expect remarks(tab) == [one_too_young, stopped("1 finished egg")]
}

test "the count of eggs that stopped follows each pick, and shows while an outcome is pressed" {
  early = egg_row(21, "Infertile", [(14, 951)])
  tab = open_with_twenty_and([
    early,
    EggRow { ..early, id: 22, pen: 4, hen: "Dot", cock: "Major" },
    EggRow { ..early, id: 23, stored: 8 },
    EggRow { ..early, id: 24, tray: "A1" },
  ])
  tab.visit("/?show=box-20-21-0-240")
  expect remarks(tab) == [stopped("4 finished eggs")]
  tab.click(css("[data-pen='12']"))
  expect remarks(tab) == [stopped("3 finished eggs")]
  tab.click(css("[data-wait=fresh]"))
  expect remarks(tab) == [stopped("2 finished eggs")]
  tab.click(css("[data-tray=D7]"))
  expect remarks(tab) == [stopped("1 finished egg")]
  tab.click(css(".outcome.hatched"))
  expect remarks(tab)[1..] == [stopped("1 finished egg")]
}

test "nothing below the remark moves when it has both counts either" {
  tab = open_with_twenty_and(taken_out_on_day_14())
  tab.resize(1280, 720)
  before = tab.bounding_box(css(".linked")).y
  drag(tab, (20.0, 23.0), (22.0, 22.0))
  expect remarks(tab).size == 3 and tab.bounding_box(css(".linked")).y == before
}

test "a box that ends after the season's last weighing says so, and suggests no taller one" {
  tab = open_with(file_of(the_twenty(last_day: 35), days: [20, 34, 35]))
  tab.visit("/?show=box-36-40-0-240")
  expect selected_count(tab) == "0 of 20 eggs selected"
  expect remarks(tab) == [
    "No egg was weighed as late as day 40 this season, so try a box that ends sooner.",
    stopped("20 finished eggs"),
  ]

  // Any of the boxes may be the late one, and here no curve stays in the other.
  tab.visit("/?show=box-5-5-230-240_box-30-36-0-240")
  expect remarks(tab)
    == ["No egg was weighed as late as day 36 this season, so try a box that ends sooner."]

  tab.visit("/?show=box-35-35-230-240")
  expect tab.has_text(css(".remark"), "try a taller")
}

test "that no egg was weighed so late is said of the season, and not of the picks" {
  tab = open_with_twenty_and([EggRow { ..egg_row(21, "Infertile", [(14, 951)]), tray: "A1" }])
  tab.visit("/?show=box-20-21-0-240_tray-A-1")
  expect remarks(tab) == [
    "No egg matches all of that. Let go of a pen, a storage time or a tray.",
    stopped("1 finished egg"),
  ]
}
