// What the page makes of loaded seasons.
import test_tabs { BrowserTab, css, open_tab }
import ./driving { boxes, choose_file, open_with, open_with_twenty_and, selected_count }
import ./rules/files { egg_row, file_of, large_file, nineteen_chicks, one_egg, the_twenty }

with test_tabs

// Of the twenty, eggs 1 and 20 are outside on day 20. Egg 2 is on the floor, and its rounded losses
// of 3.97% and 6.10% carry on to 12.18%, which is just under it.
const replay_with_one_unlisted_death: List<Text> = ["3 of 3 fertile", "17 of 18 fertile"]

fn corridor_ends(tab: BrowserTab) -> List<Text> { tab.texts(css("#corridor-summary b")) }

fn select_all_heights(tab: BrowserTab, first_day: Int, last_day: Int) -> Text {
  tab.visit("/?show=box-{first_day}-{last_day}-0-240")
  selected_count(tab)
}

fn story_of(tab: BrowserTab, id: Int) -> Text {
  tab.click(css("#lists [role=tab]:last-of-type"))
  tab.type("Rows per page", "25")
  tab.click("Open egg {id}")
  tab.texts(css("dialog .story"))[0]
}

// The page's own title has a capital C.
fn says_on_course(tab: BrowserTab) -> Bool { tab.screen().contains("on course") }

test "with too few chicks, the page says why it has no corridor, and never that an egg is on course" {
  tab = open_with(one_egg)
  for place in ["#corridor-summary", "#watch-summary"] {
    expect tab.has_text(css(place), "It needs 20 chicks")
  }

  expect tab.texts(css(".warnings")) == ["Too few chicks for warnings"]
  expect tab.is_visible("Heading off course") and not says_on_course(tab)
  expect tab.count(css(".corridor-edge, .shade, .example, #endings, #replay, .off-course")) == 0
  tab.click("Add a box")
  expect boxes(tab) == ["Box 1: Days 12–15, 0.0–24.0%"]
  tab.click("Clear")
  expect story_of(tab, 501).ends_with("There’s no corridor to judge it by.")
    and not says_on_course(tab)
}

test "twenty chicks make a corridor, and nineteen don't" {
  tab = open_with(file_of(the_twenty()))
  expect corridor_ends(tab) == ["12.20%", "15.60%"] and says_on_course(tab)
  expect tab.count(css("#carried, #too-soon, #unjudged")) == 0

  choose_file(tab, nineteen_chicks())
  expect corridor_ends(tab) == [] and tab.texts(css("#hatch-rate b")) == ["95%"]
}

test "a chick that was last weighed on day 35 is carried on, for the corridor and its panel alone" {
  tab = open_with_twenty_and([egg_row(21, "Hatched", [(28, 874), (35, 839)])])
  expect tab.has_text(css("#corridor-summary"), "of the 21 eggs that hatched")
  expect corridor_ends(tab) == ["12.20%", "15.80%"]
  expect tab.texts(css("#endings .note"))
    == ["1 of 1 fertile", "19 of 19 fertile", "1 of 1 fertile"]
  expect tab.count(css(".column[data-tip='18–20%: 1 of 1 hatched']")) == 1
  expect tab.has_text(css("#carried"), ": 1 egg last weighed on day 35 to 39.")
  expect tab.attribute(css(".curve[data-egg='21']"), "points")?.ends_with(" 35,1610") == true
  expect story_of(tab, 21).ends_with("that’s 18.60%, so it ended above the corridor.")
  expect select_all_heights(tab, 40, 40) == "20 of 21 eggs selected"
    and not tab.has_text(css(".remark"), "too young")
}

test "eggs that stopped on day 14 count everywhere but in the rates by final loss" {
  tab = open_with_twenty_and(
    [(21, "Infertile"), (22, "Died early"), (23, "Incubating")].map(((id, outcome)) => {
      egg_row(id, outcome, [(14, 951)])
    })
  )

  expect tab.texts(css(".total b")) == ["23"]
  expect tab.texts(css(".headline b + small")) == ["20 of 21 fertile", "21 of 22 finished"]
  expect tab.texts(css("#endings .note"))
    == ["1 of 1 fertile", "18 of 18 fertile", "1 of 1 fertile"]
  expect tab.count(css(".column[data-tip='6–8%: 0 of 0 hatched']")) == 1
  expect tab.texts(css("#too-soon"))[0].starts_with("2 eggs stopped too soon")
  expect tab.texts(css("#replay .note")) == replay_with_one_unlisted_death
  expect story_of(tab, 22).starts_with("It was last weighed on day 14,")
  expect select_all_heights(tab, 14, 14) == "23 of 23 eggs selected"
  expect select_all_heights(tab, 14, 20) == "20 of 23 eggs selected"
    and tab.has_text(css(".remark"), "Left out: 1 egg ")
}

test "a stalled egg needs weighing again and is marked in its tray, and a new one isn't judged" {
  tab = open_with_twenty_and([
    egg_row(21, "Incubating", [(7, 940), (14, 939)]),
    egg_row(22, "Incubating", []),
  ])
  expect tab.texts(css("#lists td"))
    == ["21", "D7", "Nala & Rex", "14", "6.10%", "", "Above now", "6.47%", "Weigh again"]
  expect tab.count(css("[data-tray=D7] .off-course[cx='85'][cy='12']")) == 1
  expect tab.texts(css(".alarm")) == ["1 heading off course"]
  expect tab.texts(css("#unjudged")) == ["1 egg can’t be judged yet, with only Day 0 weighed."]
  expect not story_of(tab, 21).contains(" air ")
}

test "an egg that gains weight needs drier air, though it's forecast to end below zero" {
  tab = open_with_twenty_and([egg_row(21, "Incubating", [(28, 600), (35, 1000)])])
  expect tab.texts(css("#lists td"))[6..] == ["Below now", "-28.57%", "Drier air"]
}

test "the eggs like one that has only Day 0 are the whole season" {
  tab = open_with_twenty_and([egg_row(21, "Incubating", [])])
  expect story_of(tab, 21).starts_with("It has only its first weighing")
  tab.click("See how eggs like this one did")
  expect boxes(tab).size == 2 and selected_count(tab) == "21 of 21 eggs selected"
}

test "an egg that went off the chart ended above, and the replay knows only its first weighings" {
  tab = open_with_twenty_and([egg_row(21, "Died late", [(20, 930), (30, 800), (40, 700)])])
  expect tab.texts(css("#endings .note"))[2] == "1 of 2 fertile"
  expect tab.count(css(".column[data-tip='22% or more: 0 of 1 hatched']")) == 1
  expect tab.texts(css("#replay .note")) == replay_with_one_unlisted_death
  expect story_of(tab, 21) == "It lost 30.00%, and ended above the corridor."
  expect tab.count(css(".layer")) == 4 and tab.count(css(".layer[overflow=hidden]")) == 4
  expect tab.has_text(css("dialog"), "no box can follow it")
    and tab.count(css("dialog .primary")) == 0
}

test "a corridor that's wider than the columns is shaded within them" {
  rows = List.filled_by(20, i => egg_row(i + 1, "Hatched", [(40, 990 - 20 * i)]))
  tab = open_with(file_of(rows))
  expect corridor_ends(tab) == ["3.00%", "37.00%"]
  expect tab.count(css(".column[data-tip='Under 8%: 4 of 4 hatched']")) == 1
  expect tab.bounding_box(css(".shade")) == tab.bounding_box(css(".rate-columns"))
}

test "long names and a full hatchery fit a phone, a tablet and a laptop" {
  set_time_limit(120s)
  long = "Nala_the_Magnificent_of_Oudtshoorn_and_the_Little_Karoo"
  tab = open_tab("/")
  choose_file(tab, large_file(144, first_hen: long), name: "{long}.csv")
  tab.click(css("[data-pen='1']"))
  for width in [360, 768, 1280] {
    tab.resize(width, 800)
    expect not tab.overflows_horizontally(css("html"))
    name = css("[data-pen='1'] .parents")
    expect not tab.overflows_horizontally(name)
    expect not tab.bounding_box(name).overlaps(tab.bounding_box(css("[data-pen='1'] .bar")))
  }
}

test "eggs with the wildest weighings that a file allows can all be listed, opened and boxed" {
  set_time_limit(120s)
  courses: List<List<(Int, Int)>> = [
    [],
    [(7, 500)],
    [(7, 500), (14, 1000)],
    [(28, 500), (35, 1000)],
    [(40, 500)],
    [(40, 1000)],
  ]
  others = List.filled_by(12, i => egg_row(21 + i, ["", "Died late"][i % 2], courses[i / 2]))
  course = each(courses[3], courses[4], courses[5])
  tab = open_with(file_of(List.filled_by(20, i => egg_row(i + 1, "Hatched", course)) + others))
  for control in ["Lost too much", "Lost too little", "Stayed on course", "Add a box", "Clear"] {
    tab.click(control)
  }

  expect corridor_ends(tab).size == 2 and tab.count(css("#lists tbody tr .ahead")) > 0
  tab.click("Selected eggs (32)")
  tab.type("Rows per page", "50")
  for id in 20..=32 {
    tab.click("Open egg {id}")
    expect tab.count(css("dialog .story")) == 1 and tab.count(css("dialog tbody tr")) > 0
    tab.click("Close")
  }
}
