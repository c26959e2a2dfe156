import test_tabs { BrowserTab, css, open_tab, wait }
import ../answers { all_eggs, stays }
import ../driving { boxes, drag, shows_just }

with test_tabs

fn enter(tab: BrowserTab, field: Str, text: Str) {
  tab.type(field, text)
  tab.press("enter")
}

test "a box can be added and typed in, without a pointer" {
  tab = open_tab("/")
  tab.click("Add a box")
  enter(tab, "First day of box 1", "30")
  enter(tab, "Last day of box 1", "33")
  enter(tab, "Least loss in box 1", "13.5")
  enter(tab, "Most loss in box 1", "20")
  expect boxes(tab) == ["Box 1: Days 30–33, 13.5–20.0%"]
  expect shows_just(tab, all_eggs().filter(egg => stays(egg, 30, 33, 1350, 2000)))
}

test "a number that's off the chart is pulled back, and a blank changes nothing" {
  tab = open_tab("/")
  tab.click("Add a box")
  enter(tab, "Last day of box 1", "99")
  expect tab.value("Last day of box 1") == "40"
  enter(tab, "Last day of box 1", "50")
  expect tab.value("Last day of box 1") == "40"

  before = boxes(tab)
  enter(tab, "Least loss in box 1", "")
  tab.focus("Add a box")
  expect boxes(tab) == before and tab.value("Least loss in box 1") != ""
}

test "removing a box or a pick leaves the others" {
  tab = open_tab("/")
  drag(tab, (10.0, 6.0), (14.0, 3.0))
  drag(tab, (34.0, 14.0), (38.0, 22.0))
  tab.click(css("[data-pen='3']"))
  tab.click(css("[data-tray=C1]"))
  tab.click("Remove box 1")
  tab.click("Remove Tray C1")
  expect boxes(tab) == ["Box 1: Days 34–38, 14.0–22.0%"]
  expect tab.value("First day of box 1") == "34"
  expect tab.texts(css(".picked")) == ["Pen 3, Cleo & Kito"]
  expect shows_just(
    tab,
    all_eggs().filter(egg => egg.pen.number == 3 and stays(egg, 34, 38, 1400, 2200)),
  )
}

test "a double click on Remove removes one box, and two clicks a second apart remove two" {
  tab = open_tab("/?show=box-10-12-0-240_box-20-22-0-240_box-30-32-0-240")
  all_three = boxes(tab)
  tab.double_click("Remove box 1")
  expect boxes(tab) == ["Box 1: Days 20–22, 0.0–24.0%", "Box 2: Days 30–32, 0.0–24.0%"]
  tab.click("Undo")
  expect all_three.size == 3 and boxes(tab) == all_three

  tab.click("Remove box 1")
  wait(1s)
  tab.click("Remove box 1")
  expect boxes(tab) == ["Box 1: Days 30–32, 0.0–24.0%"]
}

// All that shows, what has the focus, and what's left after one Undo.
fn after_removing(tab: BrowserTab, address: Str, label: Str, is_double: Bool) -> List<Text> {
  tab.visit(address)
  if is_double { tab.double_click("Remove {label}") } else { tab.click("Remove {label}") }
  wait(1s)
  seen: List<Text> = [tab.screen(), tab.name_of(css(":focus"))]
  expect tab.count(css(".remove")) == 5
  tab.click("Undo")
  expect tab.count(css(".remove")) == 6 and tab.is_disabled("Undo")
  seen
}

test "a double click on any Remove does just what one click does, whatever takes its place" {
  set_time_limit(120s)

  // The last two boxes are alike, so their values can't tell their buttons apart.
  address = "/?show=box-10-12-0-240_box-20-22-0-240_box-20-22-0-240_pen-3_stored-long_tray-B-4"
  tab = open_tab(address)
  tab.resize(each(390, 1280), 900)
  expect not tab.overflows_horizontally(css("html"))
  for label in ["box 1", "box 2", "box 3", "Pen 3, Cleo & Kito", "Stored 10–12 days", "Tray B4"] {
    expect after_removing(tab, address, label, true) == after_removing(tab, address, label, false)
  }
}

test "Enter on Remove leaves the focus on the next box's, so each press removes one" {
  tab = open_tab("/?show=box-10-12-0-240_box-20-22-0-240_box-30-32-0-240")
  tab.press_in("Remove box 1", "enter")
  tab.press("enter")
  expect boxes(tab) == ["Box 1: Days 30–32, 0.0–24.0%"]
}

test "a number that's typed but not entered goes to its own box when another is drawn" {
  tab = open_tab("/")
  drag(tab, (10.0, 6.0), (14.0, 3.0))
  tab.type("Most loss in box 1", "7")
  drag(tab, (34.0, 14.0), (38.0, 22.0))
  expect boxes(tab) == ["Box 1: Days 10–14, 3.0–7.0%", "Box 2: Days 34–38, 14.0–22.0%"]
}

test "each pick is named, and removing it lets go of that pick alone" {
  tab = open_tab("/?show=pen-5_stored-long_incubator-B")
  expect tab.texts(css(".picked")) == ["Pen 5, Elsa & Rafi", "Stored 10–12 days", "Incubator B"]
  tab.click("Remove Stored 10–12 days")
  expect shows_just(tab, all_eggs().filter(egg => egg.pen.number == 5 and egg.tray.incubator == :b))
  tab.click("Remove Pen 5, Elsa & Rafi")
  expect shows_just(tab, all_eggs().filter(egg => egg.tray.incubator == :b))
}

test "a box that's added after one was removed doesn't hide the one that's left" {
  tab = open_tab("/")
  tab.click("Add a box")
  tab.click("Add a box")
  tab.click("Remove box 1")
  tab.click("Add a box")
  expect tab.value("First day of box 2") != tab.value("First day of box 1")
}

test "a day that's typed with a fraction snaps to a whole one" {
  tab = open_tab("/?show=box-20-30-60-120")
  enter(tab, "First day of box 1", "12.4")
  expect boxes(tab) == ["Box 1: Days 12–30, 6.0–12.0%"]
}

test "whatever number is entered, the fields then show the box that's in force" {
  set_time_limit(120s)
  tab = open_tab("/?show=box-20-30-60-120")
  fields = ["First day of", "Last day of", "Least loss in", "Most loss in"].map(f => "{f} box 1")
  for field in fields {
    for text in ["7", "9.0", "12.46", "1e1", "-3", "99999999999999999999"] {
      enter(tab, field, text)
      shown = fields.map(name => tab.value(name).to_float() else panic("it isn't a number"))
      days = if shown[0] == shown[1] { "Day {shown[0]}" } else { "Days {shown[0]}–{shown[1]}" }
      expect boxes(tab) == ["Box 1: {days}, {shown[2].to_fixed(1)}–{shown[3].to_fixed(1)}%"]
    }
  }
}
