import test_tabs { css, open_tab, wait }
import ../answers { all_eggs, carried_on, corridor_edges, parents, percent, tray_name }
import ../driving { boxes, choose_file, drag, open_on_touch_screen, pixels, point, tap }
import ../rules/files { the_twenty, with_notes }

with test_tabs

test "a row of the list opens its egg, with its parents, weights and forecast" {
  tab = open_tab("/")
  egg = all_eggs()[989]
  tab.click("Open egg 990")
  grams = (F64(egg.grams_at_set()) * (1.0 - F64(egg.curve[17]) / 10_000.0)).round()
  expect tab.texts(css("dialog hgroup > *")) == ["Egg 990", "Incubating, day 17"]
  expect tab.texts(css("dialog dd")) == [
    "Cleo",
    "Kito",
    "3",
    egg.stored_days.with_noun("day", "days"),
    "Week 28, tray B4",
    "{egg.grams_at_set().with_commas()} g",
    "{grams.to_int_clamped(0, 9999).with_commas()} g",
  ]
  expect tab.texts(css("dialog td:last-child")) == egg.curve.map(loss => percent(loss))
  expect tab.attribute(css("dialog .forecast"), "points")
    == List.filled_by(24, i => "{17 + i},{carried_on(egg, 17, 17 + i)}").join(" ")
  expect tab.attribute(css("dialog .trace"), "points")
    == List.filled_by(18, day => "{day},{egg.curve[day]}").join(" ")
  expect egg.curve[17] > corridor_edges()[17].1
  expect tab.texts(css("dialog .story")) == [
    "It’s above the corridor now. At this past week’s pace it will have lost "
      + "{percent(carried_on(egg, 17, 40))} by day 40. Damper air would slow its loss.",
  ]
  tab.press("escape")
  expect tab.count(css("dialog")) == 0
}

test "pointing at a curve names its egg, and a click opens it" {
  tab = open_tab("/")
  lowest = all_eggs().filter(egg => egg.curve.size > 39).min_by(egg => egg.curve[39])
    else panic("there are finished eggs")
  point(tab, 39.0, F64(lowest.curve[39]) / 100.0 - 0.1)
  expect tab.has_text(css(".hovered"), "Egg {lowest.id} · {lowest.outcome.label}")
  expect tab.texts(css(".hovered > span")) == [
    "{parents(lowest)} · tray {tray_name(lowest)}",
    "{percent(lowest.curve[40])} by day 40 · click for more",
  ]
  tab.pointer_down()
  tab.pointer_up()
  expect tab.texts(css("dialog h2")) == ["Egg {lowest.id}"]
  expect tab.count(css("dialog .forecast")) == 0 and boxes(tab) == []
}

test "neither a click on a box, the end of a drag, nor a curve that's left out opens an egg" {
  tab = open_tab("/")
  drag(tab, (20.0, 12.0), (24.0, 8.0))
  drag(tab, (22.0, 9.0), (22.0, 9.0))
  drag(tab, (35.0, 10.0), (35.0, 10.0))
  expect tab.count(css("dialog")) == 0 and tab.count(css(".hovered")) == 0
}

test "eggs like an open one can be selected, and the chart comes back into view" {
  tab = open_tab("/")
  tab.resize(1200, 600)
  tab.click(css("[data-pen='7']"))
  tab.click("Open egg 990")
  tab.click("See how eggs like this one did")
  wait(1s)
  expect ["1", "2"].map(n => tab.value("First day of box {n}")) == ["8", "17"]
  expect tab.count(css("dialog")) == 0 and tab.count(css(".curve[data-egg='990']")) == 1
  expect tab.bounding_box(css("#brush")).y >= 0.0
}

test "a tap on a curve opens its egg, which stays open" {
  tab = open_on_touch_screen(width: 1000, height: 800)
  (x, y) = pixels(tab, 15.0, 5.0)
  tab.finger_down(css("#brush"), x, y)
  tab.finger_up()
  wait(1s)
  expect tab.count(css("dialog")) == 1
}

test "on a phone, a tap on a curve doesn't press the button that appears under the finger" {
  tab = open_on_touch_screen()
  choose_file(tab, with_notes(the_twenty(), []), name: "records.csv")
  tab.click("Stayed on course")
  tab.scroll_by(css("#brush"), 0.0, -2000.0)
  drawn = boxes(tab)
  (day, loss, id) = each((5.0, 1.75, 11), (13.0, 4.5, 10))
  tap(tab, day, loss)
  expect tab.texts(css("dialog h2")) == ["Egg {id}"] and drawn.size == 4 and boxes(tab) == drawn

  tab.tap("See how eggs like this one did")
  wait(1s)
  expect tab.count(css("dialog")) == 0 and boxes(tab).size == 2
}

test "the curve under the pointer loses its name when a key takes it out of the selection" {
  tab = open_tab("/")
  tab.click("Lost too much")
  tab.click("Clear")
  point(tab, 30.0, 9.0)
  expect tab.count(css(".hovered")) == 1
  tab.press("ctrl+z")
  expect tab.count(css(".hovered")) == 0
}

test "an egg that ended just above the corridor isn't said to have lost what the corridor allows" {
  tab = open_tab("/?show=tray-C-1")
  ceiling = tab.texts(css("#corridor-summary b"))[1]
  tab.click("Selected eggs (60)")
  tab.click("Open egg 27")
  expect tab.has_text(css("dialog .story"), "ended above the corridor")
  expect not tab.has_text(css("dialog .story"), ceiling)
}
