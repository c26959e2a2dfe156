import test_tabs { BrowserTab, css, open_tab, wait }
import ../answers { all_eggs, stays }
import ../driving {
  boxes, choose_file, drag, open_on_touch_screen, page_pixels, pixels, point, shows_just,
  start_drag, tap,
}
import ../rules/files { the_twenty, with_notes }

with test_tabs

test "each box that's drawn keeps only the eggs that stay in it" {
  tab = open_tab("/")
  drag(tab, (10.0, 6.0), (14.0, 3.0))
  expect boxes(tab) == ["Box 1: Days 10–14, 3.0–6.0%"]
  first = all_eggs().filter(egg => stays(egg, 10, 14, 300, 600))
  expect shows_just(tab, first)

  drag(tab, (34.0, 14.0), (38.0, 22.0))
  both = first.filter(egg => stays(egg, 34, 38, 1400, 2200))
  expect 0 < both.size < first.size and shows_just(tab, both)
}

test "a box is drawn where the pointer went, and can be moved and resized" {
  tab = open_tab("/")
  drag(tab, (20.0, 6.0), (30.0, 12.0))
  (chart, frame) = (tab.bounding_box(css("#brush")), tab.bounding_box(css(".frame")))
  expect (frame.x - chart.x - chart.width / 2.0).abs() < 1.0
  expect (frame.y - chart.y - chart.height / 2.0).abs() < 1.0
  expect (frame.width - chart.width / 4.0).abs() < 1.0
  expect (frame.height - chart.height / 4.0).abs() < 1.0

  drag(tab, (25.0, 9.0), (27.0, 10.0))
  expect boxes(tab) == ["Box 1: Days 22–32, 7.0–13.0%"]
  drag(tab, (32.0, 13.0), (26.0, 15.0))
  expect boxes(tab) == ["Box 1: Days 22–26, 7.0–15.0%"]
  expect shows_just(tab, all_eggs().filter(egg => stays(egg, 22, 26, 700, 1500)))
}

test "the curves follow a drag, and Escape puts them back" {
  tab = open_tab("/")
  start_drag(tab, (30.0, 8.0), (32.0, 10.0))
  expect shows_just(tab, all_eggs().filter(egg => stays(egg, 30, 32, 800, 1000)))
  tab.press("escape")
  point(tab, 35.0, 12.0)
  tab.pointer_up()
  expect boxes(tab) == [] and tab.count(css(".curve")) == 1080 and tab.is_disabled("Undo")
}

test "a click draws no box" {
  tab = open_tab("/")
  drag(tab, (5.0, 20.0), (5.05, 20.05))
  expect boxes(tab) == [] and tab.is_disabled("Undo")
}

test "a mouse begins a drag at 4 pixels" {
  tab = open_tab("/")
  tab.resize(1280, 800)
  (x, y) = pixels(tab, 5.0, 20.0)
  distance = each(3.0, 4.0)
  tab.point_at(css("#brush"), x, y)
  tab.pointer_down()
  tab.point_at(css("#brush"), x + distance, y)
  tab.pointer_up()
  expect boxes(tab) == if distance == 3.0 { [] } else { ["Box 1: Day 5, 20.0–20.0%"] }
}

test "a finger begins a drag at 16 pixels" {
  tab = open_on_touch_screen(width: 1280, height: 800)
  tap(tab, 5.0, 20.0, slip: 15.0)
  expect boxes(tab) == []
  tap(tab, 5.0, 20.0, slip: 16.0)
  expect boxes(tab).size == 1
}

test "a drag is one step to undo, and so is Clear" {
  tab = open_tab("/")
  drag(tab, (20.0, 6.0), (30.0, 12.0))
  drag(tab, (25.0, 9.0), (27.0, 10.0))
  tab.click("Clear")
  expect boxes(tab) == []
  tab.click("Undo")
  tab.press("ctrl+z")
  expect boxes(tab) == ["Box 1: Days 20–30, 6.0–12.0%"]
  tab.click("Redo")
  expect boxes(tab) == ["Box 1: Days 22–32, 7.0–13.0%"]
}

test "Undo in the middle of a drag doesn't let the drag bring its box back" {
  tab = open_tab("/")
  drag(tab, (20.0, 6.0), (30.0, 12.0))
  start_drag(tab, (25.0, 9.0), (27.0, 10.0))
  tab.press("ctrl+z")
  point(tab, 28.0, 11.0)
  tab.pointer_up()
  expect boxes(tab) == []
}

test "the keys move, resize and remove a box" {
  tab = open_tab("/")
  drag(tab, (20.0, 6.0), (30.0, 12.0))
  for key in ["right", "up", "shift+left", "shift+up"] { tab.press_in(css(".frame"), key) }
  expect boxes(tab) == ["Box 1: Days 21–30, 6.1–12.2%"]
  tab.press("delete")
  expect boxes(tab) == []
}

test "an arrow with Ctrl or Alt leaves a box as it is, and Backspace removes it" {
  tab = open_tab("/?show=box-20-30-60-120")
  for key in ["ctrl+right", "alt+up"] {
    tab.press_in(css(".frame"), key)
    expect boxes(tab) == ["Box 1: Days 20–30, 6.0–12.0%"]
  }

  tab.press("backspace")
  expect boxes(tab) == []
}

test "a finger draws a box, a second finger is ignored, and a canceled touch leaves nothing" {
  tab = open_on_touch_screen(width: 1280, height: 800)
  (from, to, aside) = (pixels(tab, 20.0, 6.0), pixels(tab, 30.0, 12.0), pixels(tab, 5.0, 20.0))
  tab.finger_down(css("#brush"), from.0, from.1)
  tab.finger_move(css("#brush"), to.0, to.1)
  tab.finger_down(css("#brush"), aside.0, aside.1, finger: 2)
  tab.finger_move(css("#brush"), aside.0 + 50.0, aside.1, finger: 2)
  tab.finger_up(finger: 2)
  tab.finger_up()
  expect boxes(tab) == ["Box 1: Days 20–30, 6.0–12.0%"]

  tab.finger_down(css("#brush"), aside.0, aside.1)
  tab.finger_move(css("#brush"), from.0, from.1)
  expect boxes(tab).size == 2
  tab.cancel_touch()
  expect boxes(tab) == ["Box 1: Days 20–30, 6.0–12.0%"]
}

fn phone_with_a_box_and_a_pick() -> BrowserTab {
  tab = open_on_touch_screen()
  choose_file(tab, with_notes(the_twenty(), []))
  tab.visit("/?show=box-20-30-40-140_pen-12")
  tab
}

// Returns the heading of the egg that's open, if one is, and closes it.
fn close_egg(tab: BrowserTab) -> List<Text> {
  heading = tab.texts(css("dialog h2"))
  tab.press("escape")
  wait(1s)
  heading
}

fn expect_tap_like_click(tab: BrowserTab, day: F64, percent: F64, slip: F64, opens_egg: Bool) {
  (x, y) = page_pixels(tab, day, percent)
  tab.point_at(css("main"), x, y)
  tab.pointer_down()
  tab.pointer_up()
  clicked = close_egg(tab)
  expect clicked.size == Int(opens_egg)

  tap(tab, day, percent, slip: slip)
  expect close_egg(tab) == clicked
  expect boxes(tab) == ["Box 1: Days 20–30, 4.0–14.0%"]
  expect tab.texts(css(".picked")) == ["Pen 12, Nala & Rex"] and tab.is_disabled("Undo")
}

test "a tap on a curve does just what a click does, whichever part of the record appears there" {
  set_time_limit(120s)
  tab = phone_with_a_box_and_a_pick()
  tab.resize(390, 1100)
  (day, percent) = each((5.0, 1.75), (38.0, 13.3))

  // The place goes up the whole screen, in steps that are shorter than a button is tall.
  for _ in 0..(page_pixels(tab, day, percent).1 / 40.0).to_int_clamped(1, 40) {
    expect_tap_like_click(tab, day, percent, 0.0, true)
    tab.scroll_by(css("main"), 0.0, 40.0)
  }

  expect tab.bounding_box(css("#brush")).y + pixels(tab, day, percent).1 < 40.0
}

test "a tap just beside a box opens its egg, as a click there does" {
  set_time_limit(120s)
  tab = phone_with_a_box_and_a_pick()

  // These are just clear of the box's handles, which reach 10 pixels on a touch screen.
  for day in [18.2, 18.5, 31.5, 31.8] { expect_tap_like_click(tab, day, 0.35 * day, 0.0, true) }
}

// Chromium still takes a touch for a tap when it has slipped by 15 pixels.
test "a tap changes no box though the finger slips, outside a box, inside it or on its edge" {
  set_time_limit(120s)
  tab = phone_with_a_box_and_a_pick()
  for slip in [3.0, -8.0, 15.0] {
    expect_tap_like_click(tab, 10.0, 3.5, slip, true)
    expect_tap_like_click(tab, 25.0, 8.75, slip, false)
    expect_tap_like_click(tab, 30.0, 10.5, slip, false)
  }
}

test "a long drag ends with the box where the pointer was let go" {
  tab = open_tab("/")
  tab.resize(1440, 900)
  drag(tab, (20.0, 2.0), (22.0, 8.0))
  (from, to) = (pixels(tab, 21.0, 5.0), pixels(tab, 21.0, 9.0))
  point(tab, 21.0, 5.0)
  tab.pointer_down()
  for step in 1..=20 {
    tab.point_at(css("#brush"), from.0, from.1 + (to.1 - from.1) * F64(step) / 20.0)
  }

  tab.pointer_up()
  expect boxes(tab) == ["Box 1: Days 20–22, 6.0–12.0%"]
}

test "a context menu ends a drag, since the browser may never report the button's release" {
  tab = open_tab("/")
  start_drag(tab, (20.0, 6.0), (30.0, 12.0))
  tab.fire_event(css("#brush"), "contextmenu")
  point(tab, 35.0, 14.0)
  expect boxes(tab) == []
}

test "removing a box in the middle of its drag doesn't let the drag overwrite the next box" {
  tab = open_tab("/?show=box-20-30-60-120_box-34-38-140-220")
  start_drag(tab, (25.0, 9.0), (27.0, 10.0))
  tab.press_in("Remove box 1", "enter")
  point(tab, 28.0, 11.0)
  tab.pointer_up()
  expect boxes(tab) == ["Box 1: Days 34–38, 14.0–22.0%"]
}

test "an example that's pressed in the middle of a drag isn't overwritten by the drag" {
  tab = open_tab("/?show=box-20-30-60-120")
  start_drag(tab, (25.0, 9.0), (27.0, 10.0))
  tab.press_in("Lost too much", "enter")
  example = boxes(tab)
  point(tab, 28.0, 11.0)
  tab.pointer_up()
  expect example[0].starts_with("Box 1: Days 35–38") and boxes(tab) == example
}

test "any change that's made during a drag ends it, and stands" {
  set_time_limit(120s)
  tab = open_tab("/?show=box-20-30-60-120")
  tab.press_in(css(".frame"), "right")
  tab.press_in(css(".frame"), "left")
  tab.click("Undo")

  // These draw a new box, move the one that's there, and resize it.
  from = each((5.0, 20.0), (25.0, 9.0), (31.0, 12.0))
  controls = ["Undo", "Redo", "Clear", "Lost too much", "Add a box", "Remove box 1"]
  for control in controls.map(label => "{label}") + [css("[data-pen='3']")] {
    start_drag(tab, from, (14.0, 16.0))
    tab.press_in(control, "enter")
    changed = boxes(tab)
    point(tab, 12.0, 18.0)
    tab.pointer_up()
    expect (control, boxes(tab)) == (control, changed)
    tab.click(if control == "Undo" { "Redo" } else { "Undo" })
    expect boxes(tab) == ["Box 1: Days 21–31, 6.0–12.0%"]
  }
}

test "a second finger on a box leaves no grip for the next press" {
  tab = open_on_touch_screen(width: 1280, height: 800)
  drag(tab, (20.0, 6.0), (30.0, 12.0))
  (aside, inside) = (pixels(tab, 5.0, 20.0), pixels(tab, 25.0, 9.0))
  tab.finger_down(css("#brush"), aside.0, aside.1)
  tab.finger_down(css("#brush"), inside.0, inside.1, finger: 2)
  tab.finger_move(css("#brush"), inside.0 + 50.0, inside.1, finger: 2)
  tab.finger_up(finger: 2)
  tab.finger_up()
  drag(tab, (34.0, 14.0), (38.0, 22.0))
  expect boxes(tab) == ["Box 1: Days 20–30, 6.0–12.0%", "Box 2: Days 34–38, 14.0–22.0%"]
}
