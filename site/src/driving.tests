// Steps on the page, and ways to read it back, that the page tests share.
import test_tabs { BrowserTab, css, open_blank_tab, open_tab, wait }
import ./rules/egg { Egg }
import ./rules/files { EggRow, file_of, the_twenty }

// Chooses a file, and leaves the dialog open if it's refused.
pub fn choose_file(tab: BrowserTab, text: Str, name: Str = "farm.csv") {
  tab.add_file(name, "text/csv", text.bytes)
  if tab.count(css("dialog")) == 0 { tab.click("Load my records") }
  tab.type(css("input[type=file]"), name)
  wait(100ms)
}

pub fn open_with(text: Str) -> BrowserTab {
  tab = open_tab("/")
  choose_file(tab, text)
  expect tab.count(css("dialog")) == 0
  tab
}

pub fn open_with_twenty_and(more: [EggRow]) -> BrowserTab {
  open_with(file_of(the_twenty() + more))
}

// The screen is a phone's, unless it's given another size.
pub fn open_on_touch_screen(width: Int = 390, height: Int = 844) -> BrowserTab {
  tab = open_blank_tab()
  tab.add_touch_screen()
  tab.resize(width, height)
  tab.visit("/")
  tab
}

// The pixels of a day and a percentage, from the chart's top left corner.
pub fn pixels(tab: BrowserTab, day: F64, percent: F64) -> (F64, F64) {
  chart = tab.bounding_box(css("#brush"))
  (chart.width * day / 40.0, chart.height * (1.0 - percent / 24.0))
}

pub fn point(tab: BrowserTab, day: F64, percent: F64) {
  (x, y) = pixels(tab, day, percent)
  tab.point_at(css("#brush"), x, y)
}

// The same place from the page's corner. A step that's aimed at the chart would scroll it into
// view.
pub fn page_pixels(tab: BrowserTab, day: F64, percent: F64) -> (F64, F64) {
  (chart, whole) = (tab.bounding_box(css("#brush")), tab.bounding_box(css("main")))
  (x, y) = pixels(tab, day, percent)
  (chart.x - whole.x + x, chart.y - whole.y + y)
}

// The finger slips this many pixels to the right before it's lifted.
pub fn tap(tab: BrowserTab, day: F64, percent: F64, slip: F64 = 0.0) {
  (x, y) = page_pixels(tab, day, percent)
  tab.finger_down(css("main"), x, y)
  if slip != 0.0 { tab.finger_move(css("main"), x + slip, y) }
  tab.finger_up()
  wait(1s)
}

pub fn start_drag(tab: BrowserTab, from: (F64, F64), to: (F64, F64)) {
  point(tab, from.0, from.1)
  tab.pointer_down()
  point(tab, to.0, to.1)
}

pub fn drag(tab: BrowserTab, from: (F64, F64), to: (F64, F64)) {
  start_drag(tab, from, to)
  tab.pointer_up()
}

pub fn boxes(tab: BrowserTab) -> List<Text> {
  List.filled_by(tab.count(css(".frame")), i => {
    tab.attribute(css(".frame:nth-of-type({i + 1})"), "aria-label") else panic("it has no label")
  })
}

// This is as in "20 of 23 eggs selected".
pub fn selected_count(tab: BrowserTab) -> Text { tab.texts(css("#selected-count")).join("") }

// Whether the curves in color are those of these eggs, and no others.
pub fn shows_just(tab: BrowserTab, eggs: [Egg]) -> Bool {
  wanted = eggs.map(egg => ".curve[data-egg='{egg.id}']").join(",")
  tab.count(css(".curve")) == eggs.size and (eggs.is_empty() or tab.count(css(wanted)) == eggs.size)
}

// One column of the list that's showing, counted from 1.
pub fn cells(tab: BrowserTab, column: Int) -> List<Text> {
  tab.texts(css("#lists tbody td:nth-child({column})"))
}
