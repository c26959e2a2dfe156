// Steps and plain answers that the page tests share. The answers use none of the page's rules.
import test_tabs { BrowserTab, css, open_blank_tab, open_tab, wait }
import ./rules/egg { Egg }
import ./rules/season

pub fn all_eggs() -> List<Egg> { season.make(1) }

// Chooses a file, and leaves the dialog open if it's refused.
pub fn choose_file(tab: BrowserTab, text: Str, name: Str = "farm.csv") {
  tab.add_file(name, "text/csv", text.bytes)
  if tab.count(css("dialog")) == 0 { tab.click("Load my records") }
  tab.type(css("input[type=file]"), name)
  wait(100ms)
}

pub fn open_with(text: Str) -> BrowserTab {
  tab = open_tab("/")
  choose_file(tab, text)
  expect tab.count(css("dialog")) == 0
  tab
}

pub fn open_on_phone(address: Str) -> BrowserTab {
  tab = open_blank_tab()
  tab.add_touch_screen()
  tab.resize(390, 844)
  tab.visit(address)
  tab
}

pub fn stays(egg: Egg, first_day: Int, last_day: Int, low: Int, high: Int) -> Bool {
  egg.curve.size > last_day and egg.curve[first_day..last_day + 1].all(loss => low <= loss <= high)
}

// The pixels of a day and a percentage, from the chart's top left corner.
pub fn pixels(tab: BrowserTab, day: F64, percent: F64) -> (F64, F64) {
  chart = tab.bounding_box(css("#brush"))
  (chart.width * day / 40.0, chart.height * (1.0 - percent / 24.0))
}

pub fn point(tab: BrowserTab, day: F64, percent: F64) {
  (x, y) = pixels(tab, day, percent)
  tab.point_at(css("#brush"), x, y)
}

// The same place from the page's corner. A step that's aimed at the chart would scroll it into
// view.
pub fn page_pixels(tab: BrowserTab, day: F64, percent: F64) -> (F64, F64) {
  (chart, whole) = (tab.bounding_box(css("#brush")), tab.bounding_box(css("main")))
  (x, y) = pixels(tab, day, percent)
  (chart.x - whole.x + x, chart.y - whole.y + y)
}

// The finger slips this many pixels to the right before it's lifted.
pub fn tap(tab: BrowserTab, day: F64, percent: F64, slip: F64 = 0.0) {
  (x, y) = page_pixels(tab, day, percent)
  tab.finger_down(css("main"), x, y)
  if slip != 0.0 { tab.finger_move(css("main"), x + slip, y) }
  tab.finger_up()
  wait(1s)
}

pub fn start_drag(tab: BrowserTab, from: (F64, F64), to: (F64, F64)) {
  point(tab, from.0, from.1)
  tab.pointer_down()
  point(tab, to.0, to.1)
}

pub fn drag(tab: BrowserTab, from: (F64, F64), to: (F64, F64)) {
  start_drag(tab, from, to)
  tab.pointer_up()
}

pub fn boxes(tab: BrowserTab) -> List<Text> {
  List.filled_by(tab.count(css(".frame")), i => {
    tab.attribute(css(".frame:nth-of-type({i + 1})"), "aria-label") else panic("it has no label")
  })
}

// Whether the curves in color are those of these eggs, and no others.
pub fn shows_just(tab: BrowserTab, eggs: [Egg]) -> Bool {
  wanted = eggs.map(egg => ".curve[data-egg='{egg.id}']").join(",")
  tab.count(css(".curve")) == eggs.size and (eggs.is_empty() or tab.count(css(wanted)) == eggs.size)
}

// The numbers that hatched, died late, died early, were infertile and are incubating.
pub fn counts(eggs: [Egg]) -> List<Int> {
  names = ["hatched", "died_late", "died_early", "infertile", "incubating"]
  names.map(name => eggs.count(egg => egg.outcome.name == name))
}

pub fn share(part: Int, whole: Int) -> Text {
  if whole == 0 { "–" } else { "{(100.0 * F64(part) / F64(whole)).round().to_fixed(0)}%" }
}

pub fn hatch_rate(eggs: [Egg]) -> Text {
  each_outcome = counts(eggs)
  share(each_outcome[0], each_outcome[..3].sum())
}

pub fn fertility(eggs: [Egg]) -> Text {
  each_outcome = counts(eggs)
  share(each_outcome[..3].sum(), each_outcome[..4].sum())
}

pub fn chicks(eggs: [Egg]) -> Int { counts(eggs)[0] }

pub fn fertile(eggs: [Egg]) -> Int { counts(eggs)[..3].sum() }

pub fn finished(eggs: [Egg]) -> Int { counts(eggs)[..4].sum() }

// What the tip on a pen, a storage time, an incubator or a tray says.
pub fn outcomes_tip(eggs: [Egg]) -> Text {
  if eggs.is_empty() { return "No eggs" }
  names = ["hatched", "died late", "died early", "infertile", "incubating"]
  var parts = List<Text>()
  for i, count in counts(eggs) {
    if count > 0 { parts.push("{count} {names[i]}") }
  }

  "{eggs.size.with_noun("egg", "eggs")} set: {parts.join(", ")}"
}

// A rate is faint under ten eggs, and otherwise marked if it's 15 points or more below `usual`.
pub fn expect_emphasis(tab: BrowserTab, figure: Str, part: Int, whole: Int, usual: Int) {
  is_low = whole >= 10 and (100.0 * F64(part) / F64(whole)).round() <= F64(usual - 15)
  expect tab.count(css("{figure} b")) == 1
  expect tab.count(css("{figure} b.shaky")) == Int(whole < 10)
  expect tab.count(css("{figure} b.low")) == Int(is_low)
}

// The tip of a row in a linked chart, and how its hatch rate stands out from the season's 71%.
pub fn expect_row_of(tab: BrowserTab, row: Str, eggs: [Egg]) {
  expect tab.attribute(css(row), "data-tip") == outcomes_tip(eggs)
  expect_emphasis(tab, "{row} .hatch-rate", chicks(eggs), fertile(eggs), 71)
}

// The season has 515 chicks, so the corridor leaves out 25 on each side.
pub fn corridor_on(eggs: [Egg], day: Int) -> (Int, Int) {
  losses = eggs.filter(egg => egg.outcome == :hatched).map(egg => egg.curve[day]).sorted()
  expect losses.size == 515
  (losses[25], losses[489])
}

pub fn carried_on(egg: Egg, today: Int, day: Int) -> Int {
  since = max(today - 7, 0)
  egg.curve[today] + (egg.curve[today] - egg.curve[since]) * (day - today) / (today - since)
}

pub fn first_day_outside(today: Int, egg: Egg, edges: [(Int, Int)]) -> Int? {
  for day in today..=40 {
    if not (edges[day].0 <= carried_on(egg, today, day) <= edges[day].1) { return day }
  }

  none
}

pub fn is_listed_on(today: Int, egg: Egg, edges: [(Int, Int)]) -> Bool {
  first_day_outside(today, egg, edges) is not none
}

pub fn parents(egg: Egg) -> Text {
  pairs = [
    "Amara & Bongo", "Bella & Duke", "Cleo & Kito", "Dot & Major", "Elsa & Rafi", "Fern & Otto",
    "Gigi & Tau", "Hazel & Zulu", "Imara & Pip",
  ]
  pairs[egg.pen.number - 1]
}

pub fn tray_name(egg: Egg) -> Text { "{egg.tray.incubator.name.upper_ascii()}{egg.tray.shelf}" }

// One column of the list that's showing, counted from 1.
pub fn cells(tab: BrowserTab, column: Int) -> List<Text> {
  tab.texts(css("#lists tbody td:nth-child({column})"))
}

pub fn percent(loss: Int) -> Text { "{(F64(loss) / 100.0).to_fixed(2)}%" }
