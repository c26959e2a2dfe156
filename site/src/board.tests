// Runs a series of presses on the page and on a plain model, and compares them after each one.
import random
import test_tabs { BrowserTab, css, open_tab, wait }
import ./answers { all_eggs, counts, hatch_rate, stays, tray_name }
import ./driving { boxes }
import ./rules/egg { Egg }

// With so few choices, a series often presses the same thing twice.
type Choice = this | that

type Step =
  | add_box
  | raise_first_box
  | remove_first_box
  | pen(Choice)
  | storage(Choice)
  | incubator
  | tray(Choice)
  | outcome(Choice)
  | clear
  | undo
  | redo
  | reload

const every_step: List<Step> = [
  :add_box, :raise_first_box, :remove_first_box, :pen(:this), :pen(:that), :storage(:this),
  :storage(:that), :incubator, :tray(:this), :tray(:that), :outcome(:this), :outcome(:that), :clear,
  :undo, :undo, :redo, :reload,
]

// Each box is its first and last days, and its least and most losses in tenths of a percent.
data Asked {
  boxes: List<(Int, Int, Int, Int)> = [],
  pen: Int? = none,
  storage: Choice? = none,
  place: Text = "",
}

data Model { asked: Asked, past: List<Asked> = [], future: List<Asked> = [], lit: Text = "" }

fn Model.ask(edit self, next: Asked) {
  if next == @asked { return }
  @past.push(@asked)
  (@asked, @future) = (next, [])
}

fn Model.pick_place(edit self, place: Text) {
  @ask(Asked { ..@asked, place: if @asked.place == place { "" } else { place } })
}

fn matches(egg: Egg, asked: Asked) -> Bool {
  is_stored_so = match asked.storage {
    some(:this) => egg.stored_days <= 3
    some(:that) => 4 <= egg.stored_days <= 6
    none => true
  }

  is_stored_so
    and (asked.pen is none or asked.pen == egg.pen.number)
    and tray_name(egg).starts_with(asked.place)
}

// The page puts a new box on the corridor, which is for its own tests to check.
fn newest_box(tab: BrowserTab, number: Int) -> (Int, Int, Int, Int) {
  edges = ["First day of", "Last day of", "Least loss in", "Most loss in"].map(field => {
    tenths = 10.0 * (tab.value("{field} box {number}").to_float() else panic("it isn't a number"))
    tenths.round().to_int_clamped(0, 400)
  })

  (edges[0] / 10, edges[1] / 10, edges[2], edges[3])
}

fn take_step(tab: BrowserTab, edit model: Model, step: Step) {
  var next = copy model.asked
  match step {
    :add_box => {
      tab.click("Add a box")
      next.boxes.push(newest_box(tab, next.boxes.size + 1))
      model.ask(next)
    }
    :raise_first_box => if next.boxes.first() is some((first, last, low, high)) {
      tab.press_in(css(".frame:first-of-type"), "up")
      next.boxes[0] = (first, last, low + 1, high + 1)
      model.ask(next)
    }
    :remove_first_box => if not next.boxes.is_empty() {
      tab.click("Remove box 1")
      _ = next.boxes.remove(0)
      model.ask(next)
    }
    :pen(choice) => {
      number = if choice == :this { 3 } else { 5 }
      tab.click(css("[data-pen='{number}']"))
      model.ask(Asked { ..next, pen: if next.pen == number { none } else { some(number) } })
    }
    :storage(choice) => {
      tab.click(css(if choice == :this { "[data-wait=fresh]" } else { "[data-wait=short]" }))
      model.ask(Asked { ..next, storage: if next.storage == choice { none } else { some(choice) } })
    }
    :incubator => {
      tab.click(css("[data-incubator=b]"))
      model.pick_place("B")
    }
    :tray(choice) => {
      name = if choice == :this { "B4" } else { "C1" }
      tab.click(css("[data-tray={name}]"))
      model.pick_place(name)
    }
    :outcome(choice) => {
      name = if choice == :this { "infertile" } else { "incubating" }
      tab.click(css(".outcome.{name}"))
      model.lit = if model.lit == name { "" } else { name }
    }
    :clear => if next != Asked {} or model.lit != "" {
      tab.click("Clear")
      model.lit = ""
      model.ask(Asked {})
    }
    :undo => if model.past.pop() is some(earlier) {
      tab.click("Undo")
      model.future.push(replace(edit model.asked, earlier))
    }
    :redo => if model.future.pop() is some(later) {
      tab.press("ctrl+shift+z")
      model.past.push(replace(edit model.asked, later))
    }
    :reload => {
      wait(1s)
      tab.reload()
      model = Model { asked: next }
    }
  }
}

fn is_in_boxes(egg: Egg, asked: Asked) -> Bool {
  asked.boxes.all(((first, last, low, high)) => stays(egg, first, last, 10 * low, 10 * high))
}

fn is_too_young(egg: Egg, asked: Asked) -> Bool {
  today = egg.curve.size - 1
  not is_in_boxes(egg, asked) and asked.boxes.all(((first, last, low, high)) => {
    today < first or stays(egg, first, min(last, today), 10 * low, 10 * high)
  })
}

fn expect_page_of(tab: BrowserTab, model: Model, eggs: [Egg]) {
  asked = model.asked
  in_boxes = eggs.filter(egg => is_in_boxes(egg, asked))
  kept = in_boxes.filter(egg => matches(egg, asked))
  expect boxes(tab).size == asked.boxes.size
  expect tab.texts(css(".outcome b")) == counts(kept).map(count => "{count}")
  expect tab.texts(css("#hatch-rate b")) == [hatch_rate(kept)]
  expect tab.count(css(".curve"))
    == kept.count(egg => model.lit == "" or model.lit == egg.outcome.name)

  // Each chart ignores its own pick, and no other.
  expect total(tab, ".pen .count")
    == in_boxes.count(egg => matches(egg, Asked { ..asked, pen: none }))
  expect total(tab, ".wait .count")
    == in_boxes.count(egg => matches(egg, Asked { ..asked, storage: none }))
  expect tab.count(css("ellipse.counted"))
    == in_boxes.count(egg => matches(egg, Asked { ..asked, place: "" }))

  young = eggs.count(egg => matches(egg, asked) and is_too_young(egg, asked))
  expect tab.has_text(css(".remark"), "Left out") == (young > 0)
  if young > 0 { expect tab.has_text(css(".remark"), "Left out: {young} egg") }

  expect tab.is_disabled("Undo") == model.past.is_empty()
  expect tab.is_disabled("Redo") == model.future.is_empty()
  expect tab.is_visible("Heading off course (58)")
}

fn total(tab: BrowserTab, counts: Str) -> Int {
  tab.texts(css(counts)).sum(text => text.to_int() else panic("it isn't a count"))
}

fn compare(steps: [Step]) {
  (tab, eggs) = (open_tab("/?show=box-9-12-25-55"), all_eggs())
  var model = Model { asked: Asked { boxes: [(9, 12, 25, 55)] } }
  for step in steps {
    take_step(tab, edit model, step)
    expect_page_of(tab, model, eggs)
  }
}

// A generated list of steps would be run 200 times, which takes minutes on a page of this size.
test "the page agrees with a plain model, through every step in a shuffled order" with test_tabs {
  set_time_limit(120s)
  var rng = random.new(each(1, 2, 3)), steps = copy every_step
  rng.shuffle(edit steps)
  compare(steps)
}

test "the page agrees with the model when boxes and all three picks are in force at once"
    with test_tabs {
  set_time_limit(120s)
  compare([
    :pen(:this), :storage(:that), :incubator, :add_box, :outcome(:that), :tray(:this), :undo, :undo,
    :redo, :raise_first_box, :pen(:that), :reload, :outcome(:this), :remove_first_box,
    :storage(:that), :clear, :undo,
  ])
}
