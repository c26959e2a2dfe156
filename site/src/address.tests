import test_tabs { css, open_tab, wait }
import ./answers { all_eggs, stays }
import ./driving { boxes, shows_just }

with test_tabs

test "a link opens with its selection, which is nothing to undo" {
  tab = open_tab("/?show=box-20-22-90-140_pen-3")
  expect boxes(tab) == ["Box 1: Days 20–22, 9.0–14.0%"] and tab.is_disabled("Undo")
  expect shows_just(
    tab,
    all_eggs().filter(egg => egg.pen.number == 3 and stays(egg, 20, 22, 900, 1400)),
  )
}

test "a selection outlasts a reload, and so does clearing it" {
  tab = open_tab("/")
  tab.click("Stayed on course")
  before = boxes(tab)
  wait(1s)
  tab.reload()
  expect before.size == 4 and boxes(tab) == before
  tab.click("Clear")
  wait(1s)
  tab.reload()
  expect boxes(tab) == []
}

test "a link that's copied straight after a change has that change, and is a whole address" {
  tab = open_tab("/")
  tab.click(css("[data-tray=C1]"))
  tab.click("Copy link")
  copied = tab.copied() else panic("nothing was copied")
  expect copied.starts_with("http") and copied.ends_with("/?show=tray-C-1")
}

test "a damaged link says so, and shows every egg" {
  tab = open_tab("/?show=pen-3_box-20-22")
  expect tab.is_visible("That link couldn’t be read, so every egg is selected.")
  expect tab.count(css(".curve")) == 1080
}

test "a box outlasts a reload that comes straight after it" {
  tab = open_tab("/")
  tab.click("Add a box")
  tab.reload()
  expect boxes(tab).size == 1
}

test "the address keeps up with changes at any pace, without changing too fast for a browser" {
  set_time_limit(120s)
  gap = each(30, 200, 500)
  tab = open_tab("/?show=box-20-22-0-240")
  var addresses = List<Text>()
  for presses in 1..=15 {
    tab.press_in(css(".frame"), "shift+down")
    addresses.push(tab.address())

    // Only a press that follows another closely may wait, and for no more than 300 ms.
    may_wait = if presses == 1 or gap > 300 { 0 } else { min(300.ceil_div(gap), presses - 1) }
    expect any behind in 0..=may_wait { tab.address().ends_with("-{240 - presses + behind}") }
    wait(Duration.from_ms(gap))
  }

  expect Set.of(addresses).size <= 1 + 15 * gap / 300
  wait(300ms)
  expect tab.address() == "/?show=box-20-22-0-225"
}

test "a damaged link stays in the address, where it can be mended" {
  tab = open_tab("/?show=box-20-22-90-140_box-30-31-120-200_pen-")
  wait(1s)
  expect tab.address() == "/?show=box-20-22-90-140_box-30-31-120-200_pen-"
}

test "whatever link is opened, the address is left alone until the selection changes" {
  opened =
    each("/", "/?show=pen-3_box-20-22-90-140", "/?show=pen-3_pen-5", "/?show=tray-C&from=mail")
  tab = open_tab(opened)
  wait(1s)
  expect tab.address() == opened
  tab.click("Lost too much")
  expect tab.address() == "/?show=box-35-38-154-240"
}

test "a link that's copied after a damaged one was opened isn't damaged" {
  tab = open_tab("/?show=pen-")
  tab.click("Copy link")
  expect tab.copied()?.ends_with("/?show=") == true
}
