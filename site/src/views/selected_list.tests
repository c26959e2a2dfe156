import csv
import test_tabs { BrowserTab, css, open_tab, wait }
import ../driving { all_eggs, percent }

with test_tabs

fn cells(tab: BrowserTab, column: Int) -> List<Text> {
  tab.texts(css("#lists tbody td:nth-child({column})"))
}

test "the selected eggs are listed, and can be searched and downloaded" {
  tab = open_tab("/")
  tab.click(css("[data-tray=C1]"))
  tab.click("Selected eggs (60)")
  eggs = all_eggs().filter(egg => egg.tray.label() == "C1")
  expect cells(tab, 1) == eggs[..10].map(egg => "{egg.id}")
  expect cells(tab, 2) == eggs[..10].map(egg => "{egg.outcome.label}")
  expect cells(tab, 4) == eggs[..10].map(egg => "{egg.stored_days}")
  expect cells(tab, 8) == eggs[..10].map(egg => percent(egg.curve[40]))

  tab.type("Search these eggs", "infertile")
  wait(1s)
  tab.click("Download CSV")
  rows = csv.rows(tab.downloads()[0].text(), ',')
  expect rows[1..].map(row => copy row[0])
    == eggs.filter(egg => egg.outcome == :infertile).map(egg => "{egg.id}")
}

test "a selection that shrinks under a late page still shows its eggs" {
  tab = open_tab("/")
  tab.click("Selected eggs (1,080)")
  tab.click(css("#lists button", text: "108"))
  tab.click(css("[data-tray=C1]"))
  expect cells(tab, 6) == List<Text>.filled(10, "C1")
}

test "an empty selection says what to do, and has nothing to download" {
  tab = open_tab("/")
  tab.click("Selected eggs (1,080)")
  tab.click("Lost too much")
  tab.click(css("[data-pen='7']"))
  tab.click(css("[data-tray=A6]"))
  expect tab.is_visible("No eggs are selected. Loosen a box, or press Clear.")
  expect tab.is_disabled("Download CSV")
}

test "the warning at the top leads to the eggs that are heading off course" {
  tab = open_tab("/")
  tab.resize(1200, 700)
  tab.click("Selected eggs (1,080)")
  tab.click(css(".masthead button"))
  wait(1s)
  expect 0.0 < tab.bounding_box(css("#watch-summary")).y < 300.0
}
