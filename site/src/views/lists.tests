import test_tabs { css, open_tab, wait }
import ../driving { cells, choose_file }

test "each list keeps its order, its page and its size while the other is showing" with test_tabs {
  tab = open_tab("/")
  (own, other) = each(("first", "last"), ("last", "first"))
  tab.click(css("[role=tab]:{own}-of-type"))
  tab.type("Rows per page", "25")
  tab.click(css("#lists th button", text: "Parents"))
  tab.click(css("#lists nav button", text: "2"))
  before = cells(tab, 1)
  tab.click(css("[role=tab]:{other}-of-type"))
  expect cells(tab, 1).size == 10
  tab.click(css("[role=tab]:{own}-of-type"))
  expect before.size == 25 and cells(tab, 1) == before
}

test "a new season puts a list back in order, on its first page, and keeps its size"
    with test_tabs {
  tab = open_tab("/")
  tab.click("Selected eggs (1,080)")
  tab.type("Rows per page", "25")
  for _ in 0..2 {
    tab.click(css("#lists th button", text: "Lost"))
    wait(1s)
  }

  tab.click(css("#lists nav button", text: "2"))
  expect tab.has_text(css("#lists"), "26–50 of 1,080")
  tab.click("Load my records")
  tab.click("Download an example")
  choose_file(tab, tab.downloads()[0].text())
  expect tab.has_text(css("#lists"), "1–25 of 155")
  expect cells(tab, 1) == List.filled_by(25, i => "{1 + 7 * i}")
}
