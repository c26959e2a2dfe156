import test_tabs { css, open_tab }
import ../driving { cells }

test "each list keeps its order, its page and its size while the other is showing" with test_tabs {
  tab = open_tab("/")
  (own, other) = each(("first", "last"), ("last", "first"))
  tab.click(css("[role=tab]:{own}-of-type"))
  tab.type("Rows per page", "25")
  tab.click(css("#lists th button", text: "Parents"))
  tab.click(css("#lists nav button", text: "2"))
  before = cells(tab, 1)
  tab.click(css("[role=tab]:{other}-of-type"))
  expect cells(tab, 1).size == 10
  tab.click(css("[role=tab]:{own}-of-type"))
  expect before.size == 25 and cells(tab, 1) == before
}
