import test_tabs { BrowserTab, css, open_tab, wait }
import ./driving { boxes, choose_file, open_with }
import ./rules/files { EggRow, file_of, large_file, one_egg, the_nine, the_twenty, three_slips }

with test_tabs

fn eggs_set(tab: BrowserTab) -> Text { tab.texts(css(".total b"))[0] }

test "records and their selection outlast a reload, and a refused file" {
  tab = open_with(file_of(the_twenty()))
  tab.click("Add a box")
  tab.click(css("[data-pen='12']"))
  wait(1s)
  (drawn, charts) = (boxes(tab), tab.texts(css(".linked, .bottom")))
  choose_file(tab, three_slips(), name: "slips.csv")
  tab.reload()
  expect drawn.size == 1 and boxes(tab) == drawn and tab.texts(css(".linked, .bottom")) == charts
  expect tab.texts(css(".picked")) == ["Pen 12, Nala & Rex"] and tab.count(css(".alert")) == 0
  expect tab.texts(css(".masthead b")) == ["farm.csv"]
}

test "they last until another file replaces them, or the made-up season does" {
  tab = open_with(file_of(the_twenty()))
  choose_file(tab, one_egg, name: "next.csv")
  tab.reload()
  expect eggs_set(tab) == "1" and tab.texts(css(".masthead b")) == ["next.csv"]
  tab.click("Back to the made-up season")
  tab.reload()
  expect eggs_set(tab) == "1,080" and tab.stored(:local, key) is none
}

test "records that can't be kept are shown with a warning, and older ones don't come back" {
  tab = open_with(file_of(the_twenty()))
  tab.set_storage_full(true)
  choose_file(tab, one_egg)
  wait(1m)
  expect eggs_set(tab) == "1"
    and tab.has_text(css("[role=alert].warning"), "couldn’t keep your records")
  tab.reload()
  expect eggs_set(tab) == "1,080" and tab.count(css(".alert")) == 0
}

test "kept records that have been damaged are reported, and aren't shown in part" {
  tab = open_with(file_of(the_twenty()))
  kept = tab.stored(:local, key) else panic("they weren't kept")
  (with_bad_weight, with_no_file) = (kept.replace("934", "93"), kept.replace("csv", ""))
  tab.store(:local, key, each(with_bad_weight, with_no_file), is_heard: false)
  tab.reload()
  expect eggs_set(tab) == "1,080" and tab.has_text(css(".alert"), "couldn’t be read")
}

test "kept records come back even if a name looks like a swallowed row" {
  tab = open_tab("/")
  hen = "Nala,a,b,c,d\ne,f,g,h,i"
  csv = file_of([EggRow { id: 1, outcome: "Hatched", hen: "\"{hen}\"" }], days: [])

  // An earlier version kept the first. The second is a good file, since it's split by semicolons.
  if each(true, false) {
    tab.store(:local, key, json.encode(Kept { file_name: "farm.csv", csv }), is_heard: false)
  } else {
    choose_file(tab, "{the_nine.replace(",", ";")}\n1;Hatched;12;\"{hen}\";Rex;3;1;D7;1000")
  }

  tab.reload()
  expect eggs_set(tab) == "1" and tab.count(css(".alert")) == 0
}

test "another tab follows a change of season, even with an egg open" {
  (first, second) = (open_tab("/?show=pen-3"), open_tab("/"))
  first.click("Open egg 990")
  choose_file(second, one_egg)
  wait(1s)
  expect eggs_set(first) == "1" and first.count(css("dialog")) == 0 and first.address() == "/?show="
  first.click("Back to the made-up season")
  wait(1s)
  expect eggs_set(second) == "1,080" and second.count(css(".alert")) == 0
}

test "5,000 eggs that were weighed daily load and outlast a reload, and 5,001 are refused" {
  set_time_limit(5m)
  tab = open_with(large_file(5000))
  choose_file(tab, large_file(5001))
  expect tab.texts(css(".refused li b")) == ["Row 5002:"]
  tab.reload()
  expect eggs_set(tab) == "5,000" and tab.count(css(".curve")) == 5000
  expect tab.count(css(".pen")) == 30 and tab.count(css(".tray")) == 72
  expect not tab.overflows_horizontally(css("html"))
}
