import csv
import test_tabs { BrowserTab, css, open_tab, wait }
import ./driving { boxes, cells, choose_file, open_with, selected_count }
import ./rules/files {
  EggRow, file_of, one_egg, the_twenty, three_slips, with_notes, with_typed_weights,
}

with test_tabs

test "a file loads, names itself and what was ignored, and the charts have just its pens and trays" {
  tab = open_tab("/")
  expect tab.has_text(css(".masthead"), "This season is made up.")
  choose_file(tab, one_egg)
  expect tab.has_text(css(".masthead p"), "These records are from farm.csv.")
  expect not tab.has_text(css(".masthead p"), "made up")
  expect tab.texts(css("#ignored")) == ["Ignored 1 column: Notes."]
  expect selected_count(tab) == "1 of 1 egg selected" and tab.texts(css("#hatch-rate b")) == ["–"]
  expect tab.texts(css(".outcome b")) == ["0", "0", "0", "0", "1"]
  expect tab.texts(css(".pen .parents")) == ["12 Nala & Rex"]
  expect tab.texts(css(".incubator > b")) == ["Incubator D"]
  expect tab.count(css(".tray")) == 1 and tab.count(css("[data-tray=D7] .counted")) == 1
}

test "a loaded egg is listed, downloaded and opened by its own number, with its weighings" {
  tab = open_with(one_egg)
  tab.click("Selected eggs (1)")
  expect tab.texts(css("#lists td"))
    == ["501", "Incubating", "Nala & Rex", "3", "1", "D7", "Day 14", "5.07%"]
  tab.click("Download CSV")
  row = csv.rows(tab.downloads()[0].text(), ',')[1]
  expect row[..9].join(",") == "501,Incubating,12,Nala,Rex,3,1,D7,1500"
  expect [7, 10, 14, 15].map(day => copy row[9 + day]) == ["2.47", "3.58", "5.07", ""]

  tab.click("Open egg 501")
  expect tab.texts(css("dialog hgroup p")) == ["Incubating, day 14"]
  expect tab.texts(css("dialog h3")) == ["3 weighings"]
  expect tab.texts(css("dialog td"))
    == ["0", "1,500 g", "0.00%", "7", "1,463 g", "2.47%", "14", "1,424 g", "5.07%"]
}

test "a file with slips lists them, and changes nothing" {
  tab = open_with(file_of(the_twenty()))
  tab.click("Add a box")
  (drawn, count) = (boxes(tab), selected_count(tab))
  choose_file(tab, three_slips(), name: "slips.csv")
  expect tab.texts(css(".refused li b")) == ["Row 3, Egg:", "Row 5, Tray:", "Row 8, Day 20:"]
  expect tab.has_text(css(".refused"), "It’s “G1”") and tab.count(css(".refused p")) == 0
  tab.click("Close")
  expect drawn.size == 1 and boxes(tab) == drawn and selected_count(tab) == count
  expect tab.is_enabled("Undo") and tab.has_text(css(".masthead"), "farm.csv")
}

test "a file with two ditto marks is refused, and the season stays as it was" {
  tab = open_tab("/")
  choose_file(tab, with_notes(the_twenty(), [(2, `"`), (11, `"`)]))
  expect tab.texts(css(".refused li"))
    == ["Row 3, Notes: A stray quote mark may have swallowed the rows below."]
  tab.click("Close")
  expect selected_count(tab) == "1,080 of 1,080 eggs selected"
}

test "a healthy egg is refused with a doubled comma, and is on course without it" {
  tab = open_tab("/")
  choose_file(tab, with_typed_weights(",975,951,,"))
  expect tab.texts(css(".refused li")) == ["Row 22: It has more cells than there are headings."]
  ending = each(",,", "", ",,\n{",".repeat(20)}")
  choose_file(tab, with_typed_weights("975,951{ending}"))
  expect selected_count(tab) == "21 of 21 eggs selected"
    and tab.is_visible("0 eggs heading off course")
}

test "faults past the twentieth are counted, and the file can be chosen again once it's mended" {
  tab = open_tab("/")
  choose_file(tab, file_of(the_twenty().map(row => EggRow { ..row, week: 0, tray: "G7" })))
  expect tab.count(css(".refused li")) == 20
  expect tab.texts(css(".refused p")) == ["And 20 more faults."]
  choose_file(tab, "PK\u{3}\u{4}\u{0}")
  expect tab.has_text(css(".refused"), "save a copy as CSV")
  choose_file(tab, file_of(the_twenty()))
  expect selected_count(tab) == "20 of 20 eggs selected" and tab.count(css("dialog, #ignored")) == 0
}

test "going back clears the selection and Undo, and a link to a pen that has gone is damaged" {
  tab = open_with(file_of(the_twenty()))
  tab.click(css("[data-pen='12']"))
  link = tab.address()
  tab.click("Back to the made-up season")
  expect selected_count(tab) == "1,080 of 1,080 eggs selected" and tab.is_disabled("Undo")
  expect tab.is_visible("58 eggs heading off course") and tab.address() == "/?show="
  expect not tab.is_visible("Back to the made-up season") and link == "/?show=pen-12"
  tab.visit(link)
  expect tab.is_visible("That link couldn’t be read, so every egg is selected.")
}

test "loading clears the selection, Redo, a pressed outcome and a search" {
  tab = open_tab("/?show=box-20-22-90-140_stored-long")
  tab.click(css("[data-pen='3']"))
  tab.click("Undo")
  tab.click(css(".outcome.infertile"))
  tab.click(css("#lists [role=tab]:last-of-type"))
  tab.type("Search these eggs", "Cleo")
  wait(1s)
  choose_file(tab, file_of(the_twenty()))
  wait(1s)
  expect tab.count(css(".curve")) == 20 and cells(tab, 1).size == 10 and tab.address() == "/?show="
  expect tab.value("Search these eggs") == ""
  expect ["Undo", "Redo", "Clear"].all(tool => tab.is_disabled(tool))
}

test "the example file loads with no fault, and has a corridor and warnings" {
  tab = open_tab("/")
  tab.click("Load my records")
  expect tab.texts(css("dialog dt")) == [
    "Egg", "Outcome", "Pen", "Hen", "Cock", "Days stored", "Week set", "Tray", "Day 0",
    "Day 1 to Day 40",
  ]
  tab.click("Download an example")
  choose_file(tab, tab.downloads()[0].text())
  expect selected_count(tab) == "155 of 155 eggs selected" and tab.count(css("dialog, .alert")) == 0
  expect tab.count(css("#corridor-summary b")) == 2 and cells(tab, 9).has("Damper air")
}
