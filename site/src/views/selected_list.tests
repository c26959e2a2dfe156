import csv
import test_tabs { BrowserTab, css, open_tab, wait }
import ../answers { all_eggs, parents, percent, stays, tray_name }
import ../driving { cells, open_with }
import ../rules/egg { Egg }
import ../rules/files { EggRow, egg_row, file_of }

with test_tabs

test "the selected eggs are listed, and can be searched and downloaded" {
  tab = open_tab("/")
  tab.click(css("[data-tray=C1]"))
  tab.click("Selected eggs (60)")
  eggs = all_eggs().filter(egg => egg.tray.label() == "C1")
  expect cells(tab, 1) == eggs[..10].map(egg => "{egg.id}")
  expect cells(tab, 2) == eggs[..10].map(egg => "{egg.outcome.label}")
  expect cells(tab, 4) == eggs[..10].map(egg => "{egg.stored_days}")
  expect cells(tab, 8) == eggs[..10].map(egg => percent(egg.curve[40]))

  tab.type("Search these eggs", "infertile")
  wait(1s)
  tab.click("Download CSV")
  rows = csv.rows(tab.downloads()[0].text(), ',')
  expect rows[1..].map(row => copy row[0])
    == eggs.filter(egg => egg.outcome == :infertile).map(egg => "{egg.id}")
}

test "a selection that shrinks under a late page still shows its eggs" {
  tab = open_tab("/")
  tab.click("Selected eggs (1,080)")
  tab.click(css("#lists button", text: "108"))
  tab.click(css("[data-tray=C1]"))
  expect cells(tab, 6) == List<Text>.filled(10, "C1")
}

test "an empty selection says what to do, and has nothing to download" {
  tab = open_tab("/")
  tab.click("Selected eggs (1,080)")
  tab.click("Lost too much")
  tab.click(css("[data-pen='7']"))
  tab.click(css("[data-tray=A6]"))
  expect tab.is_visible("No eggs are selected. Loosen a box, or press Clear.")
  expect tab.is_disabled("Download CSV")
}

test "the warning at the top leads to the eggs that are heading off course" {
  tab = open_tab("/")
  tab.resize(1200, 700)
  tab.click("Selected eggs (1,080)")
  tab.click(css(".masthead .warnings"))
  wait(1s)
  expect 0.0 < tab.bounding_box(css("#watch-summary")).y < 300.0
}

// These are of every outcome, and the incubating ones aren't all the same age.
const mixed = "/?show=box-9-10-25-50_stored-long_incubator-B"

fn mixed_eggs() -> List<Egg> {
  all_eggs().filter(egg => {
    stays(egg, 9, 10, 250, 500) and 10 <= egg.stored_days <= 12 and egg.tray.incubator == :b
  })
}

test "every column of the list is its own egg's" {
  (tab, eggs) = (open_tab(mixed), mixed_eggs())
  tab.click("Selected eggs ({eggs.size})")
  tab.type("Rows per page", "50")
  expect tab.texts(css("#lists th"))
    == ["Egg", "Outcome", "Parents", "Days stored", "Week set", "Tray", "Last weighed", "Lost"]
  expect cells(tab, 1) == eggs.map(egg => "{egg.id}")
  expect cells(tab, 2) == eggs.map(egg => "{egg.outcome.label}")
  expect cells(tab, 3) == eggs.map(egg => parents(egg))
  expect cells(tab, 4) == eggs.map(egg => "{egg.stored_days}")
  expect cells(tab, 5) == eggs.map(egg => "{egg.week_set}")
  expect cells(tab, 6) == eggs.map(egg => tray_name(egg))
  expect cells(tab, 7) == eggs.map(egg => "Day {egg.curve.size - 1}")
  expect cells(tab, 8) == eggs.map(egg => percent(egg.curve[egg.curve.size - 1]))
  expect Set.of(cells(tab, 2)).size == 5 and Set.of(cells(tab, 7)).size > 2
}

test "the file has every selected egg's own record, even while an outcome is pressed" {
  (tab, eggs) = (open_tab(mixed), mixed_eggs())
  tab.click(css(".outcome.hatched"))
  tab.click("Selected eggs ({eggs.size})")
  tab.click("Download CSV")
  rows = csv.rows(tab.downloads()[0].text(), ',')
  expect rows.size == eggs.size + 1
  expect rows[0][..9].join(",")
    == "Egg,Outcome,Pen,Hen,Cock,Days stored,Week set,Tray,Grams when set"
  expect rows[0][9..] == List.filled_by(41, day => "% lost by day {day}")
  for i, egg in eggs {
    expect rows[i + 1][..9].join(",")
      == "{egg.id},{egg.outcome.label},{egg.pen.number},{parents(egg).replace(" & ", ",")},"
        + "{egg.stored_days},{egg.week_set},{tray_name(egg)},{egg.grams_at_set()}"
    expect rows[i + 1][9..] == List.filled_by(41, day => {
      if egg.curve.get(day) is some(loss) { (F64(loss) / 100.0).to_fixed(2) } else { "" }
    })
  }
}

test "a search outlasts a look at the other list" {
  tab = open_tab("/")
  tab.click("Selected eggs (1,080)")
  tab.type("Search these eggs", "Cleo C1")
  wait(1s)
  tab.click(css(".masthead .warnings"))
  tab.click("Selected eggs (1,080)")
  expect tab.value("Search these eggs") == "Cleo C1"
}

// The numbers of the eggs that a search finds, on all of the list's pages.
fn found_by(tab: BrowserTab, search: Str) -> List<Text> {
  tab.type("Search these eggs", search)
  wait(1s)
  if tab.is_disabled("Download CSV") {
    expect cells(tab, 2) == [] and tab.has_text(css("#lists"), "No results")
    return []
  }

  tab.click("Download CSV")
  file = tab.downloads().last() else panic("there's no download")
  ids = csv.rows(file.text(), ',')[1..].map(row => copy row[0])
  expect cells(tab, 1) == ids[..min(ids.size, 10)]
  ids
}

test "a search for fertile doesn't find the infertile eggs" {
  set_time_limit(120s)
  tab = open_tab("/")
  tab.click("Selected eggs (1,080)")
  searches = ["fertile", "infert", "died", "late died", "leo", "cleo hatched", "90", "1,080"]
  expect searches.map(search => found_by(tab, search).size) == [0, 142, 207, 143, 118, 39, 20, 1]
}

const outcomes: List<Text> = ["hatched", "died late", "died early", "infertile", "incubating"]

// Each outcome with each of these hens, cocks and trays. Some have parts of an outcome in them.
const pens: List<(Text, Text, Text)> = [
  ("ox", "ox", "f1"), ("tilly", "ed", "a1"), ("kate", "ox", "e2"),
]

fn plainly_found_by(search: Str) -> List<Text> {
  var ids = List<Text>()
  for i in 0..15 {
    (id, (hen, cock, tray)) = ("{i + 1}", pens[i / 5])
    is_found = search.words().list().all(word => {
      " {outcomes[i % 5]}".contains(" {word}") or "{id} {hen} & {cock} {tray}".contains(word)
    })

    if is_found { ids.push(id) }
  }

  ids
}

test "a word finds an outcome from the start of a word, and a number, name or tray anywhere" {
  set_time_limit(120s)
  rows = List.filled_by(15, i => {
    (hen, cock, tray) = pens[i / 5]
    EggRow {
      id: i + 1,
      outcome: outcomes[i % 5],
      pen: i / 5 + 1,
      hen: hen.upper_ascii(),
      cock,
      tray,
    }
  })

  tab = open_with(file_of(rows))
  tab.click("Selected eggs (15)")
  for word in each(outcomes).words() {
    for start in 0..word.size {
      for end in [start + 1, min(start + 3, word.size), word.size] {
        // A part that's beside its whole word still has to be found for itself.
        part = word[start..end]
        for search in ["{part}", "{word} {part}", "{part} 1"] {
          expect (search, found_by(tab, search)) == (search, plainly_found_by(search))
        }
      }
    }
  }
}

test "a search ignores capitals and accents, and says so if it leaves none of the selected eggs" {
  nala = egg_row(1, "Infertile", [])
  tab = open_with(file_of([nala, EggRow { ..nala, id: 2, pen: 2, hen: "Tílly" }]))
  tab.click("Selected eggs (2)")
  expect found_by(tab, "ÍNFERT") == ["1", "2"] and found_by(tab, "TIL") == ["2"]
  expect found_by(tab, "FÉRTILE") == []
  tab.click("Clear filters")
  expect cells(tab, 1) == ["1", "2"]
}

test "a search's download is in the list's order" {
  tab = open_tab("/")
  tab.click("Selected eggs (1,080)")
  tab.type("Search these eggs", "cleo hatched")
  wait(1s)
  tab.click(css("#lists th button", text: "Lost"))
  expect cells(tab, 1)[..3] == ["404", "833", "163"]
  expect cells(tab, 8)[..3] == ["11.95%", "13.51%", "14.23%"]
  ids = found_by(tab, "cleo hatched")
  expect ids.size == 39 and ids[..3] == ["404", "833", "163"] and ids[38] == "383"
}
