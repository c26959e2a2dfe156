import ./egg { Pen }
import ./samples { egg_with }

test "an egg's row has its facts, its exact losses, and blanks for the days to come" {
  rows = csv.rows(write([egg_with([0, 35, 105], outcome: :incubating)]), ',')
  expect rows.map(row => row.size) == [50, 50]
  expect rows[0][8..10].join(",") == "Grams when set,% lost by day 0"
  expect rows[1][..13].join(",") == "1,Incubating,1,Amara,Bongo,2,1,A1,1500,0.00,0.35,1.05,"
}

test "a loaded name keeps its accent in Excel, and isn't run as a formula" {
  text = write([Egg { ..egg_with([0]), pen: Pen { number: 12, hen: "Zoë", cock: "=1+1" } }])
  expect text.starts_with("\u{feff}\"Egg") and write([egg_with([0])]).starts_with("\"Egg")
  expect csv.rows(text, ',')[1][3..5].join(",") == "Zoë,'=1+1"
}
