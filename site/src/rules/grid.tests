fn shown(text: Str) -> List<Text> {
  found = Grid.read(text, ["Egg"]) else return []
  ([found.headings] + found.rows).map(row => "{row.number}: {row.texts().join("|")}")
}

test "rows have a spreadsheet's numbers, whatever their line ends and separator" {
  (end, comma) = (each("\n", "\r\n", "\r"), each(",", ";", "\t"))
  lines = ["\u{feff}", "Egg,Hen", ",", " ", "1,\"Two\nlines\"", "", " 2 ,\u{a0}Zoë "]
  expect shown(lines.join(end).replace(",", comma)) == ["2: Egg|Hen", "5: 1|Two\nlines", "7: 2|Zoë"]
}

test "quotes hold commas, and a note's punctuation isn't taken for the separator" {
  expect shown("\u{feff}\"Egg\",Notes\n \n1, \"chipped, taped\" \n2,a;b\n3,c;2\" crack")
    == ["1: Egg|Notes", "3: 1|chipped, taped", "4: 2|a;b", "5: 3|c;2\" crack"]
}

test "a quote that's never closed is a fault in its own row" {
  expect Grid.read("Egg,Notes\n1,\"two\nlines\"\n2,\"open\n3,x\n", ["Egg"]) fails NotCsv {
    row: 3,
    ..,
  }
}

test "a file is read as UTF-8, or else as Windows-1252, and a workbook isn't read" {
  expect text_of("Zoë’s".bytes) == "Zoë’s"
  expect text_of(['Z', 'o', 0xeb, 0x92, 's', 0x80, 0x9f]) == "Zoë’s€Ÿ"
  expect text_of(['P', 'K', 3, 4, 20, 0]) is none
}
