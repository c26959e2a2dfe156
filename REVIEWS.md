# Reviews

## 2027-01-09, at 4fd1b9f

One bug was found, in reading a file. No figure on the page was found to be wrong.

### What was tried

All of it was on the built page, in Chromium.

- 25 random seasons of 1 to 400 eggs, some with wild weighings, and six sets of boxes and picks on
  each. The counts, hatch rates, corridor, endings, replay, number of warnings, incubators' lines,
  left-out counts and download all matched a model that was written separately.
- About 35 odd files: separators, quotes, line ends, headings on two lines, huge numbers, a file cut
  short, the same rows twice, and a million blank rows. Also 14 odd names, each through a reload.
- Drawing by mouse and by touch, odd typed edges, Undo, a held arrow key, damaged links, and the
  selected list's search, order and pages.
- A change of season from a second tab, during a drag and with an egg open, and a full storage.
- 5,000 eggs, which load in under a second, and the trays of the last ticket's case 8 (566 px tall).

### The bug

**A good file with semicolons or tabs is refused if one of its headings has a line break.**

Load this, which is how a spreadsheet that uses semicolons saves a heading that's on two lines:

    Egg;Outcome;Pen;Hen;Cock;Days stored;Week set;Tray;Day 0;"Shell
    notes"
    1;Hatched;12;Nala;Rex;3;1;D7;1000;chipped

- **The right answer:** it loads one egg, and names the last column as ignored. README.md takes "CSV
  as a spreadsheet saves it", split by commas, semicolons or tabs, and ignores unknown columns. The
  same file loads with commas, or with a space in place of the line break.
- **What the page did:** it refused the file with nine faults, "Row 1, Egg: This column is missing."
  and the same for each of the other eight. All nine are there, so the farmer can't tell what to mend.
- Tabs give the same nine faults. With `"Date⏎laid"` as the first heading, the fault is "Row 1: It
  isn’t CSV: there's text after a cell's closing quote." With `"Day 40⏎"` as the last, it's "Row 2:
  It isn’t CSV: a quote isn't closed." Both of those files are good CSV too.

### For the owner to decide

These follow the rules as they're written, but could mislead a farmer. "The twenty" are the tickets'
twenty chicks in tray D7, and every egg weighs 1000 on Day 0.

1. **An incubator's line doesn't say how many deaths it leaves out.** Add to the twenty ten eggs in A1
   that Died late, last weighed on Day 28 at 800. They had already lost 20%, and the corridor ends at
   15.60%. A reads "0 too dry, 0 too damp". Only the corridor's panel says that ten stopped too soon.
   Should the line count the deaths that it couldn't judge?
2. **"Runs damp" can be said of an incubator that's too dry.** Twenty chicks in A1 lose 20.0% to 23.8%,
   and six eggs there die after losing 14%, which the page's header calls right. A reads "0 too dry,
   6 too damp. Runs damp". Should the page warn when the corridor itself is far from 14%?
3. **Two ditto marks in a file that's edited by hand lose eggs without a word.** Give the twenty a Notes
   column, with a bare `"` for eggs 2 and 11. It loads 11 eggs, since CSV makes all that's between the
   marks one note. The marks do no harm as a spreadsheet saves them. Should a note that holds whole
   rows be a fault?
4. **A file that's cut short inside its last row can load.** Without its last weight, the twenty's
   file loads, and has no corridor. Should a row that stops short be named after loading?
5. **The replay counts eggs that it couldn't judge as "Not listed".** Add to the twenty ten eggs that
   Died late, next weighed on Day 40 at 800. "Not listed" falls from 100% to 63%, against 100% for
   "Listed", so a warning looks worthless. The panel doesn't say why. Should it leave those out?
6. **An egg that gains weight can get advice on air.** With the twenty, one that's incubating at 600 on
   Day 28 and 1000 on Day 35 is forecast at −28.57%, and needs "Drier air". Should it be "Weigh again"?
7. **The driest eggs drop out of boxes without a word.** Add to the twenty six eggs that Died late, at
   860 on Day 20 and 720 on Day 40. "Lost too much" selects one chick and none of the six. With the six
   alone, a box on days 36–40 from 0% to 24% suggests "a taller or narrower box", though none is taller.
   The 24% limit is settled, but should the page say how many eggs are past it?

## 2027-01-09, a second look, at 3bb1f70

Two more bugs were found, one in tapping a curve and a rare one in reading a file. No figure on the
page was found to be wrong. The code hasn't changed since the review above, so its bug is still open.

### What was tried

All of it was on the built page, in Chromium. Touch was emulated, and no real phone was used.

- Tapping curves at phone and tablet sizes, and following where each tap ends up.
- 1,200 random steps by mouse and keyboard, with 129 loaded seasons among them. After every fifteen,
  the charts matched those of a fresh tab at the same address, and nothing crashed.
- 400 random files, mixing separators, quoting, line ends, encodings, blank rows and awkward notes.
  All but one loaded cell for cell, or named the right row for a slip. That one led to bug 2.
- The file chooser: other endings than .csv, cancelling, and choosing a mended file again.
- Ctrl+Z from twelve places, a half-typed edge followed by a drag or Remove, and decimal commas.
- Storage that's blocked, and going Back to the page after another tab has changed the season.
- The off-course list's order and pages, and 5,000 eggs in 72 trays or in one. Also widths from 320
  to 1440 pixels, dark mode and high contrast.

### The bugs

**1. On a phone, a tap on a curve can also press a button in the egg's record, and replace the boxes.**

Use a touch screen of 390 by 844. Load the twenty as records.csv, with an empty Notes column, and press
"Stayed on course". Scroll to the top, and tap the curves at day 5 and 1.75%, which is (96, 787).

- **The right answer:** egg 11 opens, and the four boxes stay. README.md says "Click a curve or a row
  to open that egg", and a mouse click on the same spot opens it.
- **What the page did:** the same tap pressed "See how eggs like this one did", which had just appeared
  under the finger. No egg stayed open, and the four boxes became "Day 20, 6.6–7.4%" and "Day 40,
  13.3–14.7%". Undo brings them back. A tap at day 13 and 4.5% replaces them too.
- It happens with Close as well. In the made-up season, scroll until day 38 and 14% is 50 pixels from
  the top of the screen, and tap there. Egg 526 should open, as it does for a mouse, but it's closed at
  once. Taps that have no button under them work.

**2. A good file with semicolons or tabs can be refused if its rows end in CR, as an old Mac's do.**

    printf 'Egg;Outcome;Pen;Hen;Cock;Days stored;Week set;Tray;Day 0;Notes, vet\r' > mac.csv
    printf '1;Hatched;12;Nala;Rex;3;1;D7;1000;"chipped, taped\nleaking"\r' >> mac.csv

- **The right answer:** it loads one egg, since README.md takes "CSV as a spreadsheet saves it". The
  same file loads with LF or CR LF after its rows, with no comma in the heading, or with the note on
  one line. No heading has a line break, so this isn't the input of the first review's bug.
- **What the page did:** it refused the file with "Row 2: It isn’t CSV: a CR isn't followed by an LF."
  Tabs give the same.

### For the owner to decide

These go on from the seven above.

8. **A doubled comma can move an egg's weights to the wrong days without a word.** Give the twenty the
   columns Day 7, 14, 20 and 40, and add `21,,12,Nala,Rex,3,1,D7,1000,,975,951,,`. That's one cell more
   than there are headings, which README.md calls a fault, but a test allows it since the cell is
   blank. The egg loads as 951 on day 20, and is listed as "Below now". Without the slip it's on
   course. Should a row that's longer than the headings be named after loading?
9. **"Lost too much" and "Dried out later" miss an egg that dries out after day 35.** Add to the twenty
   one that Died late, at 930 on Day 20, 878 on Day 35 and 780 on Day 40. It ended above the corridor
   at 22.00%, and D's line counts it as too dry, but neither example selects it. Should they?
10. **A season that runs over New Year is drawn out of order.** In a tray with eggs from weeks 51, 52
    and 1, the newest egg comes first. Must weeks count from the season's start? The page doesn't say.
11. **An outcome that was left blank by mistake gets advice for ever.** Add to the twenty an egg from
    week 1, last weighed on Day 7 at 960, and one from week 30 that has hatched. The first is listed as
    "Above now", needing "Damper air". Should the list say when an egg is long overdue?
12. **A curve can't be clicked inside a box.** With a box on days 10–30 from 0% to 24%, a click on the
    curves at day 20 opens nothing, though that's where the farmer is looking. Should it open the egg?
13. **Eggs "like" one that has only Day 0 are the whole season.** Add one to the twenty, and press "See
    how eggs like this one did". All 21 are selected. Should that egg be offered the button?
14. **With high contrast turned on, the bars and the colors' key vanish.** The figures can still be
    read, but nothing says which curves hatched. Should the page support that setting?
