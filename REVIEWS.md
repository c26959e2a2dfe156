# Reviews

## 2027-01-09, at 4fd1b9f

One bug was found, in reading a file. No figure on the page was found to be wrong.

### What was tried

All of it was on the built page, in Chromium.

- 25 random seasons of 1 to 400 eggs, some with wild weighings, and six sets of boxes and picks on
  each. The counts, hatch rates, corridor, endings, replay, number of warnings, incubators' lines,
  left-out counts and download all matched a model that was written separately.
- About 35 odd files: separators, quotes, line ends, headings on two lines, huge numbers, a file cut
  short, the same rows twice, and a million blank rows. Also 14 odd names, each through a reload.
- Drawing by mouse and by touch, odd typed edges, Undo, a held arrow key, damaged links, and the
  selected list's search, order and pages.
- A change of season from a second tab, during a drag and with an egg open, and a full storage.
- 5,000 eggs, which load in under a second, and the trays of the last ticket's case 8 (566 px tall).

### The bug

**A good file with semicolons or tabs is refused if one of its headings has a line break.**

Load this, which is how a spreadsheet that uses semicolons saves a heading that's on two lines:

    Egg;Outcome;Pen;Hen;Cock;Days stored;Week set;Tray;Day 0;"Shell
    notes"
    1;Hatched;12;Nala;Rex;3;1;D7;1000;chipped

- **The right answer:** it loads one egg, and names the last column as ignored. README.md takes "CSV
  as a spreadsheet saves it", split by commas, semicolons or tabs, and ignores unknown columns. The
  same file loads with commas, or with a space in place of the line break.
- **What the page did:** it refused the file with nine faults, "Row 1, Egg: This column is missing."
  and the same for each of the other eight. All nine are there, so the farmer can't tell what to mend.
- Tabs give the same nine faults. With `"Date⏎laid"` as the first heading, the fault is "Row 1: It
  isn’t CSV: there's text after a cell's closing quote." With `"Day 40⏎"` as the last, it's "Row 2:
  It isn’t CSV: a quote isn't closed." Both of those files are good CSV too.

### For the owner to decide

These follow the rules as they're written, but could mislead a farmer. "The twenty" are the tickets'
twenty chicks in tray D7, and every egg weighs 1000 on Day 0.

1. **An incubator's line doesn't say how many deaths it leaves out.** Add to the twenty ten eggs in A1
   that Died late, last weighed on Day 28 at 800. They had already lost 20%, and the corridor ends at
   15.60%. A reads "0 too dry, 0 too damp". Only the corridor's panel says that ten stopped too soon.
   Should the line count the deaths that it couldn't judge?
2. **"Runs damp" can be said of an incubator that's too dry.** Twenty chicks in A1 lose 20.0% to 23.8%,
   and six eggs there die after losing 14%, which the page's header calls right. A reads "0 too dry,
   6 too damp. Runs damp". Should the page warn when the corridor itself is far from 14%?
3. **Two ditto marks in a file that's edited by hand lose eggs without a word.** Give the twenty a Notes
   column, with a bare `"` for eggs 2 and 11. It loads 11 eggs, since CSV makes all that's between the
   marks one note. The marks do no harm as a spreadsheet saves them. Should a note that holds whole
   rows be a fault?
4. **A file that's cut short inside its last row can load.** Without its last weight, the twenty's
   file loads, and has no corridor. Should a row that stops short be named after loading?
5. **The replay counts eggs that it couldn't judge as "Not listed".** Add to the twenty ten eggs that
   Died late, next weighed on Day 40 at 800. "Not listed" falls from 100% to 63%, against 100% for
   "Listed", so a warning looks worthless. The panel doesn't say why. Should it leave those out?
6. **An egg that gains weight can get advice on air.** With the twenty, one that's incubating at 600 on
   Day 28 and 1000 on Day 35 is forecast at −28.57%, and needs "Drier air". Should it be "Weigh again"?
7. **The driest eggs drop out of boxes without a word.** Add to the twenty six eggs that Died late, at
   860 on Day 20 and 720 on Day 40. "Lost too much" selects one chick and none of the six. With the six
   alone, a box on days 36–40 from 0% to 24% suggests "a taller or narrower box", though none is taller.
   The 24% limit is settled, but should the page say how many eggs are past it?
