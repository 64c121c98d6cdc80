# Reviews

## 2027-01-07, at be66c2d
**No bug found.**

### What I tried
All of it was typed into the built program, on a terminal.
- **Keys.** 75 random sessions of toggles, searches, orders, shifts, breaks, scrolling and reopening. At 3,375 points, the rows, highlight, selection, stages and deviations agreed with a separate model that has its own fit.
- **Gaugings.** Byte-order marks, bare CRs, repeated rows and headings, a file cut short or replaced while in use, flows from -0 to 1e300, and names with line breaks, escapes or 5,000 letters.
- **Searches and dialogs.** About 60 searches on accented, Greek, Cyrillic, Japanese and numbered names, a paste, odd dates and numbers, and screens down to 5 by 3.
- **Choices.** A link, a dangling link, a missing folder, an empty, cut or hand-edited file, one deleted while in use, the CSV file named twice, the wrong CSV file, two pickers at once, and Ctrl-C or a hang-up straight after a toggle. Nothing was lost without a message.
- **Size.** With 300,000 gaugings and 100 shifts, opening, a toggle, a break and Ctrl-O each took under a second. Typing `otaki site 12` over accented names took 6 s in all.

### For the owner to decide
These follow the notes or the CSV standard, but could hurt a user. The worst is first.

1. **Two ditto marks in an ignored column hide a gauging, with no warning.** This file opens with three gaugings, and without 2024-03-10. The two marks quote one note of two lines, so it's valid CSV, and a spreadsheet wouldn't write dittos this way. But someone who typed it would take it to break rule 8. Should a cell that holds what looks like a row bring a warning?

        site,party,date,stage,discharge,notes
        Ford,Reid,2024-01-10,0.250,0.107,ice
        Ford,Reid,2024-02-10,0.400,0.645,"
        Ford,Reid,2024-03-10,0.600,2.46,"
        Ford,Reid,2024-04-10,0.900,7.62,clear

2. **By deviation, a shift can scroll the worst gauging out of sight.** This is the open question in NOTES.md, and the README's own demo meets it. Open demo/river.csv at 80 by 24, press Ctrl-T and Ctrl-O twice, and add 60 mm from 2025-03-01. The highlight follows its gauging to the last row. The top row on screen is +2.3%, and only the scroll bar hints that 2024-01-18, at -16.7%, is above it.
3. **Another gauge's choices file brings its shifts and breaks with it.** Save 60 mm from 2024-06-01 for one gauge, with nothing selected, and open demo/river.csv with that choices file. Its later stages move by 60 mm, and only the Shift column says so. If gaugings were selected there's a warning about them, but it doesn't mention the shifts.
4. **Correcting a name takes a gauging out of the fit, and the printed curve doesn't say so.** Select 2024 in demo/ford.csv and quit, then change the party of 2024-10-10. The exponent goes from 2.3460 to 2.3239. The screen warns of "1 gauging" but doesn't say which, and the warning stays until the choices file is edited by hand.
5. **Above a break, the reason for no curve can read as false.** Select the first four gaugings of demo/ford.csv, and add a break at 0.9. Flows of 5, 6 and 7 at 1.0, 1.1 and 1.2 m then get "the selected flows don't rise with the stage". Falling flows of 30, 28 and 26 at 1.2, 1.6 and 2.1 m get a curve, with an rms of 17.9%. You've settled that rule, but the message could name the flow at the break.
