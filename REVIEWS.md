# Reviews

## 2027-01-07, at be66c2d
**No bug found.**

### What I tried
All of it was typed into the built program, on a terminal.
- **Keys.** 75 random sessions of toggles, searches, orders, shifts, breaks, scrolling and reopening. At 3,375 points, the rows, highlight, selection, stages and deviations agreed with a separate model that has its own fit.
- **Gaugings.** Byte-order marks, bare CRs, repeated rows and headings, a file cut short or replaced while in use, flows from -0 to 1e300, and names with line breaks, escapes or 5,000 letters.
- **Searches and dialogs.** About 60 searches on accented, Greek, Cyrillic, Japanese and numbered names, a paste, odd dates and numbers, and screens down to 5 by 3.
- **Choices.** A link, a dangling link, a missing folder, an empty, cut or hand-edited file, one deleted while in use, the CSV file named twice, the wrong CSV file, two pickers at once, and Ctrl-C or a hang-up straight after a toggle. Nothing was lost without a message.
- **Size.** With 300,000 gaugings and 100 shifts, opening, a toggle, a break and Ctrl-O each took under a second. Typing `otaki site 12` over accented names took 6 s in all.

### For the owner to decide
These follow the notes or the CSV standard, but could hurt a user. The worst is first.

1. **Two ditto marks in an ignored column hide a gauging, with no warning.** This file opens with three gaugings, and without 2024-03-10. The two marks quote one note of two lines, so it's valid CSV, and a spreadsheet wouldn't write dittos this way. But someone who typed it would take it to break rule 8. Should a cell that holds what looks like a row bring a warning?

        site,party,date,stage,discharge,notes
        Ford,Reid,2024-01-10,0.250,0.107,ice
        Ford,Reid,2024-02-10,0.400,0.645,"
        Ford,Reid,2024-03-10,0.600,2.46,"
        Ford,Reid,2024-04-10,0.900,7.62,clear

2. **By deviation, a shift can scroll the worst gauging out of sight.** This is the open question in NOTES.md, and the README's own demo meets it. Open demo/river.csv at 80 by 24, press Ctrl-T and Ctrl-O twice, and add 60 mm from 2025-03-01. The highlight follows its gauging to the last row. The top row on screen is +2.3%, and only the scroll bar hints that 2024-01-18, at -16.7%, is above it.
3. **Another gauge's choices file brings its shifts and breaks with it.** Save 60 mm from 2024-06-01 for one gauge, with nothing selected, and open demo/river.csv with that choices file. Its later stages move by 60 mm, and only the Shift column says so. If gaugings were selected there's a warning about them, but it doesn't mention the shifts.
4. **Correcting a name takes a gauging out of the fit, and the printed curve doesn't say so.** Select 2024 in demo/ford.csv and quit, then change the party of 2024-10-10. The exponent goes from 2.3460 to 2.3239. The screen warns of "1 gauging" but doesn't say which, and the warning stays until the choices file is edited by hand.
5. **Above a break, the reason for no curve can read as false.** Select the first four gaugings of demo/ford.csv, and add a break at 0.9. Flows of 5, 6 and 7 at 1.0, 1.1 and 1.2 m then get "the selected flows don't rise with the stage". Falling flows of 30, 28 and 26 at 1.2, 1.6 and 2.1 m get a curve, with an rms of 17.9%. You've settled that rule, but the message could name the flow at the break.

## 2027-01-07, at 27aba8b
**One small bug found.** It loses nothing, and gives no wrong curve.

### The bug
**A stage such as `1.25E+00` is refused in the CSV file, for a reason that isn't true, though it's accepted as a break.** That's how a spreadsheet writes a column in scientific format.

    site,party,date,stage,discharge
    Ford,Reid,2024-01-10,1.25E+00,1

- **The right answer** is one gauging, at 1.250 m. It's a stage to three decimal places, as README.md asks. NOTES.md says that "a break is read like a stage in the CSV file", and typing `1.25E+00` at Ctrl-G adds a break at 1.250 m.
- **The program** exits with 1, and says "stage: must be a number with at most 3 decimal places, on line 2". So do `1.25e0` and `1.20E+01`. But the stages `2.50E-01` and `1.25E-00` open, as does the discharge `1.74E+01`. It did the same at 39dcc63.

### What I tried
All of it was on the built program, on a terminal, and aimed at what the last review left out.
- **The fit.** 6,000 random ratings, with up to three breaks, noise up to 80%, crowded stages and datums from -2 to 3,810 m, beside a scan of every millimetre of offset. All 8,903 curves were the best, every reason for none and every rms was right, and each printed equation was within 0.04% of its curve at its gaugings.
- **Old files (rule 9).** Beside a build of 39dcc63, 2,346 ratings printed the same curve or reason. Of 4,000 sheets with odd headings, quoting, blank rows and names, none lost a row, all reopened as saved, and the 2,049 that the old build opens gave the same choices file.
- **Cells.** About 50 ways to write a stage, flow or date, and mixed line endings, stray quotes and NULs.
- **The terminal.** Clicks, the wheel, a resize, bursts of keys through both dialogs, a pasted sheet, and piped input and output.
- **Saving.** SIGKILL with a dialog open, a hang-up or SIGTERM during Ctrl-Z, a file-size limit, a 255-byte file name, and working on 100,000 gaugings while every save fails.
- **Searches and ties.** Names in 30 spellings and scripts, with accents both composed and separate, in the file and as typed. Ties among 5,000 rows, and 100,000 identical rows.

### For the owner to decide
These follow the notes, but could hurt a user. The worst is first, and the last review's five still stand.

1. **By deviation, a tenfold slip in the lowest gauging can look like the best row.** In demo/ford.csv, change the flow `0.107` to `0.0107`. Type `2024`, and press Ctrl-T, Escape and Ctrl-O twice. That gauging is listed last, at -1.7%, while a good one is first, at +19.3%. The offset has moved from 0.123 to 0.224 m to suit it, and it only shows -89.4% once it's taken out. Someone who weeds from the top would drop good gaugings. Should README.md warn of this, or the picker show how far out a gauging is without its own pull?
2. **At 80 columns, different sites can look the same.** A name gets about 14 columns, so Waikato River upstream and Waikato River downstream both show as `Waikato River…`. Only a wider terminal or a search tells them apart before a toggle.
3. **A whole name also finds other names, and Ctrl-T toggles them too.** `reid` finds Tane's gaugings at Riverside, since those letters are there in order. They're ranked last, so in a long table they're out of sight, and there's no way to ask for a word exactly.
4. **A dry gauging that agrees with the curve is listed as the worst.** Add a flow of 0 at 0.100 m, dated 2025, to demo/ford.csv, and select 2024. The curve has no flow below 0.123 m either, but the row shows "off curve" and heads the order by deviation.
