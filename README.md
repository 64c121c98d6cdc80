# Gauging selection picker

A full-screen picker for the gaugings behind a stream's rating curve. Find gaugings by site, party or date, and toggle them in or out of the fit. Each toggle or datum shift refits `Q = C × (h - offset)^n`, and every gauging shows its percent deviation from that curve.

    stet build
    tmp/main demo/river.csv tmp/choices.json

The first file has one gauge's gaugings, and is only read. Stages are in metres, to the millimetre at finest, and discharges in m³/s. Either may have an exponent, as in `1.25E+00`:

    site,party,date,stage,discharge
    Low Ford,Reid & Okafor,2023-02-14,0.328,0.787

The second file keeps your selection, datum shifts and breaks. It's made at your first change, and saved as you go. The curve, or each segment's line, is printed when you quit.

| Key | What it does |
|-|-|
| letters and digits | Find gaugings, as in `mill tane 2024` |
| Up, Down, Page Up, Page Down | Move through those found |
| Enter | Toggle the highlighted gauging |
| Ctrl-T | Toggle every gauging that was found |
| Escape | Clear the search |
| Ctrl-O | Order the rows by stage, then by deviation, then by date again |
| Ctrl-D | Enter a datum shift, or Tab to an earlier one and Delete it |
| Ctrl-G | Add a break between segments, or Tab to an existing one and Delete it |
| Ctrl-Q | Quit |

A number (a word of digits alone) may belong to the word straight before it, unless that word is just digits and hyphens. If some site or party in the file both matches the word and holds the number with no other digit beside it, the pair finds only gaugings with such a site or party. So `site 2` finds Site 2, but not Site 12, nor Site 1 in 2024. Otherwise each of the two matches by itself, as in `site 2025`. Any other words narrow the search further.

In the demo, Ctrl-T selects everything, and the deviations are wild, because the staff was reset in March 2025. Press Ctrl-D, and enter `2025-03-01` and `60`. One bad gauging now stands out: type `2024-01` and press Enter to take it out.

## Warnings
Warnings are shown under the table, three at most of each kind, and then a count of the rest. When you quit, they're all written to standard error, before the curve. They don't change the exit code.

**A row that may hide a gauging.** In a CSV file, all that's between two quote marks is one cell, so two ditto marks (`"`) can join rows into one. The file is read that way, with a warning for each row that has a cell with a line break and at least as many commas as separate the headings:

    Lines 3 to 4 are read as one row, which may hide a gauging.

Dittos in neighbouring columns can spread those commas over several cells, so a row also gets the warning if two of its lines each have that many. To clear it, write out what the dittos stand for. If the cell is a real note, put it on one line.

**A selected gauging that's no longer in the CSV file.** If you correct or remove its row, it's left out of the fit. Each such gauging is named as it was saved, oldest first:

    Left out of the fit: 1 gauging selected earlier, but no longer in the CSV file.
    2024-10-10, Ford, Reid, 3.500 m, 246.000 m³/s

To clear the warning, quit, and delete that gauging's entry from `selected` in the choices file. Or put the row back as it was, and it's in the fit again. A corrected row counts as a new gauging, so select it if you want it in the fit, though that alone doesn't clear the warning.

## Ordering the rows
The picker opens in date order, with the best match first during a search. Ctrl-O steps through two more orders, which the count beside the search names, and highlights the first row.

- **By stage,** lowest first, with the shifts applied. Read the deviations from low water to flood, to see where a break belongs.
- **By deviation,** largest first, whatever its sign, and selected or not. Rows that are "off curve" come before all others, and those that show `-` come last.

In both, ties are in date order, and a search only narrows the rows. They're put in order afresh after each toggle, shift or break. By deviation, Ctrl-T and adding or deleting a shift or break highlight the first row, so that you see the worst. Otherwise the highlight stays on its gauging, so a second Enter takes back the first.

## Segments
One curve may not follow a river from its riffle into the channel and over the banks. Up to three breaks, at stages that you choose, divide the rating into segments, each with a curve of its own.

    tmp/main demo/ford.csv tmp/ford.json

Type `2024`, and press Ctrl-T and Escape. The one curve misses 2024-07-10 by -12.4%. Press Ctrl-G and enter `0.9`, then Ctrl-G and `2.2`. No selected gauging is now out by 3%, and the box has:

    1: up to 0.900 m, 4 selected, Q = 13.9021 × (h - 0.115)^2.4318, rms 1.8%
    2: 0.900 to 2.200 m, 3 selected, Q = 26.8472 × (h - 0.454)^1.5441, rms 1.9%
    3: above 2.200 m, 3 selected, Q = 95.8401 × (h - 1.465)^1.3379, rms 1.4%

- A gauging belongs to a segment by its stage, with the shifts applied, and one exactly at a break belongs to the segment below. The column `Seg` says which, and its deviation is from that segment's curve. A shift never moves a break, but may carry a gauging across one.
- Segment 1 is fitted to its own selected gaugings. Each higher one starts from the flow that the segment below gives at their break, and is the best such curve for its own. So a gauging can move the segments above its own, but never those below.
- Each segment needs three selected gaugings at three different stages. If one has no curve, nor do those above it, and their deviations show as `-`.
- `rms` is the root mean square of a segment's selected deviations. Watch it as you try a break in different places.

## What's proved
The proofs cover what the picker works out, for every input. The rest is only tested: which action each key runs, what's drawn and printed, and the reading and writing of files. The proofs don't rule out a crash, except in turning a flow or a deviation into text.

- **Stages.** A shift moves every stage on or after its date by exactly its millimetres, and no earlier stage. Shifts add up, and deleting one takes back just that one.
- **Toggles.** A toggle changes just the highlighted gauging, or for Ctrl-T just those that were found. Toggling a gauging twice restores the selection and the curves. A second Enter takes back the first, even if the rows have moved.
- **Three gaugings.** No segment is fitted with fewer than three selected gaugings of its own. It has a curve only if they're at three or more different stages, and all have some flow. With no breaks, the whole rating is one segment.
- **Curves** are never out of date. Each is fitted to just its segment's selected gaugings, at their current stages. It rises, and its offset is below all those stages. That it's the best fit, and that gaugings which suit a curve do get one, are only tested.
- **Deviations** come from the gauging's current stage and its segment's current curve. The percentage itself, and the rms, are only tested.
- **Segments.** A gauging is in the segment that its current stage gives, and in the lower one at a break. It has no pull on any segment below its own. A segment has no curve if the one below has none. That neighbouring curves meet at their break is only tested.
- **The dialogs** add the shift or break that you typed if it's valid, and otherwise leave the rating alone. A valid break is within ±1,000 km, isn't there already and wouldn't be the fourth. Delete removes just the highlighted shift or break. The reason given for a refusal is only tested.
- **Searches** list just the gaugings that match, each once, in every order and after every action. What counts as a match, and that the best comes first, are only tested.
- **Orders.** By stage or by deviation, the rows are always in order of their current values, with "off curve" first and `-` last. Ctrl-O highlights the first row. Nothing else changes which order you're in, and a refused shift or break moves nothing. By deviation, Ctrl-T and adding or deleting a shift or break highlight the first row. After Enter, and in the other orders, the highlight stays on its gauging. That ties are in date order, and which order comes next, are only tested.
- **No side effects.** Toggles change no shift or break, shifts change no selection or break, and breaks change no selection or shift. None of them changes the search. A search or Ctrl-O changes no selection, shift, break or curve.
- **Saved choices** are proved only in part. The choices that are made ready for saving have every shift, break and selected gauging, and no gauging that you left out. When choices are applied to a CSV file, only saved gaugings are selected, and each is either selected or counted as missing. That reopening gives back your selection, shifts and breaks, and that missing gaugings are warned of and kept for later, are only tested.

## What's only tested
- **The fit's arithmetic.** On up to 40 generated gaugings, a curve or a reason for none is compared with a plain scan of the offsets, with and without a flow to start from. On generated segments, neighbours agree at their break to a part in a billion (or a million, for any stages and flows at all), and the flow rises at every millimetre. Where a segment says that its flows don't rise, that's checked against them, as is any flow that it names at the break.
- **The screen and keys.** Generated files, shifts and breaks are drawn at 80 columns, and each row's stage, shift, flow, segment and deviation are read back. The box's lines, their wrapping and the break dialog are tested on examples. Generated keys move through a table that scrolls, and change its order, beside a model. On a narrower screen, a value that's cut short is checked to end in an ellipsis.
- **What a search matches.** Generated names, words and numbers are compared with a plain search, and curly apostrophes with straight ones.
- **The files.** Generated sheets check that blank rows are skipped, that no other row is, and that a message has the right line. Thousands of spellings of a number are read both as a stage and as a first break, and have to agree. Tests also cover the rest of reading the CSV and the JSON, when a save is made, and never overwriting another program's choices, with full disks, power cuts and two pickers at once.
- **The warnings.** Ditto marks in any cells of text are checked to hide no gauging in silence. With generated corrections and removals, each selected gauging is checked to be in the fit or named, in order, on the screen and on standard error.
- **The built program,** on 100,000 gaugings, with no breaks and with three, in each order, and with a ditto in every row.

## What's checked at run time
The program can write no file but the second. Every stage, discharge, shift and break that's read or typed is checked against its range, and the breaks are checked to be in order and no more than three.
