# Gauging selection picker

A stream's rating curve turns a water level, or stage, into a flow. It's fitted to gaugings, in each of which a field party measured both. This full-screen terminal program lets a hydrographer find gaugings by site, party or date, and toggle them in or out of the fit. After each change it fits `Q = C × (h - offset)^n` again, where Q is the flow and h is the stage, and shows how far every gauging is from that curve.

## Fitting a curve
Build the picker, and open the demo river with a choices file that doesn't exist yet:

    stet build
    tmp/main demo/river.csv tmp/choices.json

1. Press Ctrl-T to select all 24 gaugings. The box at the top shows `Q = 12.5552 × (h - 0.051)^2.0037`. Many gaugings are far from that curve, because the staff gauge was reset in March 2025, and has read 60 mm too low ever since.
2. Press Ctrl-D to correct that. Type `2025-03-01` and press Enter, then type `60` and press Enter. The curve becomes `Q = 14.0720 × (h - 0.118)^1.8605`, and one bad gauging stands out, at -16.7%.
3. Type `2024-01` to find that gauging, and press Enter to take it out of the fit.
4. Press Ctrl-Q to quit.

The picker prints the curve:

    Q = 14.2583 × (h - 0.122)^1.8375

If you run it again, it carries on where you left off. To start afresh, delete tmp/choices.json.

A row's deviation is (measured flow - curve's flow) / curve's flow, so a positive one means more water than the curve gives. A gauging at or below the offset shows "off curve", and one that has no curve shows `-`.

## Keys
| Key | What it does |
|-|-|
| letters and digits | Find gaugings, as in `mill tane 2024` |
| Up, Down, Page Up, Page Down | Move through those found |
| Enter | Toggle the highlighted gauging |
| Ctrl-T | Toggle every gauging that was found |
| Escape | Clear the search |
| Ctrl-O | Order the rows by stage, then by deviation, then by date again |
| Ctrl-D | Enter a datum shift, or Tab to an earlier one and Delete it |
| Ctrl-G | Add a break between segments, or Tab to an existing one and Delete it |
| Ctrl-Q | Quit |

## Your files
The first file has one gauge's gaugings, and is only read. Stages are in metres, to the millimetre at finest, and discharges are in m³/s. Either may have an exponent, as in `1.25E+00`. The file is CSV, like this:

    site,party,date,stage,discharge
    Low Ford,Reid & Okafor,2023-02-14,0.328,0.787

The second file keeps your selection, datum shifts and breaks. It's made at your first change, and saved as you go.

## Datum shifts
A shift's millimetres are added to every stage that was recorded on or after its date. So if a reset staff reads 30 mm too low, enter `30`, and if it reads 30 mm too high, enter `-30`. Shifts add up, and you may enter them in any order of dates. The table shows each stage with its shifts applied, and their total beside it.

## Searching
Type fragments of a site, party or date, and the table lists the gaugings that match them all.

A number (a word of digits alone) may belong to the word straight before it, unless that word is just digits and hyphens. If some site or party in the file both matches the word and holds the number with no other digit beside it, the pair finds only gaugings with such a site or party. So `site 2` finds Site 2, but not Site 12, nor Site 1 in 2024. Otherwise each of the two matches by itself, as in `site 2025`. Any other words narrow the search further.

## Ordering the rows
The picker opens in date order, with the best match first during a search. Ctrl-O steps through two more orders, which the count beside the search names, and highlights the first row.

- **By stage,** lowest first, with the shifts applied. Read the deviations from low water to flood, to see where a break belongs.
- **By deviation,** largest first, whatever its sign, and selected or not. Rows that are "off curve" come before all others, and those that show `-` come last.

In both, ties are in date order, and a search only narrows the rows. They're put in order afresh after each toggle, shift or break. By deviation, Ctrl-T and adding or deleting a shift or break highlight the first row, so that you see the worst. Otherwise the highlight stays on its gauging, so a second Enter takes back the first.

## Segments
One curve may not follow a river from its riffle into the channel and over the banks. Up to three breaks, at stages that you choose, divide the rating into segments, each with a curve of its own.

    tmp/main demo/ford.csv tmp/ford.json

Type `2024`, and press Ctrl-T and Escape. The one curve misses 2024-07-10 by -12.4%. Press Ctrl-G and enter `0.9`, then Ctrl-G and `2.2`. No selected gauging is now out by 3%, and the box has these lines, which are also printed when you quit:

    1: up to 0.900 m, 4 selected, Q = 13.9021 × (h - 0.115)^2.4318, rms 1.8%
    2: 0.900 to 2.200 m, 3 selected, Q = 26.8472 × (h - 0.454)^1.5441, rms 1.9%
    3: above 2.200 m, 3 selected, Q = 95.8401 × (h - 1.465)^1.3379, rms 1.4%

- A gauging belongs to a segment by its stage, with the shifts applied, and one exactly at a break belongs to the segment below. The column `Seg` says which, and its deviation is from that segment's curve. A shift never moves a break, but may carry a gauging across one.
- Segment 1 is fitted to its own selected gaugings. Each higher one starts from the flow that the segment below gives at their break, and is the best such curve for its own. So a gauging can move the segments above its own, but never those below.
- Each segment needs three selected gaugings at three different stages. If one has no curve, nor do those above it, and their deviations show as `-`.
- `rms` is the root mean square of a segment's selected deviations. Watch it as you try a break in different places.

## Warnings
Warnings are shown under the table, three at most of each kind, and then a count of the rest. When you quit, they're all written to standard error, before the curve. They don't change the exit code.

**A row that may hide a gauging.** In a CSV file, all that's between two quote marks is one cell, so two ditto marks (`"`) can join rows into one. The file is read that way, with a warning for each row that has a cell with a line break and at least as many commas as separate the headings:

    Lines 3 to 4 are read as one row, which may hide a gauging.

Dittos in neighbouring columns can spread those commas over several cells, so a row also gets the warning if two of its lines each have that many. To clear it, write out what the dittos stand for. If the cell is a real note, put it on one line.

**A selected gauging that's no longer in the CSV file.** If you correct or remove its row, it's left out of the fit. Each such gauging is named as it was saved, oldest first:

    Left out of the fit: 1 gauging selected earlier, but no longer in the CSV file.
    2024-10-10, Ford, Reid, 3.500 m, 246.000 m³/s

To clear the warning, quit, and delete that gauging's entry from `selected` in the choices file. Or put the row back as it was, and it's in the fit again. A corrected row counts as a new gauging, so select it if you want it in the fit, though that alone doesn't clear the warning.

## What to watch for
- **A wrong lowest gauging can look like the best row,** because it can pull the offset to itself. Taking it out shows how wrong it is. If the ford's flow of 0.107 is mistyped as 0.0107, that gauging shows -1.7% while 2024 is selected, and -89.4% once it's taken out.
- **A whole name can find other names by its letters,** as `reid` finds Riverside. Ctrl-T toggles those too, so look at the end of the table first.
- **Another gauge's choices file brings its shifts and breaks,** and there's no warning about those. Keep a choices file for each gauge.
- **Long names can be cut so that they look alike.** At 80 columns, Waikato River upstream and Waikato River downstream both show as `Waikato River…`. Widen the terminal, or search, to tell them apart.
- **A dry gauging below the offset shows "off curve",** and so heads the order by deviation, even though the curve gives no flow there either.

## What's proved
These rules are proved for every input. They cover what the picker works out, and not its keys, screen or files, which the next section covers. The proofs don't rule out a crash, except in turning a flow or a deviation into text.

- **Stages.** A shift adds exactly its millimetres to every stage on or after its date, and moves no earlier stage. Shifts add up, and deleting one takes back just that one.
- **Toggles.** A toggle changes just the highlighted gauging, or for Ctrl-T just those that were found. Toggling a gauging twice restores the selection and the curves. A second Enter takes back the first, even if the rows have moved.
- **Three gaugings.** No segment is fitted with fewer than three selected gaugings of its own. It has a curve only if they're at three or more different stages, and all have some flow. With no breaks, the whole rating is one segment.
- **Curves.** A curve is never out of date. Each is fitted to just its segment's selected gaugings, at their current stages. It rises, and its offset is below all those stages.
- **Deviations.** A deviation comes from the gauging's current stage and its segment's current curve.
- **Segments.** A gauging is in the segment that its current stage gives, and in the lower one at a break. It has no pull on any segment below its own. A segment has no curve if the one below has none.
- **Dialogs.** A dialog adds the shift or break that you typed if it's valid, and otherwise leaves the rating alone. A valid break is within ±1,000 km, isn't there already and wouldn't be the fourth. Delete removes just the highlighted shift or break.
- **Searches.** The table lists just the gaugings that match, each once, in every order and after every action.
- **Orders.** By stage or by deviation, the rows are always in order of their current values, with "off curve" first and `-` last. Ctrl-O highlights the first row. Nothing else changes which order you're in, and a refused shift or break moves nothing. By deviation, Ctrl-T and adding or deleting a shift or break highlight the first row. After Enter, and in the other orders, the highlight stays on its gauging.
- **No side effects.** Toggles change no shift or break, shifts change no selection or break, and breaks change no selection or shift. None of them changes the search. A search or Ctrl-O changes no selection, shift, break or curve.
- **Choices.** The choices that are made ready for saving have every shift, break and selected gauging, and no gauging that you left out. When choices are applied to a CSV file, only saved gaugings are selected, and each is either selected or counted as missing.

## What's only tested
None of this is proved. It's tested on examples, and most of it on generated inputs too.

- **The fit's arithmetic.** Tests check that a curve is the best fit, and that gaugings which suit a curve do get one, by comparing up to 40 gaugings with a plain scan of the offsets. They also check each deviation's percentage, each rms, and what's said of flows that don't rise.
- **The joins between segments.** Neighbouring curves have to meet at their break to a part in a billion, or a part in a million for any stages and flows at all. The flow has to rise at every millimetre.
- **The screen and keys.** Tests check which action each key runs, what's drawn and printed, and the reason that a dialog gives for a refusal. They read each row's numbers back at 80 columns, and check that a value that's cut short on a narrower screen ends in an ellipsis.
- **Scrolling, ties and the next order.** Generated keys scroll the table and change its order, beside a plain model. That checks that ties are in date order, and which order comes next.
- **What a search matches.** Generated names, words and numbers are compared with a plain search, and curly apostrophes with straight ones. Tests also check that the best match comes first.
- **The CSV file.** Tests check that blank rows are skipped, that no other row is, and that a message has the right line. Thousands of spellings of a number are read both as a stage and as a first break, and have to agree.
- **The choices file.** Tests check when a save is made, that reopening gives back your selection, shifts and breaks, and that missing gaugings are kept for later. They also try full disks, power cuts and two pickers at once, and check that another program's choices are never overwritten.
- **The warnings.** Tests check that ditto marks hide no gauging in silence. After generated corrections and removals, each selected gauging has to be in the fit or named, on the screen and on standard error.
- **Large files.** The built program is run on 100,000 gaugings, with no breaks and with three, in each order, and with a ditto in every row.

## What's checked at run time
The program can write no file but the second. Every stage, discharge, shift and break that's read or typed is checked against its range, and the breaks are checked to be in order and no more than three.
