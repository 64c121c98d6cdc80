# Gauging selection picker

A full-screen picker for the gaugings behind a stream's rating curve. Find gaugings by site, party or date, and toggle them in or out of the fit. Each toggle or datum shift refits `Q = C × (h - offset)^n`, and every gauging shows its percent deviation from that curve.

    stet build
    tmp/main demo/river.csv tmp/choices.json

The first file has one gauge's gaugings, and is only read. Stages are in metres, to three decimal places at most, and discharges in m³/s:

    site,party,date,stage,discharge
    Low Ford,Reid & Okafor,2023-02-14,0.328,0.787

The second file keeps your selection, datum shifts and breaks. It's made at your first change, and saved as you go. The curve, or each segment's line, is printed when you quit.

| Key | What it does |
|-|-|
| letters and digits | Find gaugings, as in `mill tane 2024` |
| Up, Down, Page Up, Page Down | Move through those found |
| Enter | Toggle the highlighted gauging |
| Ctrl-T | Toggle every gauging that was found |
| Escape | Clear the search |
| Ctrl-O | Order the rows by stage, then by deviation, then by date again |
| Ctrl-D | Enter a datum shift, or Tab to an earlier one and Delete it |
| Ctrl-G | Add a break between segments, or Tab to an existing one and Delete it |
| Ctrl-Q | Quit |

A number (a word of digits alone) may belong to the word straight before it, unless that word is just digits and hyphens. If some site or party in the file both matches the word and holds the number with no other digit beside it, the pair finds only gaugings with such a site or party. So `site 2` finds Site 2, but not Site 12, nor Site 1 in 2024. Otherwise each of the two matches by itself, as in `site 2025`. Any other words narrow the search further.

In the demo, Ctrl-T selects everything, and the deviations are wild, because the staff was reset in March 2025. Press Ctrl-D, and enter `2025-03-01` and `60`. One bad gauging now stands out: type `2024-01` and press Enter to take it out.

## Ordering the rows
The picker opens in date order, with the best match first during a search. Ctrl-O steps through two more orders, which the count beside the search names, and highlights the first row.

- **By stage,** lowest first, with the shifts applied. Read the deviations from low water to flood, to see where a break belongs.
- **By deviation,** largest first, whatever its sign, and selected or not. Rows that are "off curve" come before all others, and those that show `-` come last.

In both, ties are in date order, and a search only narrows the rows. They're put in order afresh after each toggle, shift or break. The highlight stays on its gauging, so a second Enter takes back the first.

## Segments
One curve may not follow a river from its riffle into the channel and over the banks. Up to three breaks, at stages that you choose, divide the rating into segments, each with a curve of its own.

    tmp/main demo/ford.csv tmp/ford.json

Type `2024`, and press Ctrl-T and Escape. The one curve misses 2024-07-10 by -12.4%. Press Ctrl-G and enter `0.9`, then Ctrl-G and `2.2`. No selected gauging is now out by 3%, and the box has:

    1: up to 0.900 m, 4 selected, Q = 13.9021 × (h - 0.115)^2.4318, rms 1.8%
    2: 0.900 to 2.200 m, 3 selected, Q = 26.8472 × (h - 0.454)^1.5441, rms 1.9%
    3: above 2.200 m, 3 selected, Q = 95.8401 × (h - 1.465)^1.3379, rms 1.4%

- A gauging belongs to a segment by its stage, with the shifts applied, and one exactly at a break belongs to the segment below. The column `Seg` says which, and its deviation is from that segment's curve. A shift never moves a break, but may carry a gauging across one.
- Segment 1 is fitted to its own selected gaugings. Each higher one starts from the flow that the segment below gives at their break, and is the best such curve for its own. So a gauging can move the segments above its own, but never those below.
- Each segment needs three selected gaugings at three different stages. If one has no curve, nor do those above it, and their deviations show as `-`.
- `rms` is the root mean square of a segment's selected deviations. Watch it as you try a break in different places.

## What's proved
These hold for every input, in any call that returns.
- **Stages.** A gauging's stage is the recorded one, plus the millimetres of every shift from its date or before. So adding a shift moves each stage on or after its date by exactly its millimetres, and no earlier stage. Removing one takes back exactly that.
- **Three gaugings.** No segment is fitted with fewer than three selected gaugings of its own, and it then has no curve.
- **Toggles.** A toggle changes the selection of that gauging and no other. Toggling it twice restores the selection and the curves. Toggling at the cursor twice restores the selection, even if the first toggle moves the rows.
- **Each curve** is always the one fitted to just its segment's selected gaugings, at their current stages. A gauging's deviation is worked out from its segment's curve and its current stage, by a formula that's only tested. Any curve rises, and its offset is below every stage that it was fitted to. The fit complains of no flow just when a selected gauging has none, and of too few stages only when there are fewer than three different ones. That it's the best curve, and that the other two reasons for no curve are true, is only tested.
- **Segments.** A gauging is in the segment that its current stage gives, and in the lower one at a break. It has no pull on any segment below its own. A higher segment has no curve if the one below has none. Otherwise its fit is told to start from that curve's flow at the break, and any offset is from 1 mm to 100 m below the break. That the two flows then agree, and the rms, are only tested.
- **Breaks.** The break form adds the stage that was read from it just if that's within ±1,000 km, isn't there already and wouldn't be the fourth. Otherwise it changes nothing in the rating. It removes only the break at its cursor, and never changes the selection, the shifts or the search. No toggle, shift or search changes a break. Which reason a refusal gives is only tested.
- **Actions.** Toggling the row at the cursor, or all that were found, changes just those gaugings. A search changes no selection, shift or curve. The datum form adds the shift that was typed if its date and millimetres are valid, and otherwise changes nothing in the rating. It removes only the shift at its cursor. That each key runs its action, and that the cursor is on the highlighted row, are only tested.
- **Searches** list just the gaugings that match what's typed, each once, in every order and after every action. What counts as a match, including when a number belongs to a word, and that the best comes first, are only tested.
- **Orders.** By stage or by deviation, the rows are always in order of their current values, with "off curve" first and `-` last, and with ties in the order that the gaugings were loaded in. Changing the order moves the cursor to the first row, and changes no selection, search, shift, break or curve. A search keeps the order, and a toggle, shift or break keeps both the order and the gauging at the cursor. That gaugings are loaded in date order, which order comes next, and that it's neither saved nor printed, are only tested.
- **Saved choices.** What's to be saved is exactly the shifts, the breaks, the selected gaugings and any missing ones that are passed in, apart from those that are just like a row that's left out. A restored rating has exactly the gaugings, shifts and breaks that it was given, and only saved gaugings are selected. Each saved gauging is selected again, or is reported missing if no row is left for it. Telling gaugings apart by their five values, carrying the missing ones to the next save, and that a save and a restore together give back the selection, are only tested.

Writing out a flow or a deviation is also proved never to panic. That the digits are right is only tested.

## What's only tested
- **The fit's arithmetic.** On up to 40 generated gaugings, a curve or a reason for none is compared with a plain scan of the offsets, with and without a flow to start from. On generated segments, neighbours agree at their break to a part in a billion (or a million, for any stages and flows at all), and the flow rises at every millimetre.
- **The screen and keys.** Generated files, shifts and breaks are drawn at 80 columns, and each row's stage, shift, flow, segment and deviation are read back. The box's lines, their wrapping and the break dialog are tested on examples. Generated keys move through a table that scrolls, and change its order, beside a model. On a narrower screen, a value that's cut short is checked to end in an ellipsis.
- **What a search matches.** Generated names, words and numbers are compared with a plain search, and curly apostrophes with straight ones.
- **The files.** Generated sheets check that blank rows are skipped, that no other row is, and that a message has the right line. Tests also cover the rest of reading the CSV and the JSON, when a save is made, and never overwriting another program's choices, with full disks, power cuts and two pickers at once.
- **The built program,** on 100,000 gaugings, with no breaks and with three, and in each order.

## What's checked at run time
The program can write no file but the second. Every stage, discharge, shift and break that's read or typed is checked against its range, and the breaks are checked to be in order and no more than three.
