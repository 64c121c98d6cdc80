# Gauging selection picker

A full-screen picker for the gaugings behind a stream's rating curve. Find gaugings by site, party or date, and toggle them in or out of the fit. Each toggle or datum shift refits `Q = C × (h - offset)^n`, and every gauging shows its percent deviation from that curve.

    stet build
    tmp/main demo/river.csv tmp/choices.json

The first file has one gauge's gaugings, and is only read. Stages are in metres, to three decimal places at most, and discharges in m³/s:

    site,party,date,stage,discharge
    Low Ford,Reid & Okafor,2023-02-14,0.328,0.787

The second file keeps your selection and datum shifts. It's made at your first change, and saved as you go. The curve is printed when you quit.

| Key | What it does |
|-|-|
| letters and digits | Find gaugings, as in `mill tane 2024` |
| Up, Down, Page Up, Page Down | Move through those found |
| Enter | Toggle the highlighted gauging |
| Ctrl-T | Toggle every gauging that was found |
| Escape | Clear the search |
| Ctrl-D | Enter a datum shift, or Tab to an earlier one and Delete it |
| Ctrl-Q | Quit |

A number (a word of digits alone) may belong to the word straight before it, unless that word is just digits and hyphens. If some site or party in the file both matches the word and holds the number with no other digit beside it, the pair finds only gaugings with such a site or party. So `site 2` finds Site 2, but not Site 12, nor Site 1 in 2024. Otherwise each of the two matches by itself, as in `site 2025`. Any other words narrow the search further.

In the demo, Ctrl-T selects everything, and the deviations are wild, because the staff was reset in March 2025. Press Ctrl-D, and enter `2025-03-01` and `60`. One bad gauging now stands out: type `2024-01` and press Enter to take it out.

## What's proved
These hold for every input, in any call that returns.
- **Stages.** A gauging's stage is the recorded one, plus the millimetres of every shift from its date or before. So adding a shift moves each stage on or after its date by exactly its millimetres, and no earlier stage. Removing one takes back exactly that.
- **Three gaugings.** No fit runs with fewer than three selected gaugings, and there's then no curve.
- **Toggles.** A toggle changes the selection of that gauging and no other. Toggling it twice restores the selection and the curve.
- **The curve** is always the one fitted to just the selected gaugings, at their current stages. A gauging's deviation is worked out from that curve and its current stage, by a formula that's only tested. Any curve rises, and its offset is below every selected stage. The fit complains of no flow just when a selected gauging has none, and of too few stages only when there are fewer than three different ones. That it's the best curve, and that the other two reasons for no curve are true, is only tested.
- **Actions.** Toggling the row at the cursor, or all that were found, changes just those gaugings. A search changes no selection, shift or curve. The datum form adds the shift that was typed if its date and millimetres are valid, and otherwise changes nothing in the rating. It removes only the shift at its cursor. That each key runs its action, and that the cursor is on the highlighted row, are only tested.
- **Searches** list just the gaugings that match what's typed, and no other action changes that list. What counts as a match, including when a number belongs to a word, their order, and that none is listed twice, are only tested.
- **Saved choices.** What's to be saved is exactly the shifts, the selected gaugings and any missing ones that are passed in, apart from those that are just like a row that's left out. A restored rating has exactly the gaugings and the shifts that it was given, and only saved gaugings are selected. Each saved gauging is selected again, or is reported missing if no row is left for it. Telling gaugings apart by their five values, carrying the missing ones to the next save, and that a save and a restore together give back the selection, are only tested.

Writing out a flow or a deviation is also proved never to panic. That the digits are right is only tested.

## What's only tested
- **The fit's arithmetic.** On up to 40 generated gaugings, a curve or a reason for none is compared with a plain scan of the offsets.
- **The screen and keys.** Generated files and shifts are drawn at 80 columns, and each row's stage, shift, flow and deviation are read back. Generated keys move through a table that scrolls, beside a model. On a narrower screen, a value that's cut short is checked to end in an ellipsis.
- **What a search matches.** Generated names, words and numbers are compared with a plain search, and curly apostrophes with straight ones.
- **The files.** Generated sheets check that blank rows are skipped, that no other row is, and that a message has the right line. Tests also cover the rest of reading the CSV and the JSON, when a save is made, and never overwriting another program's choices, with full disks, power cuts and two pickers at once.
- **The built program,** on 100,000 gaugings.

## What's checked at run time
The program can write no file but the second. Every stage, discharge and shift that's read or typed is checked against its range.
