# Gauging selection picker

A full-screen picker for the gaugings behind a stream's rating curve. Find gaugings by site, party or date, and toggle them in or out of the fit. Each toggle or datum shift refits `Q = C × (h - offset)^n`, and every gauging shows its percent deviation from that curve.

    stet build
    tmp/main demo/river.csv tmp/choices.json

The first file has one gauge's gaugings, and is only read. Stages are in metres, to three decimal places at most, and discharges in m³/s:

    site,party,date,stage,discharge
    Low Ford,Reid & Okafor,2023-02-14,0.328,0.787

The second file keeps your selection and datum shifts. It's made at your first change, and saved as you go. The curve is printed when you quit.

| Key | What it does |
|-|-|
| letters and digits | Find gaugings, as in `mill tane 2024` |
| Up, Down, Page Up, Page Down | Move through those found |
| Enter | Toggle the highlighted gauging |
| Ctrl-T | Toggle every gauging that was found |
| Escape | Clear the search |
| Ctrl-D | Enter a datum shift, or Tab to an earlier one and Delete it |
| Ctrl-Q | Quit |

In the demo, Ctrl-T selects everything, and the deviations are wild, because the staff was reset in March 2025. Press Ctrl-D, and enter `2025-03-01` and `60`. One bad gauging now stands out: type `2024-01` and press Enter to take it out.

## What's proved
- Adding a datum shift moves each stage on or after its date by exactly its millimetres, and no earlier stage. Removing one takes back exactly that.
- No fit runs with fewer than three selected gaugings, and there's then no curve.
- A toggle changes the selection of that gauging and no other. Toggling it twice restores the selection and the curve.
- The curve is always the one fitted to just the selected gaugings, at their current stages. A gauging's deviation is worked out from that curve and its current stage.

## What's only tested
The arithmetic of the fit and of a deviation, the search, reading and saving the files, and the screen and keys, including that each row shows the right gauging's numbers. The built program is tested on 100,000 gaugings. That it can write no file but the second is enforced at run time.
