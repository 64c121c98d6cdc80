# Notes

## Open questions about the spec
None.

## Rules that must always hold
1. A datum shift moves every stage recorded on or after its date by exactly the millimetres that I gave, and leaves earlier stages alone.
2. No fit runs with fewer than three selected gaugings.
3. Toggling a gauging twice gives me back the selection that I had.
4. Every deviation that I see comes from the current curve and the current stages.
5. A gauging that I left out has no pull on the curve.
6. My field records are never changed.
7. Ctrl-T toggles just the gaugings that are listed.
8. No row with anything written in it is ever skipped in silence.
9. A file that used to open gives me the same gaugings, selection, curve and deviations as before.
10. A file holds one gauge, whose sites share the curve and every shift. A site is where the flow was measured, such as a bridge or a cableway.
11. A shift's millimetres are added to the recorded stages. If a reset staff reads 30 mm too low, I enter 30.

## Other rules
- The fit is least squares on the logarithm of the discharge, with every selected gauging weighted alike. The offset is a whole number of millimetres, from 1 mm to 100 m below the lowest selected stage.
- There's no curve, and the screen says why, if the selected gaugings have fewer than three different stages, include one with no flow, are best fitted by a curve that's level or falls with the stage, or fit best with the offset at the full 100 m.
- A deviation is (measured - curve) / curve, so a positive one means more water than the curve gives. A gauging at or below the offset shows "off curve".
- The table shows each stage with its shifts applied, and their total beside it. Shifts add up, and may be entered in any order of dates.
- A flow is shown to the litre, or to three significant figures, whichever shows more. No flow at all is 0.000. Any other under 0.0001 m³/s, or of a million or more, has three figures and an exponent, as in 4.12e-5, so that every row's numbers fit in 80 columns.
- Selected rows are green. In a narrow terminal the names are cut short first, and below about 55 columns the numbers too. A value that's cut ends in an ellipsis.
- A gauging starts unselected, including one that's added to the CSV file later. A search never changes the selection or the curve.
- Rows are in date order, or best match first during a search. Words are split at any kind of space, and each has to match within one field. A word of digits and hyphens has to appear as typed, and any other matches its letters in order, whatever their case and accents. The apostrophes `'`, `‘` and `’` match one another, though a name is shown and saved as the file has it. Other spellings don't match, so `ss` doesn't find `ß`.
- A word and its number, as in `site 2`, are ranked and underlined by the site or party that has both. The number is compared as written, so `site 2` doesn't pair with Site 02.
- The CSV file is UTF-8 with commas. Its columns may be in any order and case, and others are ignored, even if their headings repeat. If one of the five is repeated, in any case, the file is refused and the message names it. Dates are YYYY-MM-DD. A file with a bad row, or with no gaugings, is refused whole.
- A row is skipped if its cells are all empty or only spaces, however many it has, and even above the headings. Tabs, line breaks, and no-break or zero-width spaces count as spaces. A message's line number counts the skipped rows.
- A discharge can't be negative. A recorded stage or a shift beyond ±1,000 km is refused, so that sums stay exact.
- A saved selection knows a gauging by all five of its values. One that's since been edited or removed is left out of the fit, with a warning. It stays in the choices file until it's deleted there by hand, so opening the wrong CSV file loses nothing. The exception is a removed duplicate, which is forgotten if a row just like it is taken out of the fit.
- A choices file that can't be read, or that another program has changed since it was read, is never overwritten. A failed save is shown and tried again. If it still fails at the end, the choices are printed, and the exit code is 1.
