# Notes

## Rules that must always hold
1. A datum shift adds exactly the millimetres that I gave to every stage recorded on or after its date. It leaves earlier stages alone, and never moves a break.
2. No fit runs with fewer than three selected gaugings in its segment.
3. Toggling a gauging twice gives me back the selection that I had.
4. Every deviation that I see comes from the current stages, and the current curve of that gauging's segment.
5. A gauging that I left out has no pull on any curve, and one that I selected has none on any segment below its own.
6. My field records are never changed.
7. No row with anything written in it is ever skipped in silence. So when quote marks join two full rows into one, I'm always warned.
8. A printed curve never leaves out a gauging that I selected without naming it. The exception is a removed duplicate. If I take the row that's just like it out of the fit, it's named for the rest of that session, and then forgotten.
9. A file holds one gauge, whose sites share the curves, the breaks and every shift. A site is where the flow was measured, such as a bridge or a cableway.
10. Neighbouring segments that have curves give the same flow at their break, so the rating never jumps or falls as the stage rises.
11. With no breaks, including after I delete the last, the box, the table and what's printed show one curve, with no segment, range or rms.
12. In every order, the table lists just the gaugings that the search finds, each once, and Ctrl-T toggles just those.
13. By stage or by deviation, the rows are always in order of their current values.
14. By deviation, Ctrl-T and adding or deleting a shift or break highlight the first row, and so show it. After Enter, and in the other orders, the highlight stays on its gauging. A refused entry or a cancelled dialog moves nothing.
15. A search or Ctrl-O never changes the selection, a curve, or what's saved or printed. Neither Ctrl-O nor a break changes the search, and a break never changes the selection.
16. A stage is accepted in the CSV file just when it would be as a first break, with the same value. So `0.9`, `.900`, `0.9000` and `9.0E-01` are all the same.

## Other rules
- The fit is least squares on the logarithm of the discharge, with every selected gauging weighted alike. The offset is a whole number of millimetres, from 1 mm to 100 m below the lowest selected stage. Above a break, it's that far below the break.
- A segment has no curve, and the screen says why, if its selected gaugings have fewer than three different stages, include one with no flow, are best fitted by a curve that's level or falls with the stage, or fit best with the offset at the full 100 m. Every segment above it then says that the segment below has none, before any reason of its own.
- Above a break, the flow at the break counts in judging whether the selected flows rise, since the curve has to start there. So gaugings that rise, but lie well under that flow, have no curve. The reason names that flow, written as in the table, as in "the selected flows don't rise from the 7.716 m³/s at the break". Gaugings that are level or fall, but lie above it, can have one, and its rms shows how well it fits.
- An rms is taken from the deviations before they're rounded. It's shown to 0.1%, or as `>9999%`.
- A flow is shown to the litre, or to three significant figures, whichever shows more. No flow at all is 0.000. Any other under 0.0001 m³/s, or of a million or more, has three figures and an exponent, as in 4.12e-5, so that every row's numbers fit in 80 columns.
- Selected rows are green. In a narrow terminal the names are cut short first, and below about 55 columns the numbers too. A value that's cut ends in an ellipsis.
- A gauging starts unselected, including one that's added to the CSV file later.
- Ctrl-O works when nothing is found, and does nothing while a dialog is open.
- Rows are ordered by their deviations before rounding. In every order, tied gaugings of one day keep the file's order.
- The datum dialog lists the shifts in the order that they were entered, five at a time.
- A search's words are split at any kind of space, and each has to match within one field. A word of digits and hyphens has to appear as typed, and any other matches its letters in order, whatever their case and accents. The apostrophes `'`, `‘` and `’` match one another, though a name is shown and saved as the file has it. Other spellings don't match, so `ss` doesn't find `ß`.
- A word and its number, as in `site 2`, are ranked and underlined by the site or party that has both. The number is compared as written, so `site 2` doesn't pair with Site 02.
- The CSV file is UTF-8 with commas. Its columns may be in any order and case, and others are ignored, even if their headings repeat. If one of the five is repeated, in any case, the file is refused and the message names it. Dates are YYYY-MM-DD. A file with a bad row, or with no gaugings, is refused whole.
- A row is skipped if its cells are all empty or only spaces, however many it has, and even above the headings. Tabs, line breaks, and no-break or zero-width spaces count as spaces. A message's line number counts the skipped rows.
- The headings are checked for a hidden gauging like any other row. A lone CR in a cell counts as a line break for that, though it doesn't add to the line numbers.
- Warnings are written to standard error at Ctrl-Q, even if the last save then fails. Like the curve, they aren't written after Ctrl-C or a signal.
- A discharge can't be negative. A recorded stage, a break or a shift beyond ±1,000 km is refused, so that sums stay exact.
- A break that's refused gets the reason: it isn't a number, is finer than a millimetre, is out of range, is already there or would be the fourth.
- A saved selection knows a gauging by all five of its values. A missing one is kept in the choices file, so opening the wrong CSV file loses nothing. Rule 8 has the one exception.
- A missing gauging is named with its stage as it was recorded, without shifts, and its flow as in the table. Those of one day are in the saved order. A line break or other control character in a name is written as `�`, and on the screen a line that's too long ends in an ellipsis.
- A choices file names the breaks only while there are some. If they've been edited by hand, and aren't up to three different stages, lowest first, it can't be read.
- A choices file that can't be read, or that another program has changed since it was read, is never overwritten. A failed save is shown and tried again. If it still fails at the end, the choices are printed, and the exit code is 1.
