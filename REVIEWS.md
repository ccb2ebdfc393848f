# Reviews

## 2027-01-06, after moisture steps

**No bug found.**

Tried, on the built program:

- 1,500 random days against a separate model in exact fractions, with every step and order, readings
  at the limits, repeats in another case, quotes, CR LF and byte-order marks. Each load's figures,
  its place, the summary and the exit code agreed. 4,000 damaged files gave no panic.
- Odd numbers and options, joined and cut files, notes that look like loads or headings, links,
  pipes, closed streams, a full disk, and a ticket piped back in.
- 200,000 loads for one farmer, for 200,000 farmers, over 50,000 crops, and all refused. Each took
  under 1.2 s and 500 MB. A million loads took 3.5 s and 1.5 GB.

### For the owner to decide

These look deliberate, but could hurt someone. The figures are on the terms for corn in
examples/terms.csv, and "the usual load" is 80,000 lb loaded and 26,000 lb empty.

1. **A row of totals under another name is paid.** `Total:,150000,52000,18,2` below two loads nearly
   doubles the ticket, from 1,633.54 to 3,268.29 bushels, with exit code 0.
2. **A load that's entered again with a small change is paid twice,** with exit code 0. Seen with
   dockage `12` against `12.0`, `José` against `JOSÉ`, and `Hill Farm` with two spaces. Without
   `--terms`, `Ann` against `ANN` is enough.
3. **A misspelled `moisture-step` heading means no step, with no warning.** Under `moisture_step` or
   `moisture step`, a step of 1 is ignored, and the usual load at 18.2% moisture and 2% dockage is
   paid 898.14 bushels, not 887.61. A misspelling of any other heading in the terms is an error.
   README.md and NOTES.md don't name this gap.
4. **A percentage that a spreadsheet saved as a fraction is believed,** except for moisture. Terms
   of `corn,0.15,0.014,0.005,…` pay the usual load at 18.5% and 2% $3,313.90, not $3,675.16, since
   drying is charged on 18.35 points. README.md warns of this for dockage, but not for the terms.
   Moisture of 1.85 for 18.5 is paid as dry.
5. **A file that's cut in its last cell is paid.** Dockage of 12 cut to 1 pays 903.32 bushels, not
   802.96. So are the terms, which README.md doesn't say: drying of 0.04 cut to 0.0 pays $3,800.35,
   not $3,675.16.
6. **A joined file with other names for its columns is read under the first heading.** Below a later
   heading `ticket,gross,tare,dockage,moisture`, the line `2,80000,26000,2,18.5` is paid as 2%
   moisture and 18.5% dockage: 781.96 bushels, not 894.20. Only the heading is refused, with exit
   code 1. This follows NOTES.md's rule of three headings, but README.md's paragraph on joining
   files says that there's no ticket.
7. **One bad load's note can stop the whole ticket,** by the same rule. The line
   `2,80000,26000,,2,"recheck loaded, empty, moisture, dockage"` gives no output, exit code 2 and
   "this heading's columns aren't the same as the first heading's".
8. **A line inside a note of several lines is paid if it looks like a load,** while the real load is
   refused. The exit code is 1.
9. **A step leaves some dry readings unrounded** (NOTES.md's open question). With a standard of 15.5
   and a step of 1, 15.5 is paid 940.27 bushels, where 16 would be paid 933.70. The ticket still
   says "Moisture is rounded up to a multiple of 1%", so a farmer who checks it finds an exception
   that it doesn't explain.

## 2027-01-06, a second look

**One bug found.** The figures use the terms and "the usual load" of the review above.

Tried, on the built program, where that review didn't say it had looked:

- Joined files with other quoting, spacing and ignored columns, and byte-order marks in mid-file.
- Odd line endings, NULs, Unicode spaces, and names that only look alike.
- Numbers that would wrap at 32 or 64 bits, and the largest amount on 200,000 loads.
- Odd file names, slow and non-blocking pipes, and a file that's replaced while it's read. A slow
  reader of standard error still got all 200,000 refusals.
- 16,384 columns, cells of 10 MB, a million blank rows, and 200,000 lines that differ only in the
  order of their cells or deep inside one. Each took under 2 s.

### Bug: a joined file is paid from the wrong columns if its heading has spaces outside its quotes

    load,loaded,empty,moisture,dockage
    1,80000,26000,18.5,2
    "load", "loaded", "empty", "dockage", "moisture"
    2, 80000, 26000, 2, 18.5

**The right answer** is no ticket, and exit code 2. The owner settled that "joined files with
different columns give no ticket". NOTES.md counts a line as a heading if it has three of the five
names between its commas, and this has all five, so it isn't gap 6 above. The same file does give no
ticket if line 3 loses either its spaces or its quotes.

**The program,** with README.md's five options, prints a ticket and ends with exit code 1. It
refuses only line 3, as "an unquoted cell contains a quote", and says nothing of the columns. It
pays load 2 on 2% moisture and 18.5% dockage: 781.96 bushels, where its readings come to 894.20.
Spaces before the commas, as in `"load" ,"loaded" ,…`, do the same.

With `--terms`, that load is paid $3,323.33, not $3,675.16. If such a heading swaps `load` and
`farmer` instead, Bob's load 2 is paid to a farmer named `2`, and Bob gets nothing.

### For the owner to decide

These follow the rules as written, but could hurt someone. The numbers go on from the list above.

10. **A day's file that's run without `--terms` is paid as one crop,** with exit code 0. On corn's
    five options, the soybeans in examples/day.csv are paid 949.88 bushels, not 864.27, and both
    farmers share one ticket. The ticket shows neither farmer nor crop, so nothing gives it away.
11. **Joined files whose ignored columns are in another order still give a ticket,** though
    README.md says that they don't. With `date,time` in one heading and `time,date` in the next, a
    load that's in both files is paid twice: 1,788.40 bushels, not 894.20. Only the heading is
    refused.
12. **A row named `Total` is paid if that word isn't under `load` or `farmer`.** Under
    `date,load,loaded,empty,moisture,dockage`, the row `Total,2,150000,52000,18.5,2`, which counts
    its two loads, takes the ticket from 1,622.81 to 3,245.61 bushels, with exit code 0.
13. **Any text is a farmer,** with exit code 0. Ditto marks under Ann and under Bob, which a
    spreadsheet saves as `""""`, put their two loads on one ticket, with $7,350.32 due to a farmer
    named `"`. `#N/A` is paid too. `Hill Farm` with a no-break space, or `José` with its accent as a
    separate character, is a second farmer who prints just like the first, so a load that's entered
    both ways is paid twice.
14. **Drying that's given in cents is believed.** With `4` for `0.04`, the usual load at 18.5% and
    2% is due $0.00, not $3,675.16, with exit code 0. The ticket does show the working.
15. **A file that's being saved can give a short ticket,** with exit code 0. In 100 runs on a file
    of 20,000 loads that was being emptied and rewritten, one paid 19,893 of them. Replacing the
    file by renaming another always gave a whole ticket.
