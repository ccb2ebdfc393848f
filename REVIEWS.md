# Reviews

## 2027-01-06, after moisture steps

**No bug found.**

Tried, on the built program:

- 1,500 random days against a separate model in exact fractions, with every step and order, readings
  at the limits, repeats in another case, quotes, CR LF and byte-order marks. Each load's figures,
  its place, the summary and the exit code agreed. 4,000 damaged files gave no panic.
- Odd numbers and options, joined and cut files, notes that look like loads or headings, links,
  pipes, closed streams, a full disk, and a ticket piped back in.
- 200,000 loads for one farmer, for 200,000 farmers, over 50,000 crops, and all refused. Each took
  under 1.2 s and 500 MB. A million loads took 3.5 s and 1.5 GB.

### For the owner to decide

These look deliberate, but could hurt someone. The figures are on the terms for corn in
examples/terms.csv, and "the usual load" is 80,000 lb loaded and 26,000 lb empty.

1. **A row of totals under another name is paid.** `Total:,150000,52000,18,2` below two loads nearly
   doubles the ticket, from 1,633.54 to 3,268.29 bushels, with exit code 0.
2. **A load that's entered again with a small change is paid twice,** with exit code 0. Seen with
   dockage `12` against `12.0`, `José` against `JOSÉ`, and `Hill Farm` with two spaces. Without
   `--terms`, `Ann` against `ANN` is enough.
3. **A misspelled `moisture-step` heading means no step, with no warning.** Under `moisture_step` or
   `moisture step`, a step of 1 is ignored, and the usual load at 18.2% moisture and 2% dockage is
   paid 898.14 bushels, not 887.61. A misspelling of any other heading in the terms is an error.
   README.md and NOTES.md don't name this gap.
4. **A percentage that a spreadsheet saved as a fraction is believed,** except for moisture. Terms
   of `corn,0.15,0.014,0.005,…` pay the usual load at 18.5% and 2% $3,313.90, not $3,675.16, since
   drying is charged on 18.35 points. README.md warns of this for dockage, but not for the terms.
   Moisture of 1.85 for 18.5 is paid as dry.
5. **A file that's cut in its last cell is paid.** Dockage of 12 cut to 1 pays 903.32 bushels, not
   802.96. So are the terms, which README.md doesn't say: drying of 0.04 cut to 0.0 pays $3,800.35,
   not $3,675.16.
6. **A joined file with other names for its columns is read under the first heading.** Below a later
   heading `ticket,gross,tare,dockage,moisture`, the line `2,80000,26000,2,18.5` is paid as 2%
   moisture and 18.5% dockage: 781.96 bushels, not 894.20. Only the heading is refused, with exit
   code 1. This follows NOTES.md's rule of three headings, but README.md's paragraph on joining
   files says that there's no ticket.
7. **One bad load's note can stop the whole ticket,** by the same rule. The line
   `2,80000,26000,,2,"recheck loaded, empty, moisture, dockage"` gives no output, exit code 2 and
   "this heading's columns aren't the same as the first heading's".
8. **A line inside a note of several lines is paid if it looks like a load,** while the real load is
   refused. The exit code is 1.
9. **A step leaves some dry readings unrounded** (NOTES.md's open question). With a standard of 15.5
   and a step of 1, 15.5 is paid 940.27 bushels, where 16 would be paid 933.70. The ticket still
   says "Moisture is rounded up to a multiple of 1%", so a farmer who checks it finds an exception
   that it doesn't explain.
