# Notes

## Open questions
- **Is part of a point of moisture charged?** SPEC.md says "for each point". Here it is, in
  proportion: 0.5 points over at 1.4% a point is 0.7%. Some buyers round to whole or half points.
- **Does an earlier deduction change a later reading?** Here it doesn't: the moisture and dockage
  readings are used as given, whatever the order. So the order changes how much each deduction
  takes, but it changes the payable weight only through rounding.
- **May rounding the bushels pay for a little more than was delivered?** Here it may, by up to half
  a hundredth of a bushel, as rule 4 allows: 1 lb at 56 lb a bushel is paid 0.02 bushels. So the
  limit in rule 5 is kept in pounds. Rounding bushels down would keep it in both.
- **Should a load's name be unique, or have a fixed form?** Here it's only a label. So a load that's
  entered twice is paid twice, and a spreadsheet's Total row is paid as one more load if it has all
  four readings. Neither gives a warning. Refusing a repeated name would stop the first, but would
  rule out truck numbers as names.
- **Must the last line have a line ending?** Here it needn't, since some programs leave it off. So a
  file that's cut short in its last cell is paid without warning: dockage of 12 is read as 1.
  Requiring the ending would catch that.
- **Should unlikely readings be refused?** Here anything from 0 to 100 is taken as a percentage. So
  0.185, a spreadsheet's way to hold 18.5%, is paid as dry grain, and at 1% a point a load of 100%
  moisture is paid 15% of its weight. The buyer could state a lowest and a highest moisture.
- **May a quoted note span lines?** Here it can't, so that a stray quote can't hide a load. So a
  load with such a note is refused, and a line inside the note that looks like a load is paid. The
  alternative is to give no ticket when a quote isn't closed on its line.
- **Should joined files with different columns be paid?** Here they give no ticket. The alternative
  is to read each load under the nearest heading above it.

## Rules that must always hold
1. The deductions and the payable weight on my ticket add back to what I delivered, exactly, and
   what I delivered is my loaded weight less my empty weight.
2. Each deduction is taken once, in the stated order, from the weight that the one before left.
3. Grain at or below the standard moisture loses nothing to shrink, and earns nothing extra.
4. No deduction is off its stated percentage by more than half a pound, and my bushels are within
   half a hundredth of my payable weight divided by the pounds per bushel.
5. My payable weight is never more than I delivered or less than nothing, and wetter or dirtier
   grain never pays better.
6. An impossible reading is never paid on, and no load goes missing from the ticket unannounced.

## Other rules that a user would notice
- The file is UTF-8, with commas between cells. Its headings may be in any order and any case.
  Other columns are ignored, so the terms can't vary from load to load.
- A later line counts as a heading if it isn't a load, and has at least three of the five headings
  between its commas. Unless it has the first heading's columns, there's no ticket.
- Blank lines, and lines of only commas, are skipped. A file with only headings gives zero totals.
- A quoted cell can't span lines, so that a stray quote can't hide a load.
- Lines end in LF or CR LF. A line with a lone CR outside quotes is refused whole, so a file whose
  lines all end in CR gives no ticket.
- A line that has no load name, or more or fewer cells than the heading, is refused.
- A load's name is only a label, such as a truck's number. Two loads with one name are both paid.
- In the file, a weight may have thousands commas if it's quoted, and a reading may end in %.
  A reading may also have an exponent, so 1e1 is 10%, but a weight may not.
- A weight may end in a point and zeros, as 80000.0 does. One such as 26.000 is refused, since it
  may mean 26,000.
- A percentage has up to 4 decimals, and the pounds per bushel up to 2. More are refused, and never
  rounded.
- An option that's given twice is an error.
- Deductions may take a whole load, which is then paid 0 bushels.
- The total bushels are the sum of the loads' printed bushels, and aren't worked out again from the
  total weight.
- Each refusal is repeated on standard error. Control characters from the file print as U+FFFD.
