# Notes

## Open questions
None.

## Rules that must always hold
1. The deductions and the payable weight on my ticket add back to what I delivered, exactly, and
   what I delivered is my loaded weight less my empty weight.
2. Each deduction is taken once, in the stated order, from the weight that the one before left.
3. Grain at or below the standard moisture loses nothing to shrink, and earns nothing extra. That
   goes by its reading: a step never carries dry grain over the standard.
4. No deduction is off its stated percentage by more than half a pound, and my bushels are within
   half a hundredth of my payable weight divided by the pounds per bushel.
5. My payable weight is never more than I delivered or less than nothing, and among possible
   readings, wetter or dirtier grain never pays better, in bushels or in dollars.
6. An impossible reading is never paid on, and no load goes missing from the ticket unannounced.
7. A row with moisture outside 1 to 60 is never paid, and nor is one named total, totals, subtotal
   or grand total, in any case.
8. A line is paid once at most, however often it's repeated, and repeating it never changes what's
   paid. With `--terms`, that holds whatever the case of A to Z in its farmer and crop.
9. If there's a ticket, every possible load that rules 7 and 8 allow is paid, unless its shrink
   would be over 100%. With `--terms`, it also needs a crop that has terms, and a farmer who isn't
   named as totals.
10. With `--terms`, every line appears exactly once, and never on another farmer's or crop's ticket.
11. A paid load's pounds and bushels are just what its crop's terms would give as options.
12. My amount is my printed bushels times my price, to the nearest cent, with halves going up. That
    price is the crop's less drying, and is never rounded or below 0.
13. The day's amount equals the sum over farmers, over crops and over paid loads, to the cent.
14. The moisture that I'm charged on is never below my reading, and is less than one step above it.
15. A reading that's already a multiple of the step is paid just as it would be with no step.
16. No load is paid from a file in which a later heading, with three of the usual names, differs
    from the first in any cell, or can't be split.
17. No ticket pays two loads that name different crops.

## Other rules that a user would notice
- Part of a point of moisture is charged in proportion: 0.5 points over at 1.4% a point is 0.7%.
  With a step, the reading is first rounded up to a multiple of it. Shrink, drying and the refusal
  for too much shrink then go by that figure, but the limits of 1 to 60 go by the reading.
- A step is read like the percentages beside it, so 0.50 is 0.5, and in the terms so is 0.5%. Two
  `moisture-step` columns are a bad line.
- The order doesn't change the readings that are used. So it changes how much each deduction takes,
  but it changes the payable weight only through rounding.
- Bushels round to the nearest hundredth, so the limit in rule 5 is in pounds: 1 lb at 56 lb a
  bushel is paid 0.02 bushels.
- The file is UTF-8, with commas between cells. Its headings may be in any order and any case.
  Other columns only serve to tell a repeat from a new load. Without `--terms`, so does `farmer`.
- Without `--terms`, a file may have several `crop` columns. Its paid loads then have to agree in
  each, and on the first crop that they name. The message gives the first line that names a crop,
  and the first that names another.
- A later line counts as a heading if it isn't a load, and has three of the five usual names between
  its commas, or of the seven with `--terms`. Spaces, byte-order marks and quotes around a name
  don't hide it, even single or curly ones. Nor does a number or a quoted cell that it's stuck to. A
  load whose only fault is moisture from 0 to 100 that no grain has isn't a heading, and is just
  refused.
- Blank lines, and lines of only commas, are skipped. A file with only headings gives zero totals.
- A quoted cell can't span lines, so that a stray quote can't hide a load.
- Lines end in LF or CR LF. A line with a lone CR outside quotes is refused whole, so a file whose
  lines all end in CR gives no ticket.
- The last line needs no line ending, since some programs leave it off.
- A line that has no load name, or more or fewer cells than the heading, is refused.
- A load's name is only a label, such as a truck's number. Two loads with one name are both paid,
  if any other cell differs. With `--terms`, the case of the farmer or crop isn't a difference.
- Spaces around a cell are dropped, and so are those just inside its quotes. A line with a space
  outside a cell's quotes can't be split, and is refused for that, even if it's a repeat.
- In the file, a weight may have thousands commas if it's quoted, and a reading may end in %.
  A reading may also have an exponent, so 1e1 is 10%, but a weight may not.
- A weight may end in a point and zeros, as 80000.0 does. One such as 26.000 is refused, since it
  may mean 26,000.
- A percentage has up to 4 decimals, and the pounds per bushel up to 2. More are refused, and never
  rounded.
- An option that's given twice is an error.
- Deductions may take a whole load, which is then paid 0 bushels.
- The total bushels are the sum of the loads' printed bushels, and aren't worked out again from the
  total weight.
- Each refusal is repeated on standard error. Control characters from the file print as U+FFFD.
- With `--terms`, standard error has the refusals in the order that they're printed.
- A terms file with only headings has no crops, so every load is refused. A repeated heading in it
  is a bad line. It's read before the loads, and only its first fault is reported.
- A day with no lines prints only its summary.
- Grain above the standard gets its brackets even if drying is $0.00.
