# Notes

## Rules that must always hold
They're in a farmer's words.

1. The deductions and the payable weight on my ticket add back to what I delivered, exactly, and
   what I delivered is my loaded weight less my empty weight.
2. Each deduction is taken once, in the stated order, from the weight that the one before left.
3. Grain at or below the standard moisture loses nothing to shrink, and earns nothing extra. That
   goes by its reading: a moisture step never carries dry grain over the standard.
4. With a step, the moisture that I'm charged on is never below my reading, and is less than one
   step above it. A reading that's already a multiple of the step is charged as it is.
5. No deduction is off its stated percentage by more than half a pound, and my bushels are within
   half a hundredth of my payable weight divided by the pounds per bushel.
6. My payable weight is never more than I delivered or less than nothing, and among possible
   readings, wetter or dirtier grain never pays better, in bushels or in dollars.
7. A line is never paid if it has an impossible reading, such as moisture outside 1 to 60, or if
   it's named total, totals, subtotal or grand total, in any case.
8. A line is paid once at most, however often it's repeated, and repeating it never changes what's
   paid. With `--terms`, that holds whatever the case of A to Z in its farmer and crop.
9. If there's a ticket, every load that rules 7 and 8 allow is paid, unless its shrink would be over
   100%. With `--terms`, it also needs a crop that has terms, and a farmer who isn't named as
   totals.
10. No load goes missing: every line appears exactly once, paid or refused. With `--terms`, it's
    never on another farmer's or crop's ticket.
11. No ticket pays two loads that name different crops.
12. No load is paid from a file in which a later heading, with three of the usual names, differs
    from the first in any cell, or can't be split.
13. With `--terms`, a paid load's pounds and bushels are what its crop's terms would give as
    options.
14. My amount is my printed bushels times my price, to the nearest cent, with halves going up. That
    price is the crop's less drying, and is never rounded or below 0.
15. The day's amount equals the sum over farmers, over crops and over paid loads, to the cent.

## Other rules that a user would notice

### Arithmetic
- Part of a point of moisture is charged in proportion: 0.5 points over at 1.4% a point is 0.7%.
- The order doesn't change the readings that are used. So it changes how much each deduction takes,
  but it changes the payable weight only through rounding.
- The limit in rule 6 is in pounds, since bushels may round up: 1 lb at 56 lb a bushel is paid 0.02.
- Deductions may take a whole load, which is then paid 0 bushels.

### Numbers
- A percentage or a price has up to 4 decimals, and the pounds per bushel up to 2. Further zeros are
  accepted, as in 18.50000. Any other digit there is refused, and never rounded.
- A reading or a term may have an exponent, so moisture of 1e1 is 10%, and a price of 425e-2 is
  $4.25. A weight may not.
- A weight may have thousands commas if it's quoted, and a reading may end in %.
- A weight may end in a point and zeros, as 80000.0 does. One such as 26.000 is refused, since it
  may mean 26,000.
- A step is read like the percentages beside it, so 0.50 is 0.5, and in a file of terms so is 0.5%.

### Lines and cells
- Files are UTF-8, with commas between cells.
- Blank lines, and lines of only commas, are skipped.
- Lines end in LF or CR LF. A line with a lone CR outside quotes is refused whole, so a file whose
  lines all end in CR gives no ticket.
- Spaces around a cell are dropped, and so are those just inside its quotes. A line with a space
  outside a cell's quotes can't be split, and is refused for that, even if it's a repeat.
- A line that has no load name, or more or fewer cells than the heading, is refused.
- A later line counts as a heading if it isn't a load, and has three of the five usual names between
  its commas, or of the seven with `--terms`. Spaces, byte-order marks and quotes around a name
  don't hide it, even single or curly ones. Nor does a number or a quoted cell that it's stuck to.
- A load whose only fault is moisture from 0 to 100 that no grain has is refused, and is never taken
  for a heading.
- Without `--terms`, a file may have several `crop` columns. Its paid loads then have to agree in
  each, and on the first crop that they name. The message gives the first line that names a crop,
  and the first that names another.

### Terms
- An option that's given twice is an error.
- A file of terms is read before the loads, and only its first fault is reported.
- In a file of terms, a repeated heading is a bad line, and so are two `moisture-step` columns.
- A file of terms with only headings has no crops, so every load is refused.

### Output
- A file of loads with only headings gives zero totals. With `--terms`, only the summary is printed.
- Standard error has the refusals in the order that they're printed.
- Control characters from a file print as U+FFFD.
- The amount for grain above the standard shows its drying in brackets, even if drying is $0.00.
