# Notes

## Open questions
- Is a line a repeat if it differs from a paid one only in the case of its farmer or crop? For now
  it isn't, since a repeat has the same text in every cell. Both are paid, on the same ticket.

## Rules that must always hold
1. The deductions and the payable weight on my ticket add back to what I delivered, exactly, and
   what I delivered is my loaded weight less my empty weight.
2. Each deduction is taken once, in the stated order, from the weight that the one before left.
3. Grain at or below the standard moisture loses nothing to shrink, and earns nothing extra.
4. No deduction is off its stated percentage by more than half a pound, and my bushels are within
   half a hundredth of my payable weight divided by the pounds per bushel.
5. My payable weight is never more than I delivered or less than nothing, and among possible
   readings, wetter or dirtier grain never pays better, in bushels or in dollars.
6. An impossible reading is never paid on, and no load goes missing from the ticket unannounced.
7. A row with moisture outside 1 to 60 is never paid, and nor is one named total, totals, subtotal
   or grand total, in any case.
8. A line is paid once at most, however often it's repeated, and repeating it never changes what's
   paid.
9. Every possible load that rules 7 and 8 allow is paid, unless its shrink would be over 100%. With
   `--terms`, it also needs a crop that has terms, and a farmer who isn't named as totals.
10. With `--terms`, every line appears exactly once, and never on another farmer's or crop's ticket.
11. A paid load's pounds and bushels are just what its crop's terms would give as options.
12. My amount is my printed bushels times my price, to the nearest cent, with halves going up. That
    price is the crop's less drying, and is never rounded or below 0.
13. The day's amount equals the sum over farmers, over crops and over paid loads, to the cent.

## Other rules that a user would notice
- Part of a point of moisture is charged in proportion: 0.5 points over at 1.4% a point is 0.7%.
- Readings are used as given, whatever the order. So the order changes how much each deduction
  takes, but it changes the payable weight only through rounding.
- Bushels round to the nearest hundredth, so the limit in rule 5 is in pounds: 1 lb at 56 lb a
  bushel is paid 0.02 bushels.
- The file is UTF-8, with commas between cells. Its headings may be in any order and any case.
  Other columns only serve to tell a repeat from a new load. Without `--terms`, so do `farmer` and
  `crop`.
- Joined files with different columns give no ticket. A later line counts as a heading if it isn't
  a load, and has at least three of the five headings between its commas. A load whose only fault is
  moisture from 0 to 100 that no grain has doesn't count as one, and is just refused. With
  `--terms`, `farmer` and `crop` are compared too, and any three of the seven make a heading.
- Blank lines, and lines of only commas, are skipped. A file with only headings gives zero totals.
- A quoted cell can't span lines, so that a stray quote can't hide a load.
- Lines end in LF or CR LF. A line with a lone CR outside quotes is refused whole, so a file whose
  lines all end in CR gives no ticket.
- The last line needs no line ending, since some programs leave it off.
- A line that has no load name, or more or fewer cells than the heading, is refused.
- A load's name is only a label, such as a truck's number. Two loads with one name are both paid,
  if any other cell differs.
- Spaces around a cell are dropped, and so are those just inside its quotes. A line with a space
  outside a cell's quotes can't be split, and is refused for that, even if it's a repeat.
- In the file, a weight may have thousands commas if it's quoted, and a reading may end in %.
  A reading may also have an exponent, so 1e1 is 10%, but a weight may not.
- A weight may end in a point and zeros, as 80000.0 does. One such as 26.000 is refused, since it
  may mean 26,000.
- A percentage has up to 4 decimals, and the pounds per bushel up to 2. More are refused, and never
  rounded.
- An option that's given twice is an error.
- Deductions may take a whole load, which is then paid 0 bushels.
- The total bushels are the sum of the loads' printed bushels, and aren't worked out again from the
  total weight.
- Each refusal is repeated on standard error. Control characters from the file print as U+FFFD.
- With `--terms`, standard error has the refusals in the order that they're printed.
- A terms file with only headings has no crops, so every load is refused. A repeated heading in it
  is a bad line. It's read before the loads, and only its first fault is reported.
- A day with no lines prints only its summary.
- Grain above the standard gets its brackets even if drying is $0.00.
