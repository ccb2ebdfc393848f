# Grain shrink ticket calculator

Turns truck scale weights into payable bushels. It takes dockage, moisture shrink and handling loss
in the order that you state, and prints the working, so a farmer can check the ticket by hand.
It can also settle a whole day in dollars, by farmer and crop.

## Running it

Put the loads in a CSV file, one on each line, as in examples/loads.csv. Weights are whole pounds,
and moisture and dockage are percentages.

    load,loaded,empty,moisture,dockage
    101,80000,26000,18.5,2
    102,61240,24180,13.9,0.8

Build the program, and give it the file (or `-` for standard input) and the buyer's terms. All five
options are required, unless you give `--terms` (below). `--shrink` is the percentage taken for each
point above the standard. The standard is from 1 to 100, or 0 for buying dry matter. Anything
between is an error, since a spreadsheet may save 15% as 0.15.

    stet build
    tmp/main examples/loads.csv --standard 15 --shrink 1.4 --handling 0.5 \
      --pounds-per-bushel 56 --order dockage,moisture,handling

The ticket begins with the terms and ends with totals. Between them, each load looks like this:

    Load 101 (line 2)
      Moisture 18.5%, dockage 2%
      Loaded                80,000 lb
      Empty                 26,000 lb
      Delivered             54,000 lb
      Dockage                1,080 lb   2% of 54,000
      Moisture shrink        2,593 lb   4.9% of 52,920 (3.5 over x 1.4%)
      Handling loss            252 lb   0.5% of 50,327
      Payable weight        50,075 lb
      Payable bushels       894.20 bu   50,075 / 56

Each deduction is rounded to the nearest pound before it's subtracted, and bushels to the nearest
hundredth. Halves go up.

If the buyer charges moisture in steps, add `--moisture-step` with 0.1, 0.25, 0.5 or 1. Each reading
is then rounded up to a multiple of the step, and shrink and drying are worked from that figure. The
ticket's terms name the step, and a load whose moisture was changed shows both figures:

      Moisture 18.2% (taken as 18.5%), dockage 2%

A step never carries dry grain over the standard. With a standard of 15.5 and a step of 1, a reading
of 15.2 stays 15.2 and has no shrink or drying, while 15.6 is taken as 16.

A load with an impossible reading is marked REFUSED, with the reason, and left out of the totals.
The other loads are still paid. These are impossible:

- a weight that isn't whole pounds from 1 to 1,000,000, or a loaded weight not above the empty one
- moisture that's missing, or outside 1 to 60 as written, such as a spreadsheet's 0.185 for 18.5%
- dockage that's missing, or outside 0 to 100
- moisture so high, after any step, that the shrink would be more than 100%

Nothing checks that a possible reading is true. Moisture of 1.85 that was meant as 18.5 is paid as
dry grain, and dockage of 0.02 that was meant as 2% is taken as 0.02%. Shrink or handling
that's given as a fraction is believed too, and so is drying that's given in cents.

A spreadsheet's row of totals is refused too, if its whole name is `total`, `totals`, `subtotal` or
`grand total`, in any case. Other names are paid, such as `Total Ag 7`. So a row of totals that's
named `Total:`, `Sum` or `Monday total` isn't caught. Nor is `Total` under any column but `load`, or
`farmer` with `--terms`.

A line is refused as a repeat if every cell, in ignored columns too, has the same text as on an
earlier line that was paid, however far above. Quotes and spaces around a cell don't count. Lines
that differ in any cell are both paid, even by `2` against `2.0`. So a load that's entered again
with any change isn't caught, and nor is one that was paid on another ticket. If two real loads
match in every cell, the second is refused, so add a column such as the time to tell them apart.

A line that has a bad reading, or too much shrink, is refused for that, and not as a row of totals
or a repeat.

The five options are one crop's terms. So there's no ticket if two loads that would be paid name
different crops in a column headed `crop`: use `--terms` for those. The case of A to Z doesn't
count, and an empty cell names no crop. Several farmers may share a ticket.

The loads or the terms may be read short, with no warning, if the file was cut or is still being
saved. The last line needs no line ending, so dockage of 12 could even be read as 1.

A quoted cell can't span lines. Each line of such a note is read by itself, so the load that it
belongs to is refused, and a line inside it that looks like a load is paid.

Files can be joined if each starts on a new line, and their headings match in every cell, in ignored
columns too. The case of A to Z, a byte-order mark, and the quotes and spaces that a cell may have
don't count. The repeated heading is then refused, like any line that isn't a load. If a later
heading differs there's no ticket, and nor is there if it can't be split, as `"load", "loaded", …`
can't, with spaces outside its quotes.

A later heading with fewer than three of the usual names isn't noticed, so its loads are read under
the first. A name doesn't count if it's stuck to a word that ended the file above. And a bad load
whose note lists three of the names can be taken for a heading, and stop the ticket.

The exit code is 0 if every load was paid, 1 if some were refused, 2 if a bad option or file meant
no ticket, and 3 if the ticket couldn't be written. It's 141 if a pipe was closed early.

## Settling a day

Give `--terms FILE` in place of the five options. It can't be given with any of them, with
`--moisture-step`, or as `-`.

    tmp/main examples/day.csv --terms examples/terms.csv

The terms are a CSV file with a line for each crop. Each term has its option's limits, and a
percentage may end in %. Price and drying are dollars a bushel, from 0 to 100 with up to 4 decimals,
and may begin with $. A bad line, or an empty or repeated crop, means no output and exit code 2,
even if no load has that crop.

    crop,standard,shrink,handling,pounds-per-bushel,order,price,drying
    corn,15,1.4,0.5,56,"dockage,moisture,handling",4.25,0.04

The terms may also have one `moisture-step` column. A crop whose cell is empty has no step. Any
other heading with `step` in it, in any case, is a bad line. Other extra columns are ignored.

The loads' file then needs `farmer` and `crop` columns too. They match whatever the case of A to Z,
but any other difference, such as `Hill Farms` for `Hill Farm`, makes another farmer. So a load
that's entered again under `HILL FARM` is refused as a repeat. Its other cells need the same text.
Any text is a farmer, even ditto marks.

Each farmer gets a ticket for each of their crops, even if all its lines are refused. Farmers are
ordered and spelled by their first line that's on a ticket, and crops as in the terms. Each paid
load ends with its amount:

      Amount due         $3,675.16      894.20 x $4.11 ($4.25 less 3.5 over x $0.04)

A load's price is its crop's, less drying for each point of moisture over the standard, in
proportion. It's never rounded, and never below 0. The amount is the printed bushels times that
price, to the nearest cent, with halves going up. Each total is the sum of printed amounts.

After the tickets, `NOT ON ANY TICKET` refuses each line that can't be split or has the wrong number
of cells, has no farmer, has one of the four names for totals as its farmer, or has a crop with no
terms. The first of those that applies is the reason. `DAY SUMMARY` comes last, with each crop's
bushels and amount, each farmer's amount and the day's. A form feed puts each part on its own page.

200,000 loads take about a second. If each has its own farmer, they take up to about 1.6 seconds,
and 550 MB of memory.

## What's proved

The proofs begin after a line has been split into cells, and end at the figures that are handed to
the layout. Splitting lines and writing the figures out are only tested.

For every load and all terms that the program accepts (src/grain.stet):

- The three deductions and the payable weight add up to exactly the loaded weight less the empty
  weight, and the payable weight is never negative or more than that.
- Each deduction is taken once, in the stated order, and is its percentage of what the one before
  left, to the nearest pound. Bushels are the payable weight over the pounds per bushel, to the
  nearest hundredth.
- Grain whose reading is at or below the standard has no shrink, with or without a step, and is paid
  the same however dry it is.
- With a step, the moisture that's charged is never below the reading, and is less than one step
  above it. It's a multiple of the step, unless that would carry dry grain over the standard.
- With a step, a load is paid as if the charged moisture had been its reading. A reading that's
  already a multiple is paid just as it would be with no step.
- Other things being equal, a lighter, wetter or dirtier load is never paid more, in bushels or in
  dollars.
- A load's price is exactly its crop's price less drying, but never below 0. Its amount is its
  bushels times that price, to the nearest cent. The price changes none of its pounds or bushels.
- The arithmetic of a load never crashes, and refuses it exactly when shrink would be over 100%.

For every file of loads (src/loads.stet):

- The heading is the first line that isn't blank. The file is accepted exactly when it's UTF-8, the
  heading names each of the five columns once (seven with `--terms`), and each later heading that's
  found can be split, and matches the first in every cell. Reading a file never crashes.
- A possible load is never mistaken for a later heading. Finding such a heading is only tested, and
  so is dropping a byte-order mark from its cells.
- Each line below the first heading that isn't blank is read once, in order, and keeps its line
  number. A blank line has only commas, spaces and tabs.
- A line is taken as a load exactly when it can be split into a cell for each heading, has a name,
  and has possible weights, moisture from 1 to 60 and dockage from 0 to 100. The load then has the
  numbers under those headings, unrounded.
- With `--terms`, a line that has a cell for each heading has the farmer and crop under theirs.
  Without it, a load has the cells under every heading `crop` as its crops.
- Two loads "have the same cells", below, exactly when each cell has the same text. With `--terms`,
  the case of A to Z in the farmer and crop is ignored.

For every ticket (src/ticket.stet):

- Each line that was read has one place between the terms and the totals, in the file's order. It's
  paid there by the arithmetic above, or else refused, and never both. It's refused exactly when it
  wasn't taken as a load, its shrink would be over 100%, it has one of the four names for totals, or
  an earlier paid line has the same cells. The first of those that applies is the reason.
- No two paid lines have the same cells, and none is named as totals or has moisture outside 1 to
  60. A load with no other fault is either paid, or has the same cells as one that is.
- A repeat of an earlier line never changes which lines are paid.
- The loads paid and the loads refused add up to the number of lines that were read.
- Each total, including the bushels and the amount, is the sum of that figure over the paid loads.
- The total deductions and total payable weight add up to the total delivered, and the total payable
  weight is never more than the loads weighed.

For every ticket without `--terms` (src/one_crop.stet):

- No two paid loads name different crops in a `crop` column. The ticket is stopped for its crops
  only if two loads with no fault of their own name different ones. Noticing two crops that are in
  two different `crop` columns is only tested.

For every file of terms (src/crops.stet):

- If the file is accepted, each line after the heading that isn't blank gives a crop, with the name
  and the numbers under its headings, unrounded. No two crops have the same name.
- A crop has a step exactly when it has a `moisture-step` cell that isn't empty. No other heading of
  an accepted file has `step` in it.
- No crop has a standard above 0 and below 1.
- Reading the file never crashes.

For every day (src/batches.stet, src/day.stet and src/summary.stet):

- A line is on exactly one ticket if it has a farmer who isn't named as totals, and a crop that has
  terms. Otherwise it's on none, and there are as many refusals after the tickets as such lines.
- A ticket has all the lines of one farmer and crop, in order, and no others. It's worked out as
  above, on that crop's terms, and it's printed once. That the right farmer and crop are named at
  its top is only tested.
- The day's amount is the sum over its farmers, over its crops and over its paid loads. Each
  farmer's and each crop's amount is the sum over their own paid loads. That a farmer who's `Ann`
  for one crop and `ANN` for another gets one amount in the summary, and not two, is only tested.

For the command (src/main.stet): if it was asked for a ticket and ends with 0 or 1, it has printed
just that ticket, for the bytes that it read and the options as they were parsed, and the ticket is
for one crop, as above. With `--terms`, it has printed just the day for the two files that it read.
The code is 0 exactly when no load was refused.

The proofs assume that memory doesn't run out, and that Stet's libraries keep their own claims.

## What's checked at run time

A total too large for 64 bits stops the program before it prints anything. That takes over 900
million loads, or with `--terms`, over 9 million that are each worth the most possible, $10 billion.

## What's only tested

- Splitting a line into cells, with its quotes and spaces, and finding a later heading.
- That a copy of a line that's put above it leaves the totals as they were.
- The layout: the terms and their step, each load's figures and working, the totals, and the wording
  of refusals.
- The names at the top of each ticket, and the order and spelling of farmers and crops.
- The titles and reasons under `NOT ON ANY TICKET`, and the summary's layout, bushels and counts of
  loads.
- That good terms are accepted, which four steps are allowed, and reading a crop's order of
  deductions.
- Parsing the options, opening the right file, and giving a ticket whenever both are good.
- Which lines are named when there's no ticket, and that `--standard` refuses a fraction.
- Repeating refusals on standard error, exit codes 2 and 3, and noticing that output was lost.

One test generates terms and files, with any step, percentages of 4 decimals, and impossible,
malformed, repeated and blank lines and rows of totals among the loads. It runs each in all six
orders, and compares every word of the ticket and of standard error with separate arithmetic
(src/main.tests). Others generate files with their columns in any order, quoted or not, and join
them, or put any mix of spaces and quotes around a later heading's names (src/loads.tests). Others
repeat lines with other quotes and spaces (src/ticket.tests), or mix crops (src/one_crop.tests).
Another generates whole days, compares each ticket with what the options print, and works out the
money separately (src/main.tests). The scripts in test/ run the built program on 200,000 loads, on
those entered twice, on those with one crop and with two, on 200,000 farmers, on those entered again
in capitals with a step, and on a full disk.
