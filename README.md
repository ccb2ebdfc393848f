# Grain shrink ticket calculator

Turns truck scale weights into payable bushels. It takes dockage, moisture shrink and handling loss
in the order that you state, and prints the working, so a farmer can check the ticket by hand.

## Running it

Put the loads in a CSV file, one on each line, as in examples/loads.csv. Weights are whole pounds,
and moisture and dockage are percentages.

    load,loaded,empty,moisture,dockage
    101,80000,26000,18.5,2
    102,61240,24180,13.9,0.8

Build the program, and give it the file (or `-` for standard input) and the buyer's terms. All five
options are required. `--shrink` is the percentage taken for each point above the standard.

    stet build
    tmp/main examples/loads.csv --standard 15 --shrink 1.4 --handling 0.5 \
      --pounds-per-bushel 56 --order dockage,moisture,handling

The ticket begins with the terms and ends with totals. Between them, each load looks like this:

    Load 101 (line 2)
      Moisture 18.5%, dockage 2%
      Loaded                80,000 lb
      Empty                 26,000 lb
      Delivered             54,000 lb
      Dockage                1,080 lb   2% of 54,000
      Moisture shrink        2,593 lb   4.9% of 52,920 (3.5 over x 1.4%)
      Handling loss            252 lb   0.5% of 50,327
      Payable weight        50,075 lb
      Payable bushels       894.20 bu   50,075 / 56

Each deduction is rounded to the nearest pound before it's subtracted, and bushels to the nearest
hundredth. Halves go up.

A load with an impossible reading is marked REFUSED, with the reason, and left out of the totals.
The other loads are still paid. These are impossible:

- a weight that isn't whole pounds from 1 to 1,000,000, or a loaded weight not above the empty one
- moisture that's missing, or outside 1 to 60, such as a spreadsheet's 0.185 for 18.5%
- dockage that's missing, or outside 0 to 100
- moisture so high that the shrink would be more than 100%

Nothing checks that a possible reading is true. Moisture of 1.85 that was meant as 18.5 is paid as
dry grain, and dockage of 0.02 that was meant as 2% is taken as 0.02%.

A spreadsheet's row of totals is refused too, if its whole name is `total`, `totals`, `subtotal` or
`grand total`, in any case. Other names are paid, such as `Total Ag 7`. So a row of totals that's
named `Total:`, `Sum` or `Monday total` isn't caught.

A line is refused as a repeat if every cell, in ignored columns too, has the same text as on an
earlier line that was paid, however far above. Quotes and spaces around a cell don't count. Lines
that differ in any cell are both paid, even by `2` against `2.0`. So a load that's entered again
with any change isn't caught, and nor is one that was paid on another ticket. If two real loads
match in every cell, the second is refused, so add a column such as the time to tell them apart.

A line that has a bad reading, or too much shrink, is refused for that, and not as a row of totals
or a repeat.

The last line needs no line ending, so a file that's cut short in its last cell can't be noticed.
Dockage of 12 would be read as 1.

A quoted cell can't span lines. Each line of such a note is read by itself, so the load that it
belongs to is refused, and a line inside it that looks like a load is paid.

Files can be joined if they have the same columns in the same order, and each starts on a new line.
The repeated heading is then refused, like any line that isn't a load. Otherwise there's no ticket.

The exit code is 0 if every load was paid, 1 if some were refused, 2 if a bad option or file meant
no ticket, and 3 if the ticket couldn't be written. It's 141 if a pipe was closed early.

## What's proved

For every load and all terms that the program accepts (src/grain.stet):

- The three deductions and the payable weight add up to exactly the loaded weight less the empty
  weight, and the payable weight is never negative or more than that.
- Each deduction is taken once, in the stated order, and is its percentage of what the one before
  left, to the nearest pound. Bushels are the payable weight over the pounds per bushel, to the
  nearest hundredth.
- Grain at or below the standard has no shrink, and is paid the same however dry it is.
- Other things being equal, a lighter, wetter or dirtier load is never paid more.
- The arithmetic of a load never crashes, and refuses it exactly when shrink would be over 100%.

For every file (src/loads.stet):

- The heading is the first line that isn't blank. The file is accepted exactly when it's UTF-8, the
  heading names each of the five columns once, and no later heading with other columns is found. A
  possible load is never mistaken for one. Reading a file never crashes.
- Each later line that isn't blank is read once, in order, and keeps its line number. A blank line
  has only commas, spaces and tabs.
- A line is taken as a load exactly when it can be split into a cell for each heading, has a name,
  and has possible weights, moisture from 1 to 60 and dockage from 0 to 100. The load then has the
  numbers under those headings, unrounded.

These start from a line's cells. Splitting a line into cells and finding a later heading are only
tested.

For every ticket (src/ticket.stet):

- Each line that was read has one place between the terms and the totals, in the file's order. It's
  paid there by the arithmetic above, or else refused, and never both. It's refused exactly when it
  wasn't taken as a load, its shrink would be over 100%, it has one of the four names for totals, or
  an earlier paid line has the same cells. The first of those that applies is the reason.
- No two paid lines have the same cells, and none has one of those names or moisture outside 1 to
  60. A load with no other fault is either paid, or has the same cells as one that is.
- A repeat of an earlier line never changes which lines are paid.
- The loads paid and the loads refused add up to the number of those lines.
- Each total, including the bushels, is the sum of that figure over the paid loads.
- The total deductions and total payable weight add up to the total delivered, and the total payable
  weight is never more than the loads weighed.

These stop at the figures that are handed to the layout. Writing them out is only tested.

For the command (src/main.stet): if it was asked for a ticket and ends with 0 or 1, it has printed
just that ticket, for the bytes that it read and the options as they were parsed. The code is 0
exactly when no load was refused.

The proofs assume that memory doesn't run out, and that Stet's libraries keep their own claims.

## What's checked at run time

A total too large for 64 bits stops the program before it prints anything. That takes over 900
million loads.

## What's only tested

- Splitting a line into cells, with its quotes and spaces, and finding a later heading.
- That a copy of a line that's put above it leaves the totals as they were.
- The layout: the terms, each load's figures and working, the totals, and the wording of refusals.
- Parsing the options, opening the right file, and giving a ticket whenever both are good.
- Repeating refusals on standard error, exit codes 2 and 3, and noticing that output was lost.

One test generates terms and files, with percentages of 4 decimals, and with impossible, malformed,
repeated and blank lines and rows of totals among the loads. It runs each in all six orders, and
compares every word of the ticket and of standard error with separately written arithmetic
(src/main.tests). Others generate files with their columns in any order, quoted or not, and join
them (src/loads.tests), or repeat lines with other quotes and spaces (src/ticket.tests). The scripts
in test/ run the built program on 200,000 loads, on those entered twice, and on a full disk.
