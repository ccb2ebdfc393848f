# Grain shrink ticket calculator

This command is for the scale clerk at a grain elevator. It reads a file of truckloads, and prints a
ticket with the bushels payable on each. The ticket shows its working, so a farmer can check it by
hand. The command can also settle a whole day in dollars, by farmer and crop.

A truck's loaded weight less its empty weight is the grain delivered. Three deductions follow:

- **Dockage** is the share of the load that's chaff and other foreign matter.
- **Moisture shrink** takes a percentage for each point of moisture above the buyer's standard.
  Drier grain loses nothing to shrink, and earns nothing extra.
- **Handling loss** is a fixed percentage that allows for spills and dust.

You state their order, and each comes off the weight that the one before left.

## Getting one ticket

Put the loads in a CSV file, one on each line. Weights are whole pounds, and moisture and dockage
are percentages. The headings may be in any order and any case, and you may add other columns. This
is examples/loads.csv:

    load,loaded,empty,moisture,dockage
    101,80000,26000,18.5,2
    102,61240,24180,13.9,0.8

Build the program. Then give it the file, or `-` for standard input, and the buyer's terms:

    stet build
    tmp/main examples/loads.csv --standard 15 --shrink 1.4 --handling 0.5 \
      --pounds-per-bushel 56 --order dockage,moisture,handling

All five options are required. These say that the standard moisture is 15%, that shrink is 1.4% for
each point above it, that handling loss is 0.5%, and that a bushel is 56 pounds.

The ticket begins with the terms and ends with totals. Between them, each load looks like this:

    Load 101 (line 2)
      Moisture 18.5%, dockage 2%
      Loaded                80,000 lb
      Empty                 26,000 lb
      Delivered             54,000 lb
      Dockage                1,080 lb   2% of 54,000
      Moisture shrink        2,593 lb   4.9% of 52,920 (3.5 over x 1.4%)
      Handling loss            252 lb   0.5% of 50,327
      Payable weight        50,075 lb
      Payable bushels       894.20 bu   50,075 / 56

Each deduction is rounded to the nearest pound before it's subtracted, and bushels to the nearest
hundredth. Halves go up. Each total is the sum of the printed figures.

If the buyer charges moisture in steps, add `--moisture-step` with 0.1, 0.25, 0.5 or 1. Each reading
is then rounded up to a multiple of the step, and charged at that figure. The ticket names the step,
and shows both figures, as in `Moisture 18.2% (taken as 18.5%)`.

A line that can't be paid, such as a load with an impossible reading, is marked `REFUSED` and left
out of the totals. The reason is on the ticket and on standard error, and the other loads are still
paid.

The exit code is 0 if every load was paid, 1 if some were refused, 2 if a bad option or file meant
no ticket, and 3 if the ticket couldn't be written. It's 141 if a pipe was closed early.

## Settling a day

A day's file also names each load's farmer and crop. This is examples/day.csv:

    load,farmer,crop,loaded,empty,moisture,dockage
    101,Hill Farm,corn,80000,26000,18.5,2
    102,Creek Farm,corn,61240,24180,13.9,0.8
    103,Hill Farm,soybeans,80000,26000,15,1

A second file has each crop's terms. Its price is in dollars a bushel, and drying is what comes off
that price for each point of moisture above the standard. You may add a `moisture-step` column, and
leave it empty for a crop that has no step. This is examples/terms.csv:

    crop,standard,shrink,handling,pounds-per-bushel,order,price,drying
    corn,15,1.4,0.5,56,"dockage,moisture,handling",4.25,0.04
    soybeans,13,1.5,0,60,"moisture,dockage,handling",10.1,0.055
    wheat,13.5,1.2,0.25,60,"dockage,handling,moisture",6,0

Give that file in place of the options:

    tmp/main examples/day.csv --terms examples/terms.csv

Each farmer gets a ticket for each of their crops, and each paid load ends with its amount:

      Amount due         $3,675.16      894.20 x $4.11 ($4.25 less 3.5 over x $0.04)

Drying is charged in proportion, on the same moisture as shrink. The price that's left is never
rounded, and never below 0. The amount is the printed bushels times that price, to the nearest cent,
with halves going up.

After the tickets, `NOT ON ANY TICKET` refuses any lines that belong on none. `DAY SUMMARY` comes
last, with each crop's bushels and amount, each farmer's amount and the day's. A form feed puts each
part on its own page. This day ends:

    Farmer Hill Farm, 2 loads
      Amount due        $12,309.22

    Farmer Creek Farm, 1 load
      Amount due         $2,776.14

    Total of 3 loads
      Amount due        $15,085.36

## Limits

NOTES.md has the finer rules, such as how numbers may be written.

### What's refused

A line is refused for the first of these that applies:

1. It has an impossible reading. Weights have to be whole pounds from 1 to 1,000,000, with the
   loaded weight above the empty one. Moisture has to be from 1 to 60 as written, so a spreadsheet's
   0.185 for 18.5% is refused. Dockage has to be from 0 to 100. None may be missing.
2. Its moisture is so high, after any step, that the shrink would be more than 100%.
3. It's a row of totals: its whole name is `total`, `totals`, `subtotal` or `grand total`, in any
   case. A name such as `Total Ag 7` is paid.
4. It's a repeat: every cell, in extra columns too, has the same text as on an earlier line that was
   paid, however far above. Quotes and spaces around a cell don't count, and with `--terms`, nor
   does the case of the farmer or crop. Two loads may share a name. If two real loads could match in
   every cell, add a column such as the time to tell them apart.

In a day, a line is on no ticket if it can't be split or has the wrong number of cells, has no
farmer, has one of the four names for totals as its farmer, or has a crop with no terms. The first
of those that applies is the reason.

### What gives no output

- **A bad term.** Shrink and handling are from 0 to 100, and the pounds per bushel are above 0. The
  standard is from 1 to 100, or 0 for buying dry matter. Anything between is an error, since a
  spreadsheet may save 15% as 0.15. `--terms` can't be `-`, or be given with any of the five options
  or `--moisture-step`.
- **A bad line in the file of terms,** even if no load has its crop. Each term has its option's
  limits, and a percentage may end in %. Price and drying are from 0 to 100 with up to 4 decimals,
  and may begin with $. An empty or repeated crop is bad. So is any heading but `moisture-step` that
  has `step` in it, in any case. Other extra columns are ignored.
- **Two crops without `--terms`.** The five options are one crop's terms, so two loads that would be
  paid can't name different crops in a column headed `crop`. The case of A to Z doesn't count, and
  an empty cell names no crop.
- **Joined files whose headings differ.** Files can be joined if each starts on a new line, and
  their headings match in every cell, in extra columns too. The case of A to Z, a byte-order mark,
  and the quotes and spaces that a cell may have don't count. The repeated heading is then refused,
  like any line that isn't a load. A later heading that can't be split gives no output either, as
  with the spaces outside the quotes of `"load", "loaded", …`.
- **A bad load whose note lists three of the columns' usual names.** It can be taken for a later
  heading.
- **A total too large for 64 bits,** which is checked as the program runs. That takes over 900
  million loads, or with `--terms`, over 9 million that are each worth the most possible, $10
  billion.

### What isn't caught

- **A wrong number that's possible is believed.** Moisture of 1.85 that was meant as 18.5 is paid as
  dry grain, and dockage of 0.02 that was meant as 2% is taken as 0.02%. Shrink or handling that's
  given as a fraction is believed too, and so is drying that's given in cents.
- **A row of totals under another name is paid,** such as `Total:`, `Sum` or `Monday total`. So is
  one with `Total` under any column but `load`, or `farmer` with `--terms`.
- **A load that's entered again with any change is paid twice,** even for `2` against `2.0`, or
  without `--terms`, `Ann` against `ANN`. So is a load that was paid on another ticket.
- **Any text is a farmer,** even ditto marks or `#N/A`. Farmers and crops match whatever the case of
  A to Z, but any other difference makes another farmer, as with `Hill Farms` for `Hill Farm`, or
  `JOSÉ` for `José`. With a no-break space or a separate accent, the two can even print alike.
- **Without `--terms`, a ticket names no farmer or crop.** Several farmers may share it, and nothing
  checks that the options are the right crop's.
- **A misspelled `moisture-step` heading means no step** if it no longer has `step` in it.
- **A file that was cut, or is still being saved, may be read short,** whether it's the loads or the
  terms. The last line needs no line ending, so dockage of 12 could even be read as 1.
- **A quoted cell can't span lines.** Each line of such a note is read by itself, so the load that
  it belongs to is refused, and a line inside it that looks like a load is paid.
- **A later heading with fewer than three of the usual names isn't noticed,** so its loads are read
  under the first. A name doesn't count if it's stuck to a word that ended the file above.

### What may surprise you

- A step never carries dry grain over the standard. With a standard of 15.5 and a step of 1, a
  reading of 15.2 stays 15.2 and has no shrink or drying, while 15.6 is taken as 16. The ticket says
  that moisture is rounded up, and doesn't explain this exception.
- A farmer gets a ticket for a crop even if all its lines are refused. Farmers are ordered and
  spelled by their first line that's on a ticket, and crops as in the terms.
- The whole file is held in memory. 200,000 loads take about a second. If each has its own farmer,
  they take up to about 1.6 seconds and 550 MB.

## What's proved

`stet prove` proves these for every input. The proofs begin after a line has been split into cells,
and end at the figures that are handed to the layout. They assume that memory doesn't run out, and
that Stet's libraries keep their own claims.

- **A ticket adds up.** The deductions and the payable weight add back to exactly what was
  delivered, and the payable weight is never negative. Each total is the sum over the paid loads.
- **A load is worked as described above.** Each deduction is taken once, in the stated order, from
  what the one before left. Moisture steps, pounds, bushels, the price and the amount follow their
  rules, and a price changes no pounds or bushels.
- **Worse grain never pays better.** A lighter, wetter or dirtier load is never paid more, in
  bushels or dollars. Grain at or below the standard has no shrink, with or without a step, and is
  paid the same however dry it is.
- **Loads are read as they were written.** A line is a load exactly when it has a cell for each
  heading, a name and possible readings. Its numbers, its crop and a day's farmer are the ones under
  their headings.
- **A file of loads is accepted exactly when it should be.** It has to be UTF-8 and name each needed
  column once, and each later heading that's found has to match the first. A possible load is never
  taken for a heading.
- **Terms are read as they were written.** In an accepted file, each line that isn't blank gives a
  crop, with the name, numbers and step under its headings. No two crops share a name, no standard
  is above 0 and below 1, and no heading but `moisture-step` has `step` in it.
- **No line is lost.** Each of a ticket's lines that isn't blank appears once, in order, with its
  number. It's refused exactly when it isn't a load, has too much shrink, is named as totals or
  repeats a paid line, and the first of those is the reason.
- **No line is paid twice.** A repeat has the same text in each cell, apart from the case of a day's
  farmer and crop. Repeating an earlier line never changes which lines are paid.
- **A ticket is for one crop.** Without `--terms`, no two paid loads differ in a `crop` column that
  both fill, or in the first crop that they name. A line with a fault of its own never stops a
  ticket for its crop.
- **A day's lines go to the right tickets.** A ticket has all the lines of one farmer and crop, and
  no others. It's worked on that crop's terms, and printed once. A line is on no ticket only for the
  reasons above, and there are as many refusals after the tickets as such lines.
- **A day adds up.** Its amount is the sum over its farmers, over its crops and over its paid loads.
  The amount for each name in the summary is the sum over the tickets with that name.
- **The command prints what was worked out.** If it was asked for a ticket or a day, and ends with 0
  or 1, it has printed just that, for the bytes that it read and the options as they were parsed.
  The code is 0 exactly when no load was refused.
- **Reading either file never crashes,** and nor does the arithmetic of a load.

## What's only tested

- **Reading lines.** Tests cover splitting a line into cells, with its quotes and spaces, finding a
  later heading, and dropping a byte-order mark from its cells.
- **Reading terms.** They cover parsing the options, accepting good terms, the four steps that are
  allowed, the order of deductions, and that `--standard` refuses a fraction.
- **Repeats.** They check that a copy of a line that's put above it leaves the totals as they were.
- **The layout.** They cover the terms, each load's figures and working, the totals, the wording of
  refusals, the titles and reasons under `NOT ON ANY TICKET`, and the summary's layout, bushels and
  counts of loads.
- **Names.** They cover the farmer and crop at the top of each ticket, their order and spelling, and
  that a farmer who's `Ann` for one crop and `ANN` for another gets one amount in the summary.
- **The command.** They cover opening the right file, giving a ticket whenever the input is good,
  which lines are named when there's none, repeating refusals on standard error, exit codes 2, 3 and
  141, and noticing that output was lost.

`stet test --scripts` runs them all. src/ticket_model.tests and src/day_model.tests generate terms
and files, with bad and repeated lines among the loads, and compare every word that's printed with
separate arithmetic. The scripts in test/ run the built program on 200,000 loads, on 200,000 farmers
and on a full disk.

Those models and the claims' spec functions are written apart from the code on purpose. Never merge
one with the code that it checks, since one slip would then change both.
