# Grain shrink ticket calculator

Turns truck scale weights into payable bushels. It takes dockage, moisture shrink and handling loss
in the order that you state, and prints the working, so a farmer can check the ticket by hand.

## Running it

Put the loads in a CSV file, one on each line, as in examples/loads.csv. Weights are whole pounds,
and moisture and dockage are percentages.

    load,loaded,empty,moisture,dockage
    101,80000,26000,18.5,2
    102,61240,24180,13.9,0.8

Build the program, and give it the file (or `-` for standard input) and the buyer's terms. All five
options are required. `--shrink` is the percentage taken for each point above the standard.

    stet build
    tmp/main examples/loads.csv --standard 15 --shrink 1.4 --handling 0.5 \
      --pounds-per-bushel 56 --order dockage,moisture,handling

The ticket begins with the terms and ends with totals. Between them, each load looks like this:

    Load 101 (line 2)
      Moisture 18.5%, dockage 2%
      Loaded                80,000 lb
      Empty                 26,000 lb
      Delivered             54,000 lb
      Dockage                1,080 lb   2% of 54,000
      Moisture shrink        2,593 lb   4.9% of 52,920 (3.5 over x 1.4%)
      Handling loss            252 lb   0.5% of 50,327
      Payable weight        50,075 lb
      Payable bushels       894.20 bu   50,075 / 56

Each deduction is rounded to the nearest pound before it's subtracted, and bushels to the nearest
hundredth. Halves go up.

A load with an impossible reading is marked REFUSED, with the reason, and left out of the totals.
The other loads are still paid. These are impossible:

- a weight that isn't whole pounds from 1 to 1,000,000, or a loaded weight not above the empty one
- moisture or dockage that's missing, or outside 0 to 100
- moisture so high that the shrink would be more than 100%

The exit code is 0 if every load was paid, 1 if some were refused, 2 if a bad option or file meant
no ticket, and 3 if the ticket couldn't be written.

## What's proved

For every load and all terms that the program accepts (src/grain.stet):

- The three deductions and the payable weight add up to exactly the loaded weight less the empty
  weight, and the payable weight is never negative or more than that.
- Each deduction is taken once, in the stated order, and is its percentage of what the one before
  left, to the nearest pound. Bushels are the payable weight over the pounds per bushel, to the
  nearest hundredth.
- Grain at or below the standard has no shrink, and is paid just as if it were at the standard.
- Other things being equal, a lighter, wetter or dirtier load is never paid more.
- The arithmetic of a load never crashes, and refuses it only if shrink would be more than 100%.

The total deductions and total payable weight also add up to the total delivered (src/ticket.stet).

## What's only tested

Reading the options and the file, refusing impossible readings, giving every load its place on the
ticket and in the totals, and printing the figures. One test reads the printed figures of generated
tickets, in all six orders, and compares them with separately written arithmetic.
