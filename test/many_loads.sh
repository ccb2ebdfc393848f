#!/bin/sh
# Runs a season's worth of the heaviest possible loads through the built program, $PROGRAM.
set -eu

awk 'BEGIN {
  print "load,loaded,empty,moisture,dockage"
  for (i = 1; i <= 200000; i++) print i ",1000000,1,18.5,2"
}' > loads.csv

"$PROGRAM" loads.csv --standard 15 --shrink 1.4 --handling 0.5 --pounds-per-bushel 56 \
  --order dockage,moisture,handling > ticket

# Each load is 999,999 lb, less 20,000, 48,020 and 4,660, which leaves 927,319 lb or 16,559.27 bu.
cat > expected <<'END'
Total of 200,000 loads
  Delivered       199,999,800,000 lb
  Dockage         4,000,000,000 lb
  Moisture shrink 9,604,000,000 lb
  Handling loss    932,000,000 lb
  Payable weight  185,463,800,000 lb
  Payable bushels 3,311,854,000.00 bu   the sum of the loads' bushels
END
tail -n 7 ticket | diff expected -
