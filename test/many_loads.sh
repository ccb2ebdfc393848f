#!/bin/sh
# Runs a season's worth of the heaviest possible loads through the built program, $PROGRAM.
set -eu

awk 'BEGIN {
  print "load,loaded,empty,moisture,dockage"
  for (i = 1; i <= 200000; i++) print i ",1000000,1,18.5,2"
}' > loads.csv

# It takes about a second. The limit on CPU time is for comparing each line with all those above it,
# which would take minutes.
corn() (
  ulimit -t 30
  "$PROGRAM" "$1" --standard 15 --shrink 1.4 --handling 0.5 --pounds-per-bushel 56 \
    --order dockage,moisture,handling
)

corn loads.csv > ticket

# Each load is 999,999 lb, less 20,000, 48,020 and 4,660, which leaves 927,319 lb or 16,559.27 bu.
cat > expected <<'END'
Total of 200,000 loads
  Delivered       199,999,800,000 lb
  Dockage         4,000,000,000 lb
  Moisture shrink 9,604,000,000 lb
  Handling loss    932,000,000 lb
  Payable weight  185,463,800,000 lb
  Payable bushels 3,311,854,000.00 bu   the sum of the loads' bushels
END
tail -n 7 ticket | diff expected -

# With every load entered again, 200,000 lines below, the totals are the same.
{ cat loads.csv; tail -n +2 loads.csv; } > twice.csv
code=0
corn twice.csv > ticket 2> refusals || code=$?
[ "$code" = 1 ] || { echo "expected exit code 1, but got $code"; exit 1; }

sed '1s/$/, leaving out 200,000 REFUSED/' expected > expected_twice
tail -n 7 ticket | diff expected_twice -
awk 'BEGIN {
  for (i = 1; i <= 200000; i++)
    print "grain-ticket: Load " i " (line " i + 200001 "): this line repeats line " i + 1
}' | cmp - refusals

# With a column of crops the totals are the same too, until the last line names another.
sed '1s/$/,crop/; 2,$s/$/,corn/' loads.csv > crops.csv
corn crops.csv > ticket
tail -n 7 ticket | diff expected -

echo '200001,80000,26000,15,1,soybeans' >> crops.csv
code=0
corn crops.csv > ticket 2> reason || code=$?
[ "$code" = 2 ] || { echo "expected exit code 2, but got $code"; exit 1; }
[ ! -s ticket ] || { echo "expected no ticket"; exit 1; }
grep -qF 'line 2 has crop "corn" and line 200002 has "soybeans"' reason
