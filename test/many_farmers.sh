#!/bin/sh
# Runs a day of 200,000 loads through the built program, $PROGRAM, with few and many farmers.
set -eu

# Each load is 894.20 bushels at $4.11, or $3,675.16.
cat > expected <<'END'
Total of 200,000 loads
  Amount due      $735,032,000.00
END

# Takes the numbers of farmers, of crops, and of the tickets that they should make.
check_day() (
  awk -v crops="$2" 'BEGIN {
    print "crop,standard,shrink,handling,pounds-per-bushel,order,price,drying"
    for (i = 0; i < crops; i++)
      print "corn " i ",15,1.4,0.5,56,\"dockage,moisture,handling\",4.25,0.04"
  }' > terms.csv
  awk -v farmers="$1" -v crops="$2" 'BEGIN {
    print "load,farmer,crop,loaded,empty,moisture,dockage"
    for (i = 0; i < 200000; i++)
      print i ",Farm " i % farmers ",Corn " i % crops ",80000,26000,18.5,2"
  }' > loads.csv

  # It takes about a second. The limit on CPU time is for searching the loads once for each farmer
  # or crop, which would take minutes.
  ulimit -t 30
  "$PROGRAM" loads.csv --terms terms.csv > day

  tail -n 2 day | diff expected -
  tickets=$(grep -c '^GRAIN TICKET$' day)
  [ "$tickets" = "$3" ] || { echo "expected $3 tickets, but got $tickets"; exit 1; }
)

check_day 1 3 3
check_day 200000 50000 200000

# A step takes 18.2 as 18.5, and each load is entered again in capitals, so the amount is the same.
sed '1s/$/,moisture-step/; 2,$s/$/,0.5/' terms.csv > stepped.csv
{ cat loads.csv; tail -n +2 loads.csv | tr a-z A-Z; } | sed 's/,18\.5,/,18.2,/' > twice.csv
code=0
(ulimit -t 30; "$PROGRAM" twice.csv --terms stepped.csv > day 2> refusals) || code=$?
[ "$code" = 1 ] || { echo "expected exit code 1, but got $code"; exit 1; }

sed '1s/$/, leaving out 200,000 REFUSED/' expected > expected_twice
tail -n 2 day | diff expected_twice -
