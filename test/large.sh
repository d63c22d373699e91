#!/bin/sh
# Runs each command on a fishery far larger than a real one, and checks the three rules of the spec
# on what's printed. Pass a number of holders to try another size.
set -eu
holders=${1:-50000}
mkdir big

awk -v holders="$holders" 'BEGIN {
  print "season,allowable_catch_kg,reserve_kg,carryover_percent\n2027,2000000011,5000000,10" > "big/season.csv"
  print "form,factor\nf0,1\nf1,1.25\nf2,2.5" > "big/factors.csv"
  print "group,cap_percent" > "big/groups.csv"
  print "holder,group,shares" > "big/holders.csv"
  print "season,holder,allocation_kg,owed_kg" > "big/last_season.csv"
  print "season,holder,form,weight_kg" > "big/landings.csv"

  # Half of the holders are in one group, and the rest are in groups of two, with tight caps.
  print "g0,30" > "big/groups.csv"
  for (g = 1; g <= holders / 4; g++) printf "g%d,%.4f\n", g, (200 + g % 400) / holders > "big/groups.csv"
  for (h = 0; h < holders; h++) {
    printf "h%d,g%d,%d.%d\n", h, h % 2 ? int(h / 4) + 1 : 0, h * 7919 % 1000, h > "big/holders.csv"
    printf "2026,h%d,%d,%d\n", h, h * 31 % 90000, h % 5 ? 0 : 20000 > "big/last_season.csv"
    for (n = 0; n < 20; n++) printf "2026,h%d,f%d,%d\n", h, n % 3, (h + n) % 700 * 4 > "big/landings.csv"
  }
}'

"$PROGRAM" summary big > summary
grep -q 'held at its cap in round 3' summary
"$PROGRAM" statements big > statements
[ "$(grep -c '^Quota statement' statements)" = "$holders" ]
"$PROGRAM" balances big > balances.csv

reserve=$(tr -d , < summary | awk '/^Reserve/ { kg += $NF } END { printf "%.0f", kg }')
awk -F, -v reserve="$reserve" -v holders="$holders" '
  function refuse(why) { print why; failed = 1 }
  FNR == 1 { next }
  FILENAME ~ /groups/ { cap[$1] = 2000000011 * $2 / 100 }
  FILENAME ~ /holders/ { group[$1] = $2 }
  FILENAME ~ /factors/ { factor[$1] = $2 }
  FILENAME ~ /last_season/ { over[$2] = $4 - $3 }
  FILENAME ~ /landings/ { over[$2] += $4 * factor[$3] }
  FILENAME ~ /balances/ {
    rows++; total += $3; base[group[$2]] += $3
    if ($5 + $7 != (over[$2] > 0 ? over[$2] : 0)) refuse($2 ": the overrun has changed")
  }
  END {
    if (rows != holders) refuse("a holder is missing")
    if (total + reserve != 2000000011) refuse("the catch does not add up")
    for (g in base) if (base[g] > cap[g]) refuse(g " is over its cap")
    exit failed
  }' big/groups.csv big/holders.csv big/factors.csv big/last_season.csv big/landings.csv balances.csv
