#!/bin/sh
# Runs each command on a fishery far larger than a real one, and checks the three rules of the spec
# on what's printed. Pass a number of holders to try another size.
set -eu
holders=${1:-50000}
mkdir big

awk -v holders="$holders" 'BEGIN {
  print "season,allowable_catch_kg,reserve_kg,carryover_percent\n2027,2000000011,5000000,10" > "big/season.csv"
  print "form,factor\nf0,1\nf1,1.25\nf2,2.5" > "big/factors.csv"
  print "group,cap_percent" > "big/groups.csv"
  print "holder,group,shares" > "big/holders.csv"
  print "season,holder,allocation_kg,owed_kg" > "big/last_season.csv"
  print "season,holder,form,weight_kg" > "big/landings.csv"

  # Half of the holders are in one group, and the rest are in groups of two, with tight caps.
  print "g0,30" > "big/groups.csv"
  for (g = 1; g <= holders / 4; g++) printf "g%d,%.4f\n", g, (200 + g % 400) / holders > "big/groups.csv"
  for (h = 0; h < holders; h++) {
    printf "h%d,g%d,%d.%d\n", h, h % 2 ? int(h / 4) + 1 : 0, h * 7919 % 1000, h > "big/holders.csv"
    printf "2026,h%d,%d,%d\n", h, h * 31 % 90000, h % 5 ? 0 : 20000 > "big/last_season.csv"
    for (n = 0; n < 20; n++) printf "2026,h%d,f%d,%d\n", h, n % 3, (h + n) % 700 * 4 > "big/landings.csv"
  }
}'

# The landings have to add up to the register's total, to the gram.
total=$(awk -F, 'NR > 1 { kg += $4 } END { printf "%.0f", kg }' big/landings.csv)
mv big/season.csv terms.csv
enter_total() { sed "1s/$/,total_weight_kg/; 2s/$/,$1/" terms.csv > big/season.csv; }
enter_total "$total.001"
code=0
"$PROGRAM" summary big 2> err || code=$?
[ "$code" = 1 ]
grep -q "landings.csv: weight_kg adds up to $total, but" err
enter_total "$total"

"$PROGRAM" summary big > summary
grep -q 'held at its cap in round 3' summary
"$PROGRAM" statements big > statements
[ "$(grep -c '^Quota statement' statements)" = "$holders" ]
"$PROGRAM" balances big > balances.csv

reserve=$(tr -d , < summary | awk '/^Reserve/ { kg += $NF } END { printf "%.0f", kg }')
awk -F, -v reserve="$reserve" -v holders="$holders" '
  function refuse(why) { print why; failed = 1 }
  FNR == 1 { next }
  FILENAME ~ /groups/ { cap[$1] = 2000000011 * $2 / 100 }
  FILENAME ~ /holders/ { group[$1] = $2 }
  FILENAME ~ /factors/ { factor[$1] = $2 }
  FILENAME ~ /last_season/ { over[$2] = $4 - $3 }
  FILENAME ~ /landings/ { over[$2] += $4 * factor[$3] }
  FILENAME ~ /balances/ {
    rows++; total += $3; base[group[$2]] += $3
    if ($5 + $7 != (over[$2] > 0 ? over[$2] : 0)) refuse($2 ": the overrun has changed")
  }
  END {
    if (rows != holders) refuse("a holder is missing")
    if (total + reserve != 2000000011) refuse("the catch does not add up")
    for (g in base) if (base[g] > cap[g]) refuse(g " is over its cap")
    exit failed
  }' big/groups.csv big/holders.csv big/factors.csv big/last_season.csv big/landings.csv balances.csv

# Each holder leases all of their allocation, in four parts, to the next. Each who then has an
# overrun hands all of it to h1. The bases mustn't move, and no kilogram may be made or lost.
"$PROGRAM" settlement big > before.csv
awk -F, -v holders="$holders" '
  NR > 1 { h = substr($2, 2); allocation[h] = $3; used[h] = $6 + $7 }
  END {
    print "season,kind,from_holder,to_holder,amount_kg"
    for (h = 0; h < holders; h++) {
      for (n = 0; n < 4; n++) {
        kg = int((allocation[h] + n) / 4)
        if (kg > 0) printf "2026,lease,h%d,h%d,%d\n", h, (h + 1) % holders, kg
      }

      overrun = used[h] - allocation[(h + holders - 1) % holders]
      if (overrun > 0 && h != 1) printf "2026,debt,h%d,h1,%d\n", h, overrun
    }
  }' before.csv > big/transfers.csv

"$PROGRAM" settlement big > after.csv
"$PROGRAM" balances big > traded.csv
[ "$(cut -d, -f2,3 traded.csv | cksum)" = "$(cut -d, -f2,3 balances.csv | cksum)" ]
awk -F, '
  function refuse(why) { print why; failed = 1 }
  FNR == 1 { next }
  FILENAME ~ /before/ { balance += $11 - $10; allocation += $3 }
  FILENAME ~ /after/ {
    balance -= $11 - $10; carryover += $12
    if ($5 != $3) refuse($2 ": a lease is missing")
    if (($10 > 0) != ($2 == "h1")) refuse($2 ": the overrun is with the wrong holder")
  }
  END {
    if (balance != 0) refuse("the balances have changed")
    if (carryover * 10 > allocation) refuse("too much is carried over")
    exit failed
  }' before.csv after.csv

# After those transfers only h1 has an overrun, so every tenth holder can sell up and be closed.
# That takes away their rows, and changes no figure in the others but the total of allocations.
awk -F, -v OFS=, 'NR > 1 && substr($1, 2) % 10 == 0 { $3 = 0 } { print }' big/holders.csv > sold.csv
cp sold.csv big/holders.csv
"$PROGRAM" balances big > unmarked.csv
awk -F, '{ print $0 "," (NR == 1 ? "closed" : substr($1, 2) % 10 ? "" : "yes") }' sold.csv > big/holders.csv
"$PROGRAM" balances big > closed.csv
[ "$(cut -d, -f1-7,9 closed.csv | cksum)" = "$(grep -v '^2027,h[0-9]*0,' unmarked.csv | cut -d, -f1-7,9 | cksum)" ]
