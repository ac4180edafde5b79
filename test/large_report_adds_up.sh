#!/bin/sh
# Runs the built program, $PROGRAM, on a large statement, and checks the report's own arithmetic,
# first at cost and then with worths.
set -eu

clients=${CLIENTS:-1000}
entries=${ENTRIES:-50000}

# Amounts are in pennies. The balance goes to a file of its own.
awk -v clients="$clients" -v entries="$entries" '
  function add(kind, pennies, name) {
    printf "2024-01-05,%s,%.2f,%s\n", kind, pennies / 100, name
  }
  BEGIN {
    srand(1)
    print "date,kind,amount,name"
    for (i = 0; i < entries; i++) {
      pick = rand()
      pennies = 1 + int(rand() * 1000000)
      if (pick < 0.5 || pennies > balance) add("client deposit", pennies, "client" int(rand() * clients))
      else if (pick < 0.52) add("firm deposit", pennies, "")
      else if (pick < 0.53) add("repayment", pennies, "")
      else {
        if (pick < 0.54) add("purchase", pennies, "asset" int(rand() * 50))
        else add("withdrawal", pennies, "")
        pennies = -pennies
      }
      balance += pennies
    }
    printf "%.0f\n", balance > "balance"
  }' > statement.csv

"$PROGRAM" statement.csv > report.txt

tr -d ',.' < report.txt |
  awk -v balance="$(cat balance)" -v paid_out=0 -f "$(dirname "$0")/owners_add_up.awk"

# A report that can't be written is an error.
code=0
"$PROGRAM" statement.csv > /dev/full 2> err || code=$?
[ "$code" = 3 ] || { echo "expected exit code 3 for a full disk, but got $code"; exit 1; }

# Asset N is now worth N times 20,000.01, so some have lost and some have gained.
set --
for asset in $(seq 0 49); do
  if grep -q ",asset$asset\$" statement.csv; then
    set -- "$@" --worth "asset$asset=$((asset * 20000)).$(printf %02d "$asset")"
  fi
done

"$PROGRAM" "$@" statement.csv > valued.txt

# Under each method, an asset's parts add up to its worth, and nobody recovers more than they paid.
tr -d ',.' < valued.txt | awk -v assets="$(($# / 2))" '
  /^Client +Paid in / { recoveries = 1; next }
  /^Total / { recoveries = 0 }
  recoveries && ($3 > $2 || $4 > $2 || $5 > $2) { print "this is more than is owed: " $0; exit 1 }
  /^Asset / { table++ }
  /^asset/ { parts[table " " substr($1, 6)] += $NF }
  END {
    for (key in parts) {
      split(key, words, " ")
      if (parts[key] != words[2] * 2000001) { print "the parts do not add up for " key; exit 1 }
      checked++
    }
    if (checked == 0 || checked != 3 * assets) exit 1
  }'

# Under each method, a client's recovery and surplus add up to their money in the account and parts.
tr -d ',.' < valued.txt | awk '
  /^(Recovery|Surplus)/ { table = "shown" }
  /^Surplus/ { has_surplus = 1 }
  /^Owner / { table = "owners"; method++ }
  /^client/ && table == "shown" { for (m = 1; m <= 3; m++) gap[m " " $1] += $(NF - 3 + m) }
  /^client/ && table == "owners" { gap[method " " $1] -= $3 }
  /^asset/ && $2 ~ /^client/ { gap[method " " $2] -= $NF }
  END {
    for (key in gap) if (gap[key] != 0) { print "money has dropped out for " key; exit 1 }
    if (!has_surplus) { print "nobody has a surplus to check"; exit 1 }
  }'
