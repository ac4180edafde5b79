#!/bin/sh
# Runs the built program, $PROGRAM, on a large statement, and checks the report's own arithmetic.
set -eu

clients=${CLIENTS:-1000}
entries=${ENTRIES:-50000}

# Amounts are in pennies. The balance goes to a file of its own.
awk -v clients="$clients" -v entries="$entries" '
  function add(kind, pennies, name) {
    printf "2024-01-05,%s,%.2f,%s\n", kind, pennies / 100, name
  }
  BEGIN {
    srand(1)
    print "date,kind,amount,name"
    for (i = 0; i < entries; i++) {
      pick = rand()
      pennies = 1 + int(rand() * 1000000)
      if (pick < 0.5 || pennies > balance) add("client deposit", pennies, "client" int(rand() * clients))
      else if (pick < 0.52) add("firm deposit", pennies, "")
      else if (pick < 0.53) add("repayment", pennies, "")
      else {
        if (pick < 0.54) add("purchase", pennies, "asset" int(rand() * 50))
        else add("withdrawal", pennies, "")
        pennies = -pennies
      }
      balance += pennies
    }
    printf "%.0f\n", balance > "balance"
  }' > statement.csv

"$PROGRAM" statement.csv > report.txt

# In each method's table, every row adds up, and the rows' money in the account is the balance.
tr -d ',.' < report.txt | awk -v balance="$(cat balance)" '
  /^Owner / { inside = 1; held = 0; next }
  inside && /^Total / {
    if (held != balance) { print "the shares add up to " held ", not " balance; exit 1 }
    inside = 0
    tables++
  }
  inside {
    if ($(NF - 3) != $(NF - 2) + $(NF - 1) + $NF) { print "this row does not add up: " $0; exit 1 }
    held += $(NF - 2)
  }
  END { if (tables != 3) exit 1 }'

code=0
"$PROGRAM" statement.csv > /dev/full 2> err || code=$?
[ "$code" = 3 ] || { echo "expected exit code 3 for a full disk, but got $code"; exit 1; }
