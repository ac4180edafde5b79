#!/bin/sh
# Runs the built program, $PROGRAM, on a statement of 200,000 clients whose own money covers their
# payouts. It takes about a second. If each payout searched the others' money, it would take minutes.
set -eu

awk 'BEGIN {
  print "date,kind,amount,name"
  for (i = 0; i < 200000; i++) {
    print "2024-01-05,client deposit,100,c" i
    if (i >= 100) print "2024-01-05,payout,100,c" (i - 100)
  }
  print "2024-01-05,withdrawal,1000,"
}' > statement.csv

(ulimit -t 10; "$PROGRAM" statement.csv > report.txt) || { echo "failed or ran too long"; exit 1; }
grep -qx 'Remaining in the account: 9,000.00' report.txt
