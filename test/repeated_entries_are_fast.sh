#!/bin/sh
# Runs the built program, $PROGRAM, on statements that repeat the same two entries. Each takes about
# a second at most. If an entry's work grew with every client's stake in every asset so far, it
# would take minutes.
set -eu

run() {
  awk -v outgoing="$1" -v incoming="$2" 'BEGIN {
    print "date,kind,amount,name"
    for (i = 0; i < 100; i++) print "2024-01-05,client deposit,100000,client" i
    for (i = 0; i < 10000; i++) {
      entry = outgoing
      sub(/#/, i, entry)
      print "2024-01-05," entry
      print "2024-01-05," incoming
    }
  }' > statement.csv

  (ulimit -t 20; "$PROGRAM" statement.csv > report.txt) ||
    { echo "failed or ran too long on '$1' and '$2'"; exit 1; }
}

# A # stands for the round's number, and so makes a new asset each time.
for outgoing in "withdrawal,0.10," "purchase,0.10,Flat" "purchase,0.10,asset#"; do
  for incoming in "client deposit,0.10,client0" "firm deposit,0.10," \
    "repayment,0.05," "repayment,0.10," "repayment,0.20,"; do
    run "$outgoing" "$incoming"
  done
done
