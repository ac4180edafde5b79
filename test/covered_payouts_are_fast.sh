#!/bin/sh
# Runs the built program, $PROGRAM, on statements of 200,000 clients whose own money covers their
# payouts. Each takes a second or two, wherever that money is in the queue. If a payout's work grew
# with the other money that has come in, it would take about a minute or more.
set -eu

clients=${CLIENTS:-200000}

generate() {
  awk -v shape="$1" -v n="$clients" '
    function add(kind, amount, name) { print "2024-01-05," kind "," amount "," name }
    function deposit(client) { add("client deposit", 100, "c" client); owed[client] += 100 }
    function pay(client, amount) { add("payout", amount, "c" client); owed[client] -= amount }
    BEGIN {
      srand(1)
      print "date,kind,amount,name"
      if (shape == "passing") {
        # Each client is paid in full after a hundred others have come.
        for (i = 0; i < n; i++) { deposit(i); if (i >= 100) pay(i - 100, 100) }
      } else if (shape == "drawn") {
        # Anyone deposits, and anyone is paid some or all of what they have.
        for (i = 0; i < 2 * n; i++) {
          deposit(int(rand() * n))
          client = int(rand() * n)
          if (owed[client] > 0) pay(client, rand() < 0.5 ? owed[client] : 1 + int(rand() * owed[client]))
        }
      } else if (shape == "regular") {
        # One client keeps coming back among all the others, and is paid a little at a time.
        for (i = 1; i < n; i++) { deposit(0); deposit(i) }
        for (i = 1; i < n; i++) pay(0, 99)
      } else {
        # Each client has money at both ends of the queue, and is paid it all, the last one first.
        for (i = 0; i < n; i++) deposit(i)
        if (shape == "repaid") add("purchase", 100 * n, "Flat")
        for (i = 0; i < n; i++) deposit(i)
        if (shape == "repaid") add("repayment", 100 * n, "")
        for (i = n - 1; i > 10; i--) pay(i, 200)
      }
      add("withdrawal", 1000, "")
      for (client in owed) balance += owed[client]
      printf "%.0f\n", balance - 1000 > "balance"
    }' > statement.csv
}

code=0
for shape in passing drawn regular twice repaid; do
  generate "$shape"
  if ! (ulimit -t 15; "$PROGRAM" statement.csv > report.txt); then
    echo "failed or ran too long on $shape"
    code=1
    continue
  fi

  # The balance is right, and no payout was made with other owners' money.
  tr -d ',' < report.txt | awk -v balance="$(cat balance)" '
    NR == 1 && $NF != balance ".00" { exit 1 }
    /^Payouts / { inside = 1 }
    inside && /^Total / { is_covered = $3 == "0.00" && $4 == "0.00"; inside = 0 }
    END { if (!is_covered) exit 1 }' || { echo "the report is wrong on $shape"; code=1; }
done

exit "$code"
