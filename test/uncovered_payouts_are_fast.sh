#!/bin/sh
# Runs the built program, $PROGRAM, on statements of 100,000 entries for 2,000 clients, in which
# payouts are as common as deposits, and many need other owners' money. Each takes seconds. It also
# checks the report's own arithmetic.
set -eu

# Amounts are in pennies. The balance and the total paid out go to a file of their own.
generate() {
  awk -v shape="$1" -v assets="$2" '
    function add(kind, pennies, name) {
      printf "2024-01-05,%s,%.2f,%s\n", kind, pennies / 100, name
      balance += kind ~ /deposit|repayment/ ? pennies : -pennies
      entries++
    }
    function deposit(client, pennies) {
      add("client deposit", pennies, "client" client)
      owed[client] += pennies
    }
    function pay(client, pennies) {
      if (pennies > owed[client]) pennies = owed[client]
      if (pennies > balance) pennies = balance
      if (pennies == 0) return
      add("payout", pennies, "client" client)
      owed[client] -= pennies
      paid += pennies
    }
    function misuse(pennies) {
      if (rand() < 0.1 || pennies > balance) add(rand() < 0.5 ? "repayment" : "firm deposit", pennies, "")
      else if (rand() < 0.2) add("purchase", pennies, "asset" int(rand() * assets))
      else add("withdrawal", pennies, "")
    }
    function amount() { return 1 + int(rand() * 1000000) }
    BEGIN {
      srand(1)
      print "date,kind,amount,name"
      for (round = 0; entries < 100000; round++) {
        if (shape == "late") {
          # The queue is at its longest before anyone is paid.
          if (round < 49000) deposit(round % 2000, amount())
          else pay(1999 - round % 2000, amount())
        } else if (shape == "mixed") {
          deposit(int(rand() * 2000), amount())
          pay(int(rand() * 2000), amount())
        } else {
          # Each client is paid in full after a hundred others have come.
          deposit(round % 2000, amount())
          pay((round + 1900) % 2000, balance)
        }
        if (rand() < 0.1) misuse(1 + int(amount() / 10))
      }
      printf "%.0f %.0f\n", balance, paid > "totals"
    }' > statement.csv
}

run() {
  generate "$@"
  (ulimit -t 60; "$PROGRAM" statement.csv > report.txt) ||
    { echo "failed or ran too long on $*"; exit 1; }

  read -r balance paid < totals
  tr -d ',.' < report.txt |
    awk -v balance="$balance" -v paid_out="$paid" -f "$(dirname "$0")/owners_add_up.awk"
}

run late 5
run mixed 5
run passing 50
