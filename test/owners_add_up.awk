# Checks each method's table of owners, in a report whose commas and points have been removed. Every
# row has to add up, and the rows have to come to `balance` in the account and `paid_out` in payouts.
# Both are in pennies.
/^Owner / { inside = 1; held = 0; out = 0; next }
inside && /^Total / {
  if (held != balance) { print "the shares add up to " held ", not " balance; exit 1 }
  if (out != paid_out) { print "the payouts add up to " out ", not " paid_out; exit 1 }
  inside = 0
  tables++
}
inside {
  # A name can have spaces, so count from the end. "Paid out" is there only if there are payouts.
  paid_in = paid_out > 0 ? $(NF - 4) : $(NF - 3)
  had_back = paid_out > 0 ? $(NF - 3) : 0
  if (paid_in != had_back + $(NF - 2) + $(NF - 1) + $NF) {
    print "this row does not add up: " $0
    exit 1
  }
  out += had_back
  held += $(NF - 2)
}
END { if (tables != 3) exit 1 }
