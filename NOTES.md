# Notes

## Open questions for the owner

1. **Should the firm's own money be spent first?** The spec says that the oldest money leaves first,
   or that a withdrawal reduces all present owners, so the firm is treated as one more owner. A
   court that presumes the firm spent its own money first (Re Hallett) would leave clients more.
2. **What does the firm get under the proportional method?** If it shared the remainder by what it
   paid in, a late deposit of its own would restore client money, which the spec forbids. So each
   withdrawal is divided between the firm and the clients as one body, by what each then holds, and
   the clients share what their body ends with.
3. **Whom does a repayment restore?** The spec doesn't say, so it goes to all the clients who are
   short, and can't name one.
4. **Are payouts to clients, sales of assets, present values or overdrafts needed?** The spec has
   none of them. Every withdrawal is either spent or buys an asset, and an asset counts at its cost.
   A statement that overdraws is refused, since a later deposit would have to pay for an earlier
   withdrawal.

## Rules that must always hold

1. Under every method, the shares add up exactly to what remains in the account.
2. Every penny that a client paid in is in the account, in an asset or spent. So nobody recovers
   more than they paid in, or less than nothing.
3. The stakes in an asset add up exactly to what it cost.
4. The rolling method never charges a client for a withdrawal made before their deposit.
5. The firm's deposits restore client money only when they're marked as repayments.
6. Under the rolling method, a withdrawal takes from each owner their proportion of it, to within a
   penny.
