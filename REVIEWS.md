# Reviews

## 2027-01-08, at eae7139

One bug was found, in matching names. None was found in the tracing or in `--worth`.

### What was tried

- 6,000 random statements with every kind of entry, random worths and amounts up to the largest,
  against a separate model in fractions, under all three methods. Every part of a worth, odd penny
  of a part, percentage and recovery agreed with the stakes shown, and no traced figure was three
  pennies from the model's. In runs of 1,500 entries with repayments, the worst was under seven.
- Odd amounts, dates, names and values of `--worth`; stray quotes; line endings; and a statement
  that's empty, doubled, cut short, behind a link or in a pipe.
- Size: 100,000 clients, 20,000 worths, 50,000 assets, 20,000 repayments and a note of a million
  lines, each in a run of its own. The slowest took 16 seconds, and none needed 400 MB.
- The library, from another project.

### Bug: a Turkish name in capitals becomes a second client

    date,kind,amount,name
    2024-01-01,client deposit,100,Yılmaz
    2024-01-01,client deposit,100,Bo
    2024-01-01,withdrawal,100,
    2024-01-01,client deposit,100,YILMAZ
    2024-01-01,payout,100,Yılmaz

**Right:** two clients. `YILMAZ` is `Yılmaz` in capitals, as a bank's export would have it, and
README.md and NOTES.md say that case doesn't count, with no exception. His own money then covers the
payout, and Bo recovers 100.00, 50.00 and 50.00 by the three methods. The program gives that when
the name is spelled one way.

**Seen:** three clients, with no warning. Bo recovers 0.00, 50.00 and 33.33, and Yılmaz is listed as
paid with other owners' money: 100.00 by first in, first out, and 50.00 by rolling.

`İPEK` and `ipek` are two clients too, and `--worth IŞIK=5` is refused for the asset `Işık`. Case
was ignored in the other names tried, such as `Straße` and `STRASSE`, or `ΟΔΟΣ` and `οδος`.

### For the owner to decide

Each of these follows the rules as written, but could hurt a user, and the report gives no warning.

1. **A gain can be in nobody's recovery** (question 1 in NOTES.md). Ann's 100.00 buys shares, and
   then Bo's 100.00 is spent. With `--worth Shares=200`, the recoveries total 100.00 by first in,
   first out and by rolling, and 200.00 by the proportional method. So the methods seem to differ in
   how much there is to recover, and Bo gets nothing while 100.00 is left over.
2. **A repayment can give the firm a gain while a client is short.** Ann's 100.00 buys shares, the
   firm repays 100.00, and that's spent. With `--worth Shares=300`, the firm's part is 300.00 and
   Ann recovers nothing, since the repayment bought her stake at cost.
3. **A worth magnifies a stake's odd penny.** Ann, Bo and Cy each deposit 100,000.00, a company is
   bought for 1.00, and the rest is spent. With `--worth Company=90000`, one recovers 30,600.00 and
   the others 29,700.00. The 30,600.00 is Ann's by rolling, and Cy's by the proportional method.
4. **Names that look alike are two clients,** and aren't put in quotes. `O'Neil` and `O’Neil` are
   the likeliest. `Ann` with and without a trailing blank Braille cell (U+2800) is another.
5. **An unquoted comma in an amount can pass,** if the row also lacks its last cell. Under the
   header `date,kind,name,amount,note`, the row `2024-01-01,client deposit,Ann,1,250.00` is a
   deposit of 1.00.
6. **A file that's cut short can pass,** at the end of a line or inside a row's last cell. There's
   no closing balance to check it against.
7. **The library applies a valuation to another statement's results,** if both have as many assets.
   Ann's 100.00 buys a yacht for 60.00 and a car for 30.00, and the yacht is worth 0. She recovers
   40.00. The same valuation gives 70.00 on a statement that lists the car first. If the numbers of
   assets differ, the program stops. A comment in the source forbids this use.

Two more gaps are as README.md describes them, and the owner has settled both. Stray quotes hid the
line `,client deposit,7,Cy`, and a hundred repayments of 0.01 all went to one client.
