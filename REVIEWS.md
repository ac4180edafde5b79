# Reviews

## 2027-01-08, at eae7139

One bug was found, in matching names. None was found in the tracing or in `--worth`.

### What was tried

- 6,000 random statements with every kind of entry, random worths and amounts up to the largest,
  against a separate model in fractions, under all three methods. Every part of a worth, odd penny
  of a part, percentage and recovery agreed with the stakes shown, and no traced figure was three
  pennies from the model's. In runs of 1,500 entries with repayments, the worst was under seven.
- Odd amounts, dates, names and values of `--worth`; stray quotes; line endings; and a statement
  that's empty, doubled, cut short, behind a link or in a pipe.
- Size: 100,000 clients, 20,000 worths, 50,000 assets, 20,000 repayments and a note of a million
  lines, each in a run of its own. The slowest took 16 seconds, and none needed 400 MB.
- The library, from another project.

### Bug: a Turkish name in capitals becomes a second client

    date,kind,amount,name
    2024-01-01,client deposit,100,Yılmaz
    2024-01-01,client deposit,100,Bo
    2024-01-01,withdrawal,100,
    2024-01-01,client deposit,100,YILMAZ
    2024-01-01,payout,100,Yılmaz

**Right:** two clients. `YILMAZ` is `Yılmaz` in capitals, as a bank's export would have it, and
README.md and NOTES.md say that case doesn't count, with no exception. His own money then covers the
payout, and Bo recovers 100.00, 50.00 and 50.00 by the three methods. The program gives that when
the name is spelled one way.

**Seen:** three clients, with no warning. Bo recovers 0.00, 50.00 and 33.33, and Yılmaz is listed as
paid with other owners' money: 100.00 by first in, first out, and 50.00 by rolling.

`İPEK` and `ipek` are two clients too, and `--worth IŞIK=5` is refused for the asset `Işık`. Case
was ignored in the other names tried, such as `Straße` and `STRASSE`, or `ΟΔΟΣ` and `οδος`.

### For the owner to decide

Each of these follows the rules as written, but could hurt a user, and the report gives no warning.

1. **A gain can be in nobody's recovery** (question 1 in NOTES.md). Ann's 100.00 buys shares, and
   then Bo's 100.00 is spent. With `--worth Shares=200`, the recoveries total 100.00 by first in,
   first out and by rolling, and 200.00 by the proportional method. So the methods seem to differ in
   how much there is to recover, and Bo gets nothing while 100.00 is left over.
2. **A repayment can give the firm a gain while a client is short.** Ann's 100.00 buys shares, the
   firm repays 100.00, and that's spent. With `--worth Shares=300`, the firm's part is 300.00 and
   Ann recovers nothing, since the repayment bought her stake at cost.
3. **A worth magnifies a stake's odd penny.** Ann, Bo and Cy each deposit 100,000.00, a company is
   bought for 1.00, and the rest is spent. With `--worth Company=90000`, one recovers 30,600.00 and
   the others 29,700.00. The 30,600.00 is Ann's by rolling, and Cy's by the proportional method.
4. **Names that look alike are two clients,** and aren't put in quotes. `O'Neil` and `O’Neil` are
   the likeliest. `Ann` with and without a trailing blank Braille cell (U+2800) is another.
5. **An unquoted comma in an amount can pass,** if the row also lacks its last cell. Under the
   header `date,kind,name,amount,note`, the row `2024-01-01,client deposit,Ann,1,250.00` is a
   deposit of 1.00.
6. **A file that's cut short can pass,** at the end of a line or inside a row's last cell. There's
   no closing balance to check it against.
7. **The library applies a valuation to another statement's results,** if both have as many assets.
   Ann's 100.00 buys a yacht for 60.00 and a car for 30.00, and the yacht is worth 0. She recovers
   40.00. The same valuation gives 70.00 on a statement that lists the car first. If the numbers of
   assets differ, the program stops. A comment in the source forbids this use.

Two more gaps are as README.md describes them, and the owner has settled both. Stray quotes hid the
line `,client deposit,7,Cy`, and a hundred repayments of 0.01 all went to one client.

## 2027-01-08, second review, at f368a4f

Two bugs were found: stray quotes can lose or change a good entry, and payouts can be slow. None was
found in the figures that are traced from a statement once it's read. The bug above is still there.

### What was tried

This review looked where the one above didn't.

- Stray quotes under all 120 orders of five columns, and beside a real note of several lines. The
  lines that messages name, after blank lines and such notes.
- 3,000 short statements, and 2,000 that repeat a few entries 300 times, against a separate model to
  50 digits: the account, spent money, each stake, and payouts made with others' money. Only case 4,
  below, was more than two pennies out. Each report was also byte for byte the one from before
  `--worth` (ac20586).
- Up to 300,000 clients who each come once, 10,000 repayments to 10,000 clients, and payouts from
  behind 2,000 repayments.
- Greek, Hebrew, Japanese and German names, and names with control characters. UTF-16, a folder as
  the statement, closed input and output, the report piped back in, and ways of placing `--worth`.

### Bug 1: stray quotes lose or change an entry that has a good date and kind

README.md says of two stray quotes: "That's refused if it hides a line with a date and a kind." By
NOTES.md's rules 7 and 10, an entry's money goes to the client that it names, and a row is traced or
refused. The owner has accepted only that a line *without* a good date or kind can be left out.

**(a) Every entry is good.** The notes are ditto marks, and one address runs over two lines.

    date,address,kind,amount,name,note
    2024-01-05,"Flat 1
    The Mews",client deposit,500,Ann,"
    2024-01-06,High St,client deposit,600,Bo,"

**Right:** refused, as it is when the address is on one line.

**Seen:** exit code 0, and a report of 500.00 with Ann as the only client. Bo's 600.00 is gone.

**(b) The second line leaves a repeated date blank,** as banks often do.

    date,kind,name,note,amount
    2024-01-05,client deposit,Ann,house sale,500
    2024-01-06,client deposit,Bo,",600
    ,client deposit,Cy,",700

**Right:** refused, as it is without the ditto marks, or with Cy's date. At worst, Cy's line is left
out and Bo has his 600.00.

**Seen:** exit code 0. Bo has paid in and recovers 700.00, which is Cy's money, and Cy isn't listed.
With the columns as `date,note,kind,amount,name`, it's Bo's good line that vanishes, and Cy has
700.00. Bo's entry is lost or changed under 30 of the 120 orders. A blank kind can do the same.

### Bug 2: payouts that the clients' own money covers can take minutes

Each client deposits once and is soon paid in full, as at a firm that sends money abroad. Nothing is
misspent until the last line.

    awk 'BEGIN { print "date,kind,amount,name"
      for (i = 0; i < 300000; i++) {
        print "2024-01-05,client deposit,100,c" i
        if (i >= 100) print "2024-01-05,payout,100,c" (i - 100) }
      print "2024-01-05,withdrawal,1000," }' | tmp/main - > /dev/null

**Right:** seconds. README.md says that the time grows with clients times withdrawals, repayments
and payouts that aren't covered, and there's just one of those. With a deposit in place of each
payout, it takes 1.4 seconds.

**Seen:** 115 seconds. It's 3 seconds for 50,000 clients, 13 for 100,000 and 58 for 200,000. This is
the lesser bug, since it takes far more clients than the 2,000 that the owner asked about.

### For the owner to decide

1. **A Hebrew name can reverse its row's figures on screen.** The file has
   `שרה  100.00  0.00  50.00  30.00`, for paid in and the three methods. Laid out by Unicode's rules
   for mixed directions (tried with FriBidi), that reads 30.00, 50.00, 0.00, 100.00 and then the
   name, under headings that haven't moved. So in a viewer that follows those rules, she seems to
   have paid in 30.00, and to recover 100.00 by rolling.
2. **A Greek name in capitals is usually a second client.** Greek drops its accents in capitals, so
   `Νίκος` is written `ΝΙΚΟΣ`, and those are two clients. Accents are meant to count, but only a
   test says so. It's worth deciding along with the Turkish names above.
3. **`Weiß` and `Weiss` are one client,** though they can be two people's surnames. Their money is
   added up under the first spelling. That's the price of matching `WEISS` to both.
4. **Rounding can build up in "Payouts made with other owners' money",** with no repayment or asset,
   which isn't one of README.md's three ways. Repeat 300 times: Ann deposits 0.09, the firm deposits
   0.05, 0.05 is spent, and Ann is paid 0.09. Rolling shows 9.00, and the exact figure is 9.64.
