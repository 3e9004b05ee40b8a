# Reviews

## 2027-01-07, at fb6b911
No wrong figure, crash or lost output was found. There's one bug, of speed.

### Bug: the report takes minutes for a crowdfunded company with an unused pool
Two campaigns each have 10,000 backers of $250, and one of them used post-money SAFEs:

    python3 -c "
    import json
    print(json.dumps(dict(pre_money=40000000, investor=dict(name='Fund', amount=10000000),
      pool_percent=12, unused_pool=1000000, holders=[dict(name='Ada', shares=10000000)],
      notes=[dict(name='n%d' % i, amount=250, discount_percent=20, cap=10000000,
                  cap_excludes_pool=i % 2 == 0) for i in range(20000)])))" > crowd.json
    tmp/main crowd.json

- **Right answer:** the report, in seconds. No limit on notes is given, and these have just two sets of terms. The same file takes 0.04 s with `--csv`, and its report takes 0.1 s with `unused_pool` at 0.
- **What it did:** it took 167 s, and printed nothing until then. With 2,000 notes it took 2 s, with 5,000 it took 10 s, and with 10,000 it took 36 s. When all 20,000 were post-money SAFEs with one cap, it took 30 s. A like round of 2,000 notes, all with different caps, took 23 s.
- **Who meets it:** only a company that lists thousands of backers one by one. 200 notes took under 0.1 s.

### For the owner to decide
Each of these is allowed by the ticket, README.md or NOTES.md, but could hurt a user.
1. **A name can be a formula in the CSV.** A holder named `=1+1` is written as `=1+1,existing,…`, with no warning at run time. The file is meant for lawyers and investors, who won't have read README.md's warning. This is already open in NOTES.md.
2. **The CSV relies on how it's imported.** `a;b;c` isn't quoted, so a spreadsheet that also splits at semicolons would read eight cells. `007` and `1/2` may become a number and a date, and `李明` has no byte-order mark to say that it's UTF-8. Only the bytes were seen, since no spreadsheet was at hand.
3. **A saved CSV doesn't show a loss to rounding.** An investor whose $2,000,000 buys no shares gets a row with 0 shares and its full amount, and the exit code is 0. The warning is only on standard error.
4. **A note that's pasted twice converts twice, with no warning.** Two identical entries for Angel got 10% each, and Ada went from 60% to 50%. NOTES.md lets names repeat.
5. **A percentage written as a fraction is taken as it stands.** `"pool_percent": 0.1` and `"discount_percent": 0.2` give a 0.1% pool and a 0.2% discount. The report shows both, but the CSV doesn't show the discount.

### What was tried
- 12,000 random rounds against a separate model in exact fractions, with and without `--csv`. They had up to ten notes, both kinds of cap, unused pools, round numbers, repeated notes, and amounts from a cent to the largest allowed. All agreed: 7,050 were solved, 940 of those with warnings, and 4,950 were refused. Each of 13,506 switches was checked at its valuation and a cent above, with its "round refused there" mark.
- The 22 given cases, and README.md's seed round and its warnings.
- Numbers with exponents, quotes, commas, too many places or too many digits. Fields that were null, repeated or misspelled. Names with quotes, commas, line breaks, escapes, direction marks and other scripts.
- Input that was empty, cut short, doubled, deeply nested, in UTF-16 or Latin-1, slow to arrive, reached through a link, or the program's own output. Odd options, closed standard input and output, and a full disk.
- A million holders, which took 1 s.

## 2027-01-08, at f186ccb
This looked where the review above didn't. No wrong figure, crash or lost output was found. There's one very small bug. The code hasn't changed since that review, so its slow report and its five questions still stand.

### Bug, very small: help that can't be written exits with 101

    tmp/main --help > /dev/full

- **Right answer:** exit code 3, which README.md gives "if the output can't be written". It lists no 101.
- **What it did:** it printed "The program couldn't write its standard output." and exited with 101.
- **Who meets it:** only someone who saves the help to a full disk. A report or a CSV exits with 3.

### For the owner to decide
Each could hurt a user, and none gets a warning at run time. All are shown on examples/seed.json.
1. **A point between thousands is read as a decimal point.** With Angel's `"amount": 500.000`, as much of Europe writes half a million, Angel converts $500 and gets 1,064 shares, not 1,206,659. README.md allows two places, and `500.001` is refused, but extra zeros pass. The report and the CSV do show the $500. In `shares`, `5.000` is refused.
2. **A cap that leaves out the notes' own shares can't be entered.** Pre-money SAFEs and many notes are worded that way. README.md says to check the wording, but only offers `cap_excludes_pool`. If Angel's cap covered just the holders and the new pool, it would be due about 1,048,495 shares (7.06%), and the program gives it 1,206,659 (8%).
3. **The CSV's shares can't always be worked out from its price.** Birch Capital has 3,016,649 shares at 0.994481, which comes to $3,000,000.11, more than it paid. A lawyer who divides the amount by that price gets 3,016,648. The shares are right, since they come from the exact price. But the CSV doesn't have that, a note's exact price is printed nowhere, and only NOTES.md says that the rounded one isn't used.
4. **An unused pool that's listed under `holders` costs the founders.** Add a holder named `Unused pool` with 1,000,000 shares, and Ada has 29.8344%, where `"unused_pool": 1000000` leaves her 33.1494%. Given both ways, it's counted twice, in two rows named `Unused pool`. README.md warns of this, but it's what happens if one round's CSV is copied into the next round's `holders`.
5. **A SAFE's "discount rate" of 85 is taken as 85% off.** Bridge then gets 11.1111% of the company, not 1.9608%. README.md warns of this, and the report says "85% discount", but the help and the CSV don't.

### What was tried
- 1,500 random rounds of 11 to 150 notes, in the `stet release` build, many with SAFEs close to their switches. A separate checker in exact fractions put each printed exact price back into the terms, and checked its lowest terms, the shares, prices, percentages, terms and warnings, the CSV, and each refusal's breakdown. All agreed: 1,359 were solved and 141 refused. So did a round of 2,000 different caps, whose exact price has over 17,000 digits.
- The solved rounds again with their notes shuffled, with their shares split seven for one, and in the `stet build` program. The program itself was run at 3,696 of their switches and a cent above, and on both sides of the cent at which 344 of them stop being refused.
- 4,122 one-character slips in examples/seed.json, against Python's JSON reader. No broken file was accepted, none was misread, and every syntax error had the right line. Also numbers of 400 digits, exponents that would wrap, fields of the wrong type, and Windows line ends.
- Names with spaces at either end, joiners, terminal escapes or accents on a quote, and names of several megabytes.
- A terminal, a socket, a named pipe, non-blocking pipes with a slow reader, a limit on file size, odd file names, and signals while reading, solving and writing. No output was cut short with an exit code of 0.
- Other large shapes. 100,000 notes with different amounts took 1.3 s, and 5,000 different discounts took 0.2 s. 10,000 different caps with no unused pool took 2.3 s and 870 MB, against 50 MB for 2,000. 20,000 like notes, with 100 different post-money SAFEs and an unused pool, took 7 s.
- Still not tried: a real spreadsheet, since none was at hand.
