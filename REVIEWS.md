# Reviews

## 2027-01-07, at fb6b911
No wrong figure, crash or lost output was found. There's one bug, of speed.

### Bug: the report takes minutes for a crowdfunded company with an unused pool
Two campaigns each have 10,000 backers of $250, and one of them used post-money SAFEs:

    python3 -c "
    import json
    print(json.dumps(dict(pre_money=40000000, investor=dict(name='Fund', amount=10000000),
      pool_percent=12, unused_pool=1000000, holders=[dict(name='Ada', shares=10000000)],
      notes=[dict(name='n%d' % i, amount=250, discount_percent=20, cap=10000000,
                  cap_excludes_pool=i % 2 == 0) for i in range(20000)])))" > crowd.json
    tmp/main crowd.json

- **Right answer:** the report, in seconds. No limit on notes is given, and these have just two sets of terms. The same file takes 0.04 s with `--csv`, and its report takes 0.1 s with `unused_pool` at 0.
- **What it did:** it took 167 s, and printed nothing until then. With 2,000 notes it took 2 s, with 5,000 it took 10 s, and with 10,000 it took 36 s. When all 20,000 were post-money SAFEs with one cap, it took 30 s. A like round of 2,000 notes, all with different caps, took 23 s.
- **Who meets it:** only a company that lists thousands of backers one by one. 200 notes took under 0.1 s.

### For the owner to decide
Each of these is allowed by the ticket, README.md or NOTES.md, but could hurt a user.
1. **A name can be a formula in the CSV.** A holder named `=1+1` is written as `=1+1,existing,…`, with no warning at run time. The file is meant for lawyers and investors, who won't have read README.md's warning. This is already open in NOTES.md.
2. **The CSV relies on how it's imported.** `a;b;c` isn't quoted, so a spreadsheet that also splits at semicolons would read eight cells. `007` and `1/2` may become a number and a date, and `李明` has no byte-order mark to say that it's UTF-8. Only the bytes were seen, since no spreadsheet was at hand.
3. **A saved CSV doesn't show a loss to rounding.** An investor whose $2,000,000 buys no shares gets a row with 0 shares and its full amount, and the exit code is 0. The warning is only on standard error.
4. **A note that's pasted twice converts twice, with no warning.** Two identical entries for Angel got 10% each, and Ada went from 60% to 50%. NOTES.md lets names repeat.
5. **A percentage written as a fraction is taken as it stands.** `"pool_percent": 0.1` and `"discount_percent": 0.2` give a 0.1% pool and a 0.2% discount. The report shows both, but the CSV doesn't show the discount.

### What was tried
- 12,000 random rounds against a separate model in exact fractions, with and without `--csv`. They had up to ten notes, both kinds of cap, unused pools, round numbers, repeated notes, and amounts from a cent to the largest allowed. All agreed: 7,050 were solved, 940 of those with warnings, and 4,950 were refused. Each of 13,506 switches was checked at its valuation and a cent above, with its "round refused there" mark.
- The 22 given cases, and README.md's seed round and its warnings.
- Numbers with exponents, quotes, commas, too many places or too many digits. Fields that were null, repeated or misspelled. Names with quotes, commas, line breaks, escapes, direction marks and other scripts.
- Input that was empty, cut short, doubled, deeply nested, in UTF-16 or Latin-1, slow to arrive, reached through a link, or the program's own output. Odd options, closed standard input and output, and a full disk.
- A million holders, which took 1 s.
