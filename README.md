# The Circular Funding Round

`round` solves a startup's share price when converting notes and a new employee pool all depend on the share count that they help create. It prints the exact price, everyone's whole shares, and the valuation at which each note would switch between its discount and its cap.

    stet release -o out/round    # builds it
    out/round examples/seed.json

```
Price per share       $0.994481 (exactly $6847/6885)
Pre-money valuation   $12,000,000
Post-money valuation  $15,000,000

Holder         Kind          Shares  Ownership
Ada            existing   5,000,000   33.1494%
Ben            existing   4,000,000   26.5195%
Angel          note       1,206,659    8.0000%
Bridge         note         295,749    1.9608%
Uncle Joe      note          55,863    0.3704%
Birch Capital  investor   3,016,649   20.0000%
Employee pool  new pool   1,508,325   10.0000%
Total                    15,083,245  100.0000%

Note         Amount      Price  Converts on     Switches (pre-money)
Angel      $500,000  $0.414367  $5,000,000 cap  to discount at $6,250,000 or less
Bridge     $250,000  $0.845309  15% discount    to cap above $16,470,588.23
Uncle Joe   $50,000  $0.895033  10% discount    never (no cap)
```

## The terms
They're JSON, from a file or standard input. This is examples/seed.json:

```json
{
  "pre_money": 12000000,
  "investor": {"name": "Birch Capital", "amount": 3000000},
  "pool_percent": 10,
  "holders": [
    {"name": "Ada", "shares": 5000000},
    {"name": "Ben", "shares": 4000000}
  ],
  "notes": [
    {"name": "Angel", "amount": 500000, "discount_percent": 20, "cap": 5000000},
    {"name": "Bridge", "amount": 250000, "discount_percent": 15, "cap": 14000000},
    {"name": "Uncle Joe", "amount": 50000, "discount_percent": 10}
  ]
}
```

- Amounts are dollars, with up to two decimal places. More are bad input even if they're zeros, so `500.000` can't be mistaken for half a million. But **`500.00` is still $500.** A number with an exponent, such as `1.234e6`, only has to come to whole cents.
- Percentages may have four decimal places, and any zeros after those. They're taken as written, with no warning, so `0.2` is 0.2%.
- A field that isn't known is bad input. Names may repeat, and so may whole notes, and each entry gets its own row.
- `pre_money` values the holders' shares, any unused pool, the notes and the new pool together, so the notes and the new pool dilute only the holders and the unused pool.
- `pool_percent` is the least part of the company that the unused pool and the new pool make up together after the round.
- `unused_pool` is optional. It's the whole number of shares that are reserved for employees and not yet granted or promised. List granted and promised options under `holders`, where nothing counts toward the pool.
- A note's `amount` is all that converts, so add any interest to it. `discount_percent` and `cap` are each optional, and so is `notes`.
- A discount comes off the round's price. With none, that term is the round's own price. If a SAFE gives a "discount rate" of 85%, its `discount_percent` is 15.
- A cap's price is the cap divided by the holders' shares, the unused pool, all the notes' shares and the new pool. **Check this against your notes' wording.** If one leaves the new pool out, as a post-money SAFE does, give it `"cap_excludes_pool": true`. That's bad input on a note with no `cap`.
- **A cap that leaves out the notes' own shares can't be entered.** A pre-money SAFE's cap is worded that way.
- The notes and the investor round down to whole shares. If the company has very few shares, that can leave them well short of their percentage, or with none at all.
- Shares come from the exact price. So an amount divided by a printed price, in the report or the CSV, may give a slightly different count.

It exits with 1 if the terms promise the whole company or more, 2 if they can't be read, and 3 if the output can't be written, even if that's just the help.

## A company that already has a pool
Give its ungranted shares as `unused_pool`, and don't list them under `holders` too. The new pool is then just what they lack of `pool_percent`, or nothing if they already reach it. They're never cut.

A post-money SAFE's cap covers the old pool, but not the top-up. So enter the SAFE with its `cap` and `"cap_excludes_pool": true`, which leaves out only the new pool:

```json
{
  "pre_money": 8000000,
  "investor": {"name": "Fund", "amount": 2000000},
  "pool_percent": 10,
  "unused_pool": 400000,
  "holders": [{"name": "Ada", "shares": 6260000}],
  "notes": [{"name": "Safe", "amount": 500000, "cap": 5000000, "cap_excludes_pool": true}]
}
```

```
Price per share       $1.000000 (exactly $1)
Pre-money valuation   $8,000,000
Post-money valuation  $10,000,000
Pool after the round  1,000,000 (10.0000%)

Holder         Kind          Shares  Ownership
Ada            existing   6,260,000   62.6000%
Safe           note         740,000    7.4000%
Fund           investor   2,000,000   20.0000%
Unused pool    old pool     400,000    4.0000%
Employee pool  new pool     600,000    6.0000%
Total                    10,000,000  100.0000%

Note    Amount      Price  Converts on                     Switches (pre-money)
Safe  $500,000  $0.675676  $5,000,000 cap before new pool  to round price at $5,477,477.47 or less
```

A switch allows for the top-up at its own valuation, which may differ from the round's. Unused shares never decide whether a round is refused, and a refusal counts the whole of `pool_percent` as promised.

## Warnings
A buyer is a note or the investor. Its loss is its amount, less its whole shares times its own exact price. If that's more than 1% of its amount, the report ends by saying so, with the loss rounded up to a cent. The round is still solved, and the exit code is 0. Give Ada 600 shares and Ben 400 in the terms above, and the last lines are:

```
Warning: Bridge loses $6,551.12 of $250,000 to rounding.
Warning: Uncle Joe loses $1,668.24 of $50,000 to rounding.
Split the existing shares before the round to make these losses smaller.
```

## For a spreadsheet
With `--csv`, before or after the file's name, standard output holds just the holdings, as one CSV table:

    out/round examples/seed.json --csv > holdings.csv

```
holder,kind,shares,percent,amount,price
Ada,existing,5000000,33.1494,,
Ben,existing,4000000,26.5195,,
Angel,note,1206659,8.0000,500000.00,0.414367
Bridge,note,295749,1.9608,250000.00,0.845309
Uncle Joe,note,55863,0.3704,50000.00,0.895033
Birch Capital,investor,3016649,20.0000,3000000.00,0.994481
Employee pool,new pool,1508325,10.0000,,
```

- The rows are the report's, without `Total`. A note or the investor also has its money, and the price that it pays for a share.
- Any warnings go to standard error, so they aren't in the saved file. Pass them on with it.
- Exit codes and complaints are the same as without `--csv`. Refused terms and bad input give no table.
- Names are written as in the report. But a spreadsheet may run one that begins with `=`, `+`, `-` or `@`, after any spaces, as a formula. So its cell begins with a `'`, which the spreadsheet may show.
- A name with a comma, a semicolon or a double quote goes in double quotes. No other name is guarded or quoted, so a spreadsheet may take `007` for a number.
- The file is UTF-8, with commas between cells. If your spreadsheet guesses otherwise, choose those as you import it.

## What's proved
The *exact solution* is the round worked out in fractions of a share, before any rounding. Every price comes from it, a cap's included.

For any terms that were read:
- The solver finishes without a crash, and either solves them or refuses them. So does the search for the switches. That supposes enough memory, and enough stack for the big-number library.
- In the exact solution, the investor, the pool and every note get what they were promised at once. Its new pool is just what the unused shares lack, or nothing. No solution gives another price.
- Terms are refused just when that solution leaves nothing for the existing holders. The number of unused shares never changes that, and a refusal counts none of them toward the pool.
- Each note converts on one of its own terms, and its other term wouldn't give it more shares at the final price. It's on its cap just when that price is strictly lower than its discount's, even if the whole shares tie.
- A note's price is exactly that of the term that it's on, and never higher than the investor's.
- A note whose amount is a tenth of its cap gets at least a tenth of what the holders, the unused pool and the notes have together, to within a share. The same goes for any other fraction.
- Existing holders and the unused pool keep exactly their shares, no holding is negative, and all holdings sum to the total.
- The notes and the investor get their part of the exact solution, rounded down, which is every whole share that their money pays for. The new pool is the fewest shares, perhaps 0, that bring it and the unused pool to their percentage of the total. Rounding never adds a whole share to the total.
- Solve the round at any other valuation, and a note is on its discount up to its switch, and on its cap above it, whether or not the pool needs a top-up there. Only a note with no cap has no switch.
- A round that works at one valuation works at every higher one. If the search marks a switch as refused, the round is refused there and below. If it doesn't, the round is solved there and above.

Of the report and the CSV, these are proved for the rows and figures, before they're turned into text:
- Each holder, each note, the investor, any unused pool and the new pool have one row, in order, with their own name and shares. Those rows sum to the total.
- The CSV is its header, and then the text for each of those rows, in order. Each buyer's row is made from its own amount and price, and no other row has either.
- The switch valuation that's given for a note is that note's own, and agrees with the term that it converts on.
- The buyers to warn of are just those who lose more than 1% of their money, in the order of the holdings. That includes every buyer who gets no shares. If there are any, the report ends with their warnings.
- A buyer's loss is rounded up to the fewest whole cents that would make it up.

Of the command, once it has tried to read its input:
- Its input is parsed just as it was read, and any terms that parse go to the solver unchanged.
- The report, or the CSV if that was asked for, is made from those terms and their solution. Apart from the help, it's all that goes to standard output, and it's never written twice.
- Once a CSV is written, the warnings for that round are sent to standard error, if it has any.
- A solved round exits with 0 if the report or the CSV was written, with warnings or without, and 3 if it wasn't. Refused terms exit with 1, and neither is written. Input that can't be read or parsed exits with 2.

If any write to standard output fails, the help's included, the exit code is 3.

The proofs rely on the claims of Stet's big-number library. Outside the solver, this program's own indexes and preconditions are proved too, but crashes in the libraries that it calls aren't ruled out.

## What's checked on every run
The library's greatest common divisor isn't proved. So when the exact price is reduced, the program checks that it divides both parts, and would stop before it printed a fraction of another value. That the fraction is in lowest terms is only tested.

Each note is checked as it's read, so one with `cap_excludes_pool` set and no `cap` can't reach the solver.

## What's only tested
- Reading the options, opening the right file, and turning its JSON into terms or a complaint. So is exit code 2 for a wrong option or a file that won't open.
- That dollars with more than two places and no exponent are refused. The tests respell each amount of generated terms, bare and in quotes.
- That a solved round's report is printed at all, with every table and every row, and with "round refused there" beside the right switches.
- The report's text: which figure goes in which column, how prices and percentages are rounded, the summary's line for the two pools, the words for a term, a switch and a warning, and a refusal's breakdown. The tests read generated reports back, and compare every figure with a slow model that tries every combination of the notes' choices, with a top-up and without. They do so again at a printed switch, and a cent above it. The model's rounds have up to five notes.
- The CSV's text. The tests read it back for each of those generated reports, compare every figure with the report's, and add up its shares.
- That each holding is one row of six cells, with its name as in the report apart from the `'`, and that no cell begins like a formula. The tests try generated names, awkward runs of quotes, commas, semicolons and line breaks, every space before each sign, and every Unicode character. They use a strict CSV reader, and not a real spreadsheet.
- That a switch which is marked as refused with no unused pool is the same with one.
- That a round with an unused pool and 200 post-money SAFEs, all with different caps, is answered within five seconds. Each note's shares, term and switch are checked in that round.
- That a round with an unused pool and 20,000 notes, on up to ten sets of terms, is answered within five seconds. Its prices, terms and switches are compared with those of a round that has one note for each set. Thousands of SAFEs that all have different caps can still take minutes.
- That each buyer to warn of gets one line, that its name is shown as in the tables, and that the text above the warnings is unchanged.
- That the whole command finishes without a crash on damaged input, and on a round of 100,000 holders and 2,000 notes. Every holder's shares, every note's row and the whole CSV are checked in that round, and so is every warning when it's given just one existing share.
