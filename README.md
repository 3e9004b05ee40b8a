# The Circular Funding Round

`round` is a command for a founder who is raising money. It works out the price of a share, and how many shares everyone has afterward.

That's hard to do by hand, because the terms are circular. Earlier backers are owed shares, and the new investor wants a part of the company reserved for employees. Both depend on the final share count, which they help to create. `round` solves those terms exactly, or refuses them if they promise the whole company or more.

## The words used here
- The **pre-money valuation** is what the company is worth before the new investor's money. The post-money valuation includes that money.
- A **note** is money from an earlier backer, which turns into shares in this round. It converts on its discount or its cap, whichever gives it more shares.
- A **discount** lets a note pay a percentage less for a share than the new investor does.
- A **cap** lets a note buy its shares as if the company were worth only that much.
- A note's **switch** is the pre-money valuation at which it would change terms, if all else stayed the same. It takes its discount up to that valuation, and its cap above it.
- A **SAFE**, or simple agreement for future equity, is a contract that converts much as a note does, and is entered as one.
- The **pool** is the shares that are reserved for employees. The **unused pool** is those that were reserved earlier, and aren't yet granted or promised. The **new pool**, or top-up, is those that this round adds.
- A **buyer** is a note or the new investor.

## Solving a round
Write the terms as JSON. This is examples/seed.json:

```json
{
  "pre_money": 12000000,
  "investor": {"name": "Birch Capital", "amount": 3000000},
  "pool_percent": 10,
  "holders": [
    {"name": "Ada", "shares": 5000000},
    {"name": "Ben", "shares": 4000000}
  ],
  "notes": [
    {"name": "Angel", "amount": 500000, "discount_percent": 20, "cap": 5000000},
    {"name": "Bridge", "amount": 250000, "discount_percent": 15, "cap": 14000000},
    {"name": "Uncle Joe", "amount": 50000, "discount_percent": 10}
  ]
}
```

Build the command with Stet, and give it the file:

    stet release -o out/round
    out/round examples/seed.json

```
Price per share       $0.994481 (exactly $6847/6885)
Pre-money valuation   $12,000,000
Post-money valuation  $15,000,000

Holder         Kind          Shares  Ownership
Ada            existing   5,000,000   33.1494%
Ben            existing   4,000,000   26.5195%
Angel          note       1,206,659    8.0000%
Bridge         note         295,749    1.9608%
Uncle Joe      note          55,863    0.3704%
Birch Capital  investor   3,016,649   20.0000%
Employee pool  new pool   1,508,325   10.0000%
Total                    15,083,245  100.0000%

Note         Amount      Price  Converts on     Switches (pre-money)
Angel      $500,000  $0.414367  $5,000,000 cap  to discount at $6,250,000 or less
Bridge     $250,000  $0.845309  15% discount    to cap above $16,470,588.23
Uncle Joe   $50,000  $0.895033  10% discount    never (no cap)
```

Here Angel converts on its cap, and would take its discount if the valuation were $6,250,000 or less. A switch is marked "round refused there" if the terms would promise too much at that valuation.

With no file, or with `-`, the command reads standard input. It exits with 0 if the round is solved, 1 if it's refused, 2 for bad input, and 3 if the output can't be written, even if that's just the text of `--help`.

## The fields
| Field | What it holds |
|-|-|
| `pre_money` | The value of the holders' shares, the unused pool, the notes and the new pool together. So the notes and the new pool dilute only the holders and the unused pool. |
| `investor` | The new investor's `name` and `amount`. |
| `pool_percent` | The least part of the company that the unused pool and the new pool make up together after the round. |
| `unused_pool` (optional) | The whole number of shares in the unused pool. |
| `holders` | Each existing holder's `name` and `shares`, including options that are granted or promised. |
| `notes` (optional) | Each note's `name` and `amount`, and any of the three fields below. |
| `discount_percent` | How much comes off the round's price. With no discount, the note pays that price, unless its cap is better. |
| `cap` | The note's cap. Its price is the cap divided by the holders' shares, the unused pool, all the notes' shares and the new pool. |
| `cap_excludes_pool` | `true` if the cap leaves the new pool out of that count. That's bad input on a note with no `cap`. |

Amounts are dollars, with up to two decimal places. A number with an exponent, such as `1.234e6`, only has to come to whole cents. Percentages may have four decimal places, and any zeros after those. A field that isn't known is bad input, so a misspelled term can't be skipped.

## What to watch for
- **Check what each cap covers against your notes' wording.** A post-money SAFE's cap leaves out the new pool, so it needs `"cap_excludes_pool": true`.
- **A cap that leaves out the notes' own shares can't be entered.** A pre-money SAFE's cap is worded that way.
- A note's `amount` is all that converts, so add any interest to it.
- Percentages are taken as written, with no warning, so `0.2` is 0.2%. If a SAFE gives a "discount rate" of 85%, its `discount_percent` is 15.
- `500.000` is bad input, so that it can't be mistaken for half a million. But **`500.00` is still $500.**
- Don't list the unused pool under `holders`. Nothing there counts toward the pool, whatever its name.
- Names may repeat, and each entry gets its own row, in the order given. So a note that's entered twice converts twice.
- Buyers round down to whole shares, the pool rounds up, and the price isn't adjusted afterward. If the company has very few shares, that can leave a buyer well short of its percentage, or with none at all.
- Shares come from the exact price. So an amount divided by a printed price, in the report or the CSV, may give a slightly different count.
- A round with an unused pool and thousands of SAFEs that all have different caps can take minutes.

## A company that already has a pool
Give its ungranted shares as `unused_pool`. The new pool is then just what they lack of `pool_percent`, or nothing if they already reach it. They're never cut.

examples/safe.json has such a pool, and a post-money SAFE, whose cap covers the unused pool but not the new one:

```json
{
  "pre_money": 8000000,
  "investor": {"name": "Fund", "amount": 2000000},
  "pool_percent": 10,
  "unused_pool": 400000,
  "holders": [{"name": "Ada", "shares": 6260000}],
  "notes": [{"name": "Safe", "amount": 500000, "cap": 5000000, "cap_excludes_pool": true}]
}
```

    out/round examples/safe.json

```
Price per share       $1.000000 (exactly $1)
Pre-money valuation   $8,000,000
Post-money valuation  $10,000,000
Pool after the round  1,000,000 (10.0000%)

Holder         Kind          Shares  Ownership
Ada            existing   6,260,000   62.6000%
Safe           note         740,000    7.4000%
Fund           investor   2,000,000   20.0000%
Unused pool    old pool     400,000    4.0000%
Employee pool  new pool     600,000    6.0000%
Total                    10,000,000  100.0000%

Note    Amount      Price  Converts on                     Switches (pre-money)
Safe  $500,000  $0.675676  $5,000,000 cap before new pool  to round price at $5,477,477.47 or less
```

A switch allows for the top-up at its own valuation, which may differ from the round's. Unused shares never decide whether a round is refused, and a refusal counts the whole of `pool_percent` as promised.

## Warnings
A buyer's loss to rounding is its amount, less its whole shares times its own exact price. If that's more than 1% of its amount, the report ends by saying so, with the loss rounded up to a cent. The round is still solved, and the exit code is 0. Give Ada 600 shares and Ben 400 in examples/seed.json, and the last lines are:

```
Warning: Bridge loses $6,551.12 of $250,000 to rounding.
Warning: Uncle Joe loses $1,668.24 of $50,000 to rounding.
Split the existing shares before the round to make these losses smaller.
```

## For a spreadsheet
With `--csv`, before or after the file's name, standard output holds just the holdings, as one CSV table:

    out/round examples/seed.json --csv > holdings.csv

```
holder,kind,shares,percent,amount,price
Ada,existing,5000000,33.1494,,
Ben,existing,4000000,26.5195,,
Angel,note,1206659,8.0000,500000.00,0.414367
Bridge,note,295749,1.9608,250000.00,0.845309
Uncle Joe,note,55863,0.3704,50000.00,0.895033
Birch Capital,investor,3016649,20.0000,3000000.00,0.994481
Employee pool,new pool,1508325,10.0000,,
```

- The rows are the report's, without `Total`. A buyer's row also has its money, and the price that it pays for a share.
- Any warnings go to standard error, so they aren't in the saved file. Pass them on with it.
- Exit codes and complaints are the same as without `--csv`. Refused terms and bad input give no table.
- Names are written as in the report. But a spreadsheet may run one that begins with `=`, `+`, `-` or `@`, after any spaces, as a formula. So its cell begins with a `'`, which the spreadsheet may show.
- A name with a comma, a semicolon or a double quote goes in double quotes. Other names are left bare, so a spreadsheet may take `007` for a number.
- The file is UTF-8, with commas between cells. If your spreadsheet guesses otherwise, choose those as you import it.

## What's proved, and what's only tested
Stet's compiler has proved these of the figures, for any terms that the command accepts as input:
- **The price is exact.** Before shares are rounded, it gives the investor, the pool and every note what they were promised, and no other price does. Terms are refused just when that would leave nothing for the existing holders.
- **Each note gets the better of its terms,** and never pays more for a share than the investor.
- **The shares add up.** Existing holders and the unused pool keep exactly what they had, and all holdings sum to the total.
- **Rounding costs no buyer a whole share,** and the new pool is the fewest shares that bring the pool to its percentage. The buyers who are picked for a warning are just those who lose more than 1%.
- **A note really does change terms at its switch.**

It's also proved that the report or the CSV is made from the terms that were read, and that the exit code tells a solved round from a refusal, unreadable terms or lost output.

The proofs rely on Stet's big-number library, and on there being enough memory and stack. They rule out a crash while the round is solved, but not in the libraries that read and print it. Reducing the exact price's fraction is checked on every run, so the command would stop before it printed one of another value.

The rest is only tested:
- **Reading** the options, the file and its JSON, and complaining of bad input. That includes the exit code for a wrong option or a file that won't open.
- **Printing** the report, the CSV, the warnings and a refusal, including the "round refused there" mark and the fraction's lowest terms. The tests read the printed figures back, and compare them with a separate, slow calculation for rounds of up to five notes.
- **Names in the CSV,** which mustn't split a row or run as a formula. The tests use a strict CSV reader, and not a real spreadsheet.
- **Size and speed.** A round of 100,000 holders and 2,000 notes is solved. With an unused pool, 200 post-money SAFEs with different caps take under five seconds, and so do 20,000 notes on up to ten sets of terms.

For the exact wording of all that's proved, run `stet prove --list-claims`.
