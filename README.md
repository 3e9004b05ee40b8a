# The Circular Funding Round

`round` solves a startup's share price when converting notes and a new employee pool all depend on the share count that they help create. It prints the exact price, everyone's whole shares, and the valuation at which each note would switch between its discount and its cap.

    stet release -o out/round    # builds it
    out/round examples/seed.json

```
Price per share       $0.994481 (exactly $6847/6885)
Pre-money valuation   $12,000,000
Post-money valuation  $15,000,000

Holder         Kind          Shares  Ownership
Ada            existing   5,000,000   33.1494%
Ben            existing   4,000,000   26.5195%
Angel          note       1,206,659    8.0000%
Bridge         note         295,749    1.9608%
Uncle Joe      note          55,863    0.3704%
Birch Capital  investor   3,016,649   20.0000%
Employee pool  new pool   1,508,325   10.0000%
Total                    15,083,245  100.0000%

Note         Amount      Price  Converts on     Switches (pre-money)
Angel      $500,000  $0.414367  $5,000,000 cap  to discount at $6,250,000 or less
Bridge     $250,000  $0.845309  15% discount    to cap above $16,470,588.23
Uncle Joe   $50,000  $0.895033  10% discount    never (no cap)
```

## The terms
They're JSON, from a file or standard input. This is examples/seed.json:

```json
{
  "pre_money": 12000000,
  "investor": {"name": "Birch Capital", "amount": 3000000},
  "pool_percent": 10,
  "holders": [
    {"name": "Ada", "shares": 5000000},
    {"name": "Ben", "shares": 4000000}
  ],
  "notes": [
    {"name": "Angel", "amount": 500000, "discount_percent": 20, "cap": 5000000},
    {"name": "Bridge", "amount": 250000, "discount_percent": 15, "cap": 14000000},
    {"name": "Uncle Joe", "amount": 50000, "discount_percent": 10}
  ]
}
```

- Amounts are dollars, with up to two decimal places. Percentages may have four.
- `pre_money` values the existing shares, the notes and the new pool together, so neither the notes nor the pool dilutes the investor.
- `pool_percent` is the new pool's part of the company after the round. List an older pool under `holders`.
- A note's `amount` is all that converts, so add any interest to it. `discount_percent` and `cap` are each optional, and so is `notes`.
- A discount comes off the round's price. A cap's price is the cap divided by the existing shares, all the notes' shares and the new pool. **Check this against your notes' wording.** If one leaves the new pool out, as a post-money SAFE does, give it `"cap_excludes_pool": true`.

It exits with 1 if the terms promise the whole company or more, 2 if they can't be read, and 3 if the output can't be written.

## What's proved
For any terms, whenever the solver gives an answer:
- The price comes from an exact solution, in which the investor, the pool and every note get what they were promised at once. No solution gives another price.
- Terms are refused just when that solution leaves nothing for the existing holders.
- Each note converts on one of its own terms, and its other term wouldn't give it more shares at the final price. It never pays a higher price than the investor.
- Existing holders keep exactly their shares, and all holdings sum to the total.
- The notes and the investor get every whole share that their money pays for, and no more. The pool is the fewest shares that reach its percentage of the total.
- A note takes its discount at every valuation up to its switch, and its cap at every one above it.

## What's only tested
- Reading the terms, and writing the report with its rounded figures and its reduced fraction.
- The remark "round refused there", on a switch at a valuation too low for the round to work.
- That the program finishes without a crash, on extreme amounts and on a round of 100,000 holders and 2,000 notes.

The tests also compare the solver with a slow model that tries every combination of the notes' choices.
