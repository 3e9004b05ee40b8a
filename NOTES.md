# Notes

## Open questions about the spec
None.

## Rules that must always hold
1. The price is exact: at that price the investor, the pool and every note all get what they were promised at once.
2. Each note converts on whichever of its terms gives it more shares at the final price.
3. Existing holders keep exactly the shares they had.
4. All holdings sum to the total.
5. Unless they're bad input, terms that promise exactly the whole company or more are refused, and all other terms are solved.
6. Rounding never costs a note or the investor a whole share, and never leaves the pool short.
7. A note really does switch terms at the valuation that's printed for it.
8. A switch is marked "round refused there" just when the round would be refused at that valuation.
9. Each printed row shows its own holder's figures, and the printed shares sum to the printed total.
10. A buyer, which is a note or the investor, is warned of exactly when rounding costs it more than 1% of its money. So nobody gets no shares without a warning.
11. A warning never changes a price, a holding or the exit code.
12. No round is solved in which a note says that its cap leaves out the pool but gives no cap. That's bad input, even if the terms would also be refused.

## Other rules
- By default a cap covers the existing shares, all the notes and the new pool. With `cap_excludes_pool` it leaves out the new pool.
- The notes and the pool dilute only the existing holders.
- Buyers round down, the pool rounds up, and the price isn't adjusted afterward. The pool is the fewest shares that reach its percentage of the final total.
- Nothing that's listed under `holders` counts toward `pool_percent`, whatever its name.
- A buyer's loss is its amount, less its whole shares times its own exact price. The exact loss decides whether it's warned of, and the loss is shown rounded up to a whole cent.
- Warnings end the report, after one blank line. They're in the order of the holdings, with names and dollars as in the tables, and one closing line advises splitting the existing shares.
- When a note's discount and cap tie, it's said to convert on the discount. With no discount, that term is the round's own price.
- A note's term is chosen on exact shares, before rounding. Close to a switch, both terms may give the same whole shares.
- A switch is a pre-money valuation, in whole cents, with the investment and all other terms unchanged.
- A price is shown with at least six places and six significant digits, and a percentage with four places. Shares come from the exact price, not the one that's shown rounded.
- Names may repeat. Each entry gets its own row, in the order given.
- A name needs at least one character that can be seen. Otherwise it's refused as blank.
- A field that isn't known is an error, so that a misspelled term can't be skipped.
