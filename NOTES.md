# Notes

## Open questions about the spec
None.

## Rules that must always hold
1. The price is exact: at that price the investor, the pool and every note all get what they were promised at once.
2. Each note converts on whichever of its terms gives it more shares at the final price.
3. Existing holders and the unused pool keep exactly the shares they had.
4. All holdings sum to the total. Each printed row shows its own holder's figures, and every figure in the CSV agrees with the report's.
5. Unless they're bad input, terms that promise the whole company or more are refused, and all others are solved. The decision and the refusal's message take all of `pool_percent` as promised, however many unused shares there are.
6. The new pool is the least, perhaps nothing, that brings it and the unused pool to `pool_percent` of the total. That holds in the exact solution, and again in whole shares of the final total.
7. A buyer, which is a note or the investor, gets every whole share that its money pays for at its exact price, and no more.
8. A buyer is warned of just when rounding costs it more than 1% of its money, so nobody gets no shares without a warning, with `--csv` or without. A warning never changes a price, a holding or the exit code.
9. A note really does switch terms at the valuation that's printed for it, whether or not the pool needs a top-up there. The switch is marked "round refused there" just when the round would be refused at that valuation.
10. A note that says that its cap leaves out the pool, but gives no cap, is bad input, even if the terms would also be refused.
11. A dollar amount that's written with more than two decimal places and no exponent is bad input, even if they're zeros or it's in quotes.
12. Whatever the names, a spreadsheet reads one row of six cells for each holding, and no cell begins with `=`, `+`, `-` or `@`, even after spaces.

## Other rules
These are the ones that neither SPEC.md nor README.md gives.

- A note's term is chosen on exact shares, though close to a switch both terms may give the same whole shares. An exact tie is called the discount.
- A switch is the highest valuation, in whole cents, at which the note takes its discount, given the other notes' choices there. It's that true switch which is printed and marked, even where an unused pool moves it to a valuation at which the round is refused.
- The summary's `Pool after the round` line and the `Unused pool` row appear only when `unused_pool` is above 0. A cap that leaves out the new pool is then a "cap before new pool", and otherwise a "cap before pool".
- The `Employee pool` row is always there, even with 0 shares.
- A price is shown with at least six places and six significant digits, and a percentage with four places.
- The exact loss decides whether a buyer is warned of, and not the rounded one that's shown.
- Warnings are in the order of the holdings, with names and dollars as in the report's tables. In the report they follow one blank line. With `--csv` they have none, and are sent only once the table has been written.
- A name needs at least one character that can be seen. Otherwise it's refused as blank.
- Wherever a name is shown, each control character, line break or text direction override in it becomes U+FFFD, and direction marks are left out.
- The CSV has no byte-order mark, and each line ends with a line feed. A quoted name has each of its own double quotes doubled.
- The spaces that may come before a formula's sign are all of Unicode's, such as a no-break space.
