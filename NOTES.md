# Notes

## Open questions about the spec
None.

## Rules that must always hold
1. The price is exact: at that price the investor, the pool and every note all get what they were promised at once.
2. Each note converts on whichever of its terms gives it more shares at the final price.
3. Existing holders keep exactly the shares they had.
4. All holdings sum to the total.
5. Unless they're bad input, terms that promise exactly the whole company or more are refused, and all other terms are solved.
6. Rounding never costs a note or the investor a whole share, and never leaves the pool short.
7. A note really does switch terms at the valuation that's printed for it, whether or not the pool needs a top-up there.
8. A switch is marked "round refused there" just when the round would be refused at that valuation.
9. Each printed row shows its own holder's figures, and the printed shares sum to the printed total.
10. A buyer, which is a note or the investor, is warned of exactly when rounding costs it more than 1% of its money. So nobody gets no shares without a warning, with `--csv` or without.
11. A warning never changes a price, a holding or the exit code.
12. No round is solved in which a note says that its cap leaves out the pool but gives no cap. That's bad input, even if the terms would also be refused.
13. The unused pool keeps every share. With the new pool it reaches `pool_percent` of the final total, and no new share is reserved that isn't needed for that.
14. Unused shares never decide whether a round is refused. At a valuation where it's refused they count for nothing, so rule 5 and the refusal's message take the whole of `pool_percent` as promised.
15. Every figure in the CSV agrees with the report for the same terms, and its `shares` column sums to the report's total.
16. Whatever the names, a spreadsheet reads one row of six cells for each holding.
17. A dollar amount that's written with more than two decimal places and no exponent is never accepted, even if they're zeros or it's in quotes.
18. No cell of the CSV begins with `=`, `+`, `-` or `@`, even after spaces.

## Other rules
- By default a cap covers the holders' shares, the unused pool, all the notes and the new pool. With `cap_excludes_pool` it leaves out only the new pool.
- The notes and the new pool dilute only the existing holders and the unused pool.
- In the exact solution, the new pool is just what the unused shares lack of `pool_percent`, or nothing if they reach it.
- Buyers round down, the pool rounds up, and the price isn't adjusted afterward. The new pool is the fewest shares, perhaps 0, that bring it and the unused pool to `pool_percent` of the final total.
- Nothing that's listed under `holders` counts toward `pool_percent`, whatever its name.
- A buyer's loss is its amount, less its whole shares times its own exact price. The exact loss decides whether it's warned of, and the loss is shown rounded up to a whole cent.
- Warnings end the report, after one blank line. They're in the order of the holdings, with names and dollars as in the tables, and one closing line advises splitting the existing shares. With `--csv`, the same lines go to standard error once the table has been written, with no blank line.
- When a note's discount and cap tie, it's said to convert on the discount. With no discount, that term is the round's own price.
- A note's term is chosen on exact shares, before rounding. Close to a switch, both terms may give the same whole shares.
- A switch is a pre-money valuation, in whole cents, with the investment and all other terms unchanged. It's the highest at which the note takes its discount, given the top-up and the other notes' choices at that valuation. That true switch is printed, and marked if the round is refused there, even where an unused pool makes it differ from the one without.
- With an `unused_pool` above 0, the summary ends with the two pools together, the holdings have an `Unused pool` row above `Employee pool`, which shows only the new shares, even if there are 0, and a cap that leaves those out is a "cap before new pool". Otherwise it's a "cap before pool", and there's no such line or row.
- A price is shown with at least six places and six significant digits, and a percentage with four places.
- Names may repeat, and so may whole notes. Each entry gets its own row, in the order given.
- A percentage such as 0.2 or 85 is taken as it's written, with no warning.
- A name needs at least one character that can be seen. Otherwise it's refused as blank.
- Wherever a name is shown, each control character, line break or text direction override in it becomes U+FFFD, and direction marks are left out.
- The CSV is UTF-8 with no byte-order mark, and each line ends with a line feed. A name that has a comma, a semicolon or a double quote goes in double quotes, with each of its own doubled. Nothing else is quoted.
- The spaces that may come before a formula's sign are all of Unicode's, such as a no-break space. No other name is guarded, not even one like `007` that a spreadsheet may take for a number.
- A field that isn't known is an error, so that a misspelled term can't be skipped.
