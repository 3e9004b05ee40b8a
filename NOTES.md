# Notes

## Open questions about the spec
- **Which shares does a note's cap cover?** Contracts differ, and the choice moves the price. By default the cap is divided by the same count as the pre-money valuation: the existing shares, every note's shares and the new pool. A note with `cap_excludes_pool` leaves the new pool out, as a post-money SAFE does. A cap that leaves out the notes themselves isn't supported.
- **Who is diluted by the notes and the pool?** Here only the existing holders are. The pre-money valuation includes both, so the investor owns investment / (pre-money + investment).
- **What if the terms promise exactly the whole company?** The spec refuses "more than" the whole. Exactly the whole is refused too, since no price then lets the existing holders keep their shares.
- **Who gets a fraction of a share?** Nobody. Notes and the investor round down, and the pool is the fewest shares that reach its percentage of the final total. The price isn't adjusted afterward.
- **Should a round with too few shares be refused, or get a warning?** It's solved with neither, so someone can pay and get no shares. If the holders in examples/seed.json have 100 shares in all, Uncle Joe's $50,000 buys none, and the investor gets 19.88% in place of 20%.
- **Does an older pool count toward `pool_percent`?** It doesn't here, though many term sheets only ask to top the pool up. Add an unused pool of 1,000,000 shares to examples/seed.json, and 15.97% is reserved for employees in place of 10%.
- **Should `cap_excludes_pool` without a `cap` be an error?** It's accepted, and the note's row says "never (no cap)", though the cap was probably forgotten.

## Rules that must always hold
1. The price is exact: at that price the investor, the pool and every note all get what they were promised at once.
2. Each note converts on whichever of its terms gives it more shares at the final price.
3. Existing holders keep exactly the shares they had.
4. All holdings sum to the total.
5. Terms that promise the whole company or more are refused, and all other terms are solved.
6. Rounding never costs a note or the investor a whole share, and never leaves the pool short.
7. A note really does switch terms at the valuation that's printed for it.
8. A switch is marked "round refused there" just when the round would be refused at that valuation.
9. Each printed row shows its own holder's figures, and the printed shares sum to the printed total.

## Other rules
- When a note's discount and cap tie, it's said to convert on the discount. With no discount, that term is the round's own price.
- A note's term is chosen on exact shares, before rounding. Close to a switch, both terms may give the same whole shares.
- A switch is a pre-money valuation, in whole cents, with the investment and all other terms unchanged.
- A price is shown with at least six places and six significant digits, and a percentage with four places. Shares come from the exact price, not the one that's shown rounded.
- Names may repeat. Each entry gets its own row, in the order given.
- A name needs at least one character that can be seen. Otherwise it's refused as blank.
- A field that isn't known is an error, so that a misspelled term can't be skipped.
