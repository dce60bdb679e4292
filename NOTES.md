# Notes

## Open questions about the spec
- **Does a value that equals a threshold pass it?** We say no: `chance_above(t)` is the chance of more than `t`. `chance_at_least(t)` counts the tie.
- **Does a risk that equals its limit meet it?** We say yes. So bounds of 5% to 9% straddle a limit of 5%, and bounds of 1% to 5% meet it.
- **What is a risk called when both bounds are over the limit?** The spec names only two verdicts. We add `unacceptable`.
- **What is perfect agreement?** We take it to mean that the two quantities are always at the same percentile. It doesn't mean that they're equal, or that one is a linear function of the other.

## Rules that must always hold
1. The true chance is always within the bounds that I'm given, if what I said about the inputs is true. With no assumption, that holds however they are related, and rounding never breaks it.
2. The lower curve never crosses the upper one.
3. Reducing the number of steps only widens a box.
4. A risk is called acceptable only when its upper bound meets the limit, and undecided when the bounds straddle it.
5. A description that contradicts itself is refused, and never quietly mended.
6. Bounds are no wider than the boxes call for, apart from rounding and the limit on steps.
