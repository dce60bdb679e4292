# Notes

## Open questions about the spec
- **Does a value that equals a threshold pass it?** We say no: `chance_above(t)` is the chance of more than `t`. `chance_at_least(t)` counts the tie.
- **Does a risk that equals its limit meet it?** We say yes. So bounds of 5% to 9% straddle a limit of 5%, and bounds of 1% to 5% meet it.
- **What is a risk called when both bounds are over the limit?** The spec names only two verdicts. We add `unacceptable`.
- **What is perfect agreement?** We take it to mean that the two quantities are always at the same percentile. It doesn't mean that they're equal, or that one is a linear function of the other.
- **Which value is a percentile, if a distribution has a gap there?** We say the least, as is usual. The cost is that a median given as 80 is read back as "50 to 80", if 50 is the last thing known below it. The alternative is to let any value in the gap count, which reads back as "80 to 80". But then the range can miss the usual percentile, and reducing can narrow it.
- **Should arithmetic reduce large operands by itself?** We say no, so that a result loses no more than its own limit on steps. But two independent boxes of 10,000 steps then need about 8 GB. Reducing them first would cap that, and widen the result a little more.

## Rules that must always hold
1. The true chance is always within the bounds that I'm given, if what I said about the inputs is true. With no assumption, that holds however they are related, and rounding never breaks it.
2. The lower curve never crosses the upper one.
3. Reducing the number of steps only widens a box, and every answer that it gives.
4. A risk is called acceptable only when its upper bound meets the limit, and undecided when the bounds straddle it.
5. A description that contradicts itself is refused, and never quietly mended.
6. With no assumption, bounds are as tight as the two boxes allow, apart from rounding and the limit on steps.

## Other rules
- A value is the float that was passed, and not the decimal that it was written as. So exactly 0.1 plus exactly 0.2 may be above 0.3, and that risk is undecided.
- An infinite limit means that none is known, and the quantity itself is always finite. So zero times anything is zero, and a result that overflows loses that limit.
- A threshold of infinity isn't treated specially. So with no upper limit, `chance_at_least(infinity)` can have an upper bound over 0, which is true but not tight. The same goes for the other side.
- A chance that needs more than 18 places is rounded outward.
- Bounds print as percentages, rounded outward to four significant digits. A verdict uses the exact bounds.
- Percentiles may come in any order, and several may share a value. Two values for one chance are refused.
- A percentile or a mean has to be finite, and within the limits that come with it.
- The percentile at a chance of 0 is the least value that the quantity takes.
- A scenario with a chance of 0 has no effect, but its range still has to be a real one.
- `from_scenarios` and `from_percentiles` keep every step that they're given, however many.
