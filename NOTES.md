# Notes

## Open questions about the spec
None.

## Rules that must always hold
1. The true chance is always within the bounds that I'm given, if what I said about the inputs is true. With no assumption, that holds however they are related, and rounding never breaks it. It holds in a total too, however many boxes it has.
2. The lower curve never crosses the upper one.
3. Reducing the number of steps only widens a box, and every answer that it gives. It leaves the mean as it was.
4. A risk is called acceptable only when its upper bound meets the limit, and undecided when the bounds straddle it.
5. A description that contradicts itself is refused, and never quietly mended. So are two descriptions of one quantity that contradict each other.
6. With no assumption, the bounds from combining two boxes are as tight as their curves allow, apart from rounding and the limit on steps. They needn't be the tightest that their means allow too.
7. The true mean and tail averages are always within the ranges that I'm given, if what I said about the inputs is true. Rounding never breaks that, and it holds in a total of any number of boxes.
8. Stating a mean never widens any answer, however many steps the box has, and whatever the limit on steps.
9. If two boxes are both true of a quantity, its true chances, mean and tail averages are within the ranges that their intersection gives.
10. An intersection's bounds on a chance are never wider than either box's, however many steps they have, and whatever the limit on steps.

## Other rules
- A value is the float that was passed, and not the decimal that it was written as. So exactly 0.1 plus exactly 0.2 may be above 0.3, and that risk is undecided.
- An infinite limit means that none is known, and the quantity itself is always finite. So zero times anything is zero, and a result that overflows loses that limit.
- A chance that needs more than 18 places is rounded outward.
- Bounds print as percentages, rounded outward to four significant digits. A verdict uses the exact bounds.
- Percentiles may come in any order, and several may share a value. Two values for one chance are refused.
- A percentile or a mean has to be finite, and within the limits that come with it.
- The percentile at a chance of 0 is the least value that the quantity takes.
- A scenario with a chance of 0 has no effect, but its range still has to be a real one.
- `from_scenarios` and `from_percentiles` keep every step that they're given, however many.
- Every quantity that's described is taken to have a finite mean.
- No box's mean is wider than its curves allow, and its tail averages are as tight as its curves and mean together allow.
- Apart from rounding and the limit on steps, a percentile's range ends no higher than what's above it can average, and begins no lower than what's below it can. Chances and verdicts agree with it.
- Apart from the same two, a total is as tight as adding its boxes in order. With no assumption, its percentiles are also within the sums of their tail averages.
- An independent total's partial sums keep up to 1,000 steps by default. That grows with the square root of the limit on steps, up to a limit of 4,000. Above that, the total only gains what adding in turn does.
- A quantity is known exactly if its two limits are equal. So exactly 0.1 plus exactly 0.2 isn't.
- The order of an intersection's two boxes changes no answer, not even the sign of a zero or what a refusal says.

### Settled by the owner
- A value that equals a threshold doesn't pass it: `chance_above(t)` is the chance of more than `t`. `chance_at_least(t)` counts the tie.
- A risk that equals its limit meets it. So bounds of 5% to 9% straddle a limit of 5%, and bounds of 1% to 5% meet it.
- A risk is `unacceptable` when both bounds are over the limit.
- Perfect agreement means that the two quantities are always at the same percentile. It doesn't mean that they're equal, or that one is a linear function of the other.
- Where a distribution has a gap, a percentile is the least value. So a median given as 80 is read back as "50 to 80", if 50 is the last thing known below it.
- Arithmetic doesn't reduce large operands by itself, so a result loses no more than its own limit on steps. Two independent boxes of 10,000 steps need about 8 GB.
- A threshold of infinity isn't treated specially. So with no upper limit, `chance_at_least(infinity)` can have an upper bound over 0, which is true but not tight. The same goes for the other side.
- A stated mean is accepted if it only touches the box's because that was rounded outward. The overlap is widened by the one float that it takes to reach a mean that the curves allow.
- Stating a mean doesn't keep to the limit on steps, since dropping a step would widen an answer. It adds at most that many to those that the box has.
- If a result's steps can't hold both what its curves say and what its mean says, it keeps all that the curves alone would give, unless the mean's steps would then be more than 1.5 times as far apart as usual. Then they share the steps evenly. A total treats the sum of its boxes, taken in order, the same way. So at some thresholds a bound can be about a step looser than without the mean, in one call or in a whole total.
- When boxes are added one call at a time, each call may lose its step, with or without a mean. That piles up, so a long chain can be far wider than its total, and far wider with means than without.
- `intersection` refuses two boxes that contradict each other. That's when their bounds on some chance don't meet, when their means don't, or when their curves together allow no mean that both do. Touching is enough. As with a stated mean, so is touching only by rounding, and the new mean can then be one float wider than a box's own.
- Two different medians in separate boxes don't contradict each other. Medians of 100 and 110 are both true of a quantity that's never between them, so `intersection` says just that. `from_percentiles` still refuses two values for one chance.
