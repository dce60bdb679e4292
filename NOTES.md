# Notes

## Open questions about the spec
None.

## Rules that must always hold
1. The true chances, mean and tail averages are always within the bounds that I'm given, if what I said about the inputs is true. That goes for an intersection of two true boxes, and for a total of any number. With no assumption, it holds however the quantities are related, and rounding never breaks it.
2. The lower curve never crosses the upper one.
3. Reducing the number of steps only widens a box, and every answer that it gives. It leaves the mean as it was.
4. A risk is called acceptable only when its upper bound meets the limit, and undecided when the bounds straddle it.
5. A description that contradicts itself is refused, and never quietly mended. So are two descriptions of one quantity that contradict each other.
6. With no assumption, the bounds from combining two boxes are as tight as their curves allow, apart from rounding and the limit on steps. They needn't be the tightest that their means allow too.
7. Saying more about a quantity loses nothing, however many steps its boxes have, and whatever the limit on steps. Stating a mean never widens any answer of the box that's told it, and an intersection's bounds on a chance are never wider than either box's.

## Other rules
These are the ones that neither SPEC.md nor README.md gives.

### Numbers
- Exactly 0.1 plus exactly 0.2 lies between two floats, so the risk that it's above 0.3 is undecided. Nor is that sum known exactly, which takes two equal limits.
- A quantity is always finite, even if it has no known limit. So zero times anything is zero, and a result that overflows loses that limit.
- A chance that needs more than 18 places is rounded outward.
- Bounds print as percentages, rounded outward to four significant digits. A verdict uses the exact bounds.

### Descriptions
- Percentiles may come in any order, and several may share a value.
- The percentile at a chance of 0 is the least value that the quantity takes.
- A scenario with a chance of 0 has no effect, but its range still has to be a real one.
- `from_scenarios` and `from_percentiles` keep every step that they're given, however many.
- The order of an intersection's two boxes doesn't even change the sign of a zero, or what a refusal says.

### Tightness
- No box's mean is wider than its curves allow.
- Where a mean narrows a percentile, chances and verdicts agree with it.
- An independent total's partial sums keep up to 1,000 steps by default. That grows with the square root of the limit on steps, up to a limit of 4,000. Above that, the total only gains what adding in turn does.

### Settled by the owner
- A value that equals a threshold doesn't pass it: `chance_above(t)` is the chance of more than `t`. `chance_at_least(t)` counts the tie.
- Perfect agreement doesn't mean that two quantities are equal, or that one is a linear function of the other.
- With no upper limit, `chance_at_least(infinity)` can have an upper bound over 0, which is true but not tight. The same goes for the other side.
- Means that only touch because one was rounded outward are accepted, by `with_mean` and by `intersection`. The overlap is widened by the one float that it takes to reach a mean that the curves allow, so an intersection's mean can be one float wider than a box's own.
- If a result's steps can't hold both what its curves say and what its mean says, it keeps all that the curves alone would give, unless the mean's steps would then be more than 1.5 times as far apart as usual. Then they share the steps evenly. A total treats the sum of its boxes, taken in order, the same way. So at some thresholds, one call's bound can be about a step looser than without the mean.
