# pbox
Probability boxes: uncertain quantities held as upper and lower bounds on a distribution, with arithmetic that stays valid when nobody knows how the inputs are related.
