# Notes

## Open questions
- **What makes a transformation dominant?** SPEC.md doesn't say. Here it's the one that converts the most fat per unit of time, in either direction, and not the one with the largest rate. So writing `2 a -> 2 b` at half the rate of `a -> b` doesn't change the answer.
- **Is there one kind of fat?** Here there is, and a unit of each form holds a whole number of units of it. A scheme that follows POP, POS and SOS separately gets a conserved total for each, but a transformation that turns one into another isn't refused.

## Rules that must always hold
1. No scheme that I can run creates or destroys fat, by however little, and a transformation that balances is never refused as if it did.
2. A total that I'm told is conserved is left unchanged by every transformation, and no conserved total is missing.
3. If I'm told that a derivative is always zero, changing that quantity never changes that form's net rate.
4. The rates are those of the formulas that I wrote, and the derivatives are the exact derivatives of those rates.
5. My solver is never handed a NaN or an infinity as an answer, and a call that fails leaves its output arrays alone.
6. No transformation converts more fat than the one that I'm told is dominant.
