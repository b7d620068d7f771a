# Notes

## Rules that must always hold
1. No scheme that I can run creates or destroys fat, by however little, and a transformation that balances is never refused as if it did.
2. A total that I'm told is conserved is left unchanged by every transformation, and no conserved total is missing.
3. If I'm told that a derivative is always zero, changing that quantity or parameter never changes that form's net rate, whatever the parameters' values.
4. The rates are those of the formulas that I wrote, or 0 where a transformation is stopped. The derivatives, whether they're computed or printed, are the exact derivatives of those rates, for all values of the parameters.
5. I'd rather be refused than be handed a made-up 0, though a slope smaller than 1e-290 may be given as 0. So a slope that's really infinite is refused, except by the rule for a tie, or where its transformation is stopped.
6. My solver is never handed a NaN or an infinity as an answer, and a call that fails leaves its output arrays alone.
7. No transformation converts more fat than the one that I'm told is dominant.
8. A smooth switch that has gone fully on or off never stops my solver while the rates are finite, unless a slope can't be told. README.md lists those slopes.
9. A root of something that a clamp holds at 0 is never given a slope, even at the tie. If that's a product or a quotient, it never stops my solver while the other factors and their slopes are finite.
10. Making a number a parameter changes no rate, and loses no derivative by an amount or the temperature, unless that slope can't be told.
11. One call's values for the parameters never affect another call, and no total depends on them.
12. A transformation is stopped just where its rate, as written, would lower the amount of a form that's marked `runs out` and is at 0 or less. It then adds nothing to any net rate or derivative, and isn't dominant. So such a form never has a negative net rate, and the marks change no rate or derivative while every marked form's amount is above 0.
13. The small solver exits with 0 only if every number in its table, and every final derivative, passed its check.

## Other rules that a user would notice
Reading a scheme:
- A scheme needs at least one form, and may have no transformations. Names are matched by their exact spelling. Transformations have names of their own, which formulas can't use.
- Proportions and a form's fat are whole numbers from 1 to 2^63 - 1, and each side of a transformation has at least one form.
- A line may end with LF, CR LF, CR, or Unicode's next-line, line or paragraph separator.
- Like the rest of a statement, `runs out` may be on a later line. The list of forms that C gets doesn't show the mark.
- A number that a double can't hold is refused, whether it's too large, as `1e400` is, or too small, as `1e-400` is.
- A parameter's value only has to be finite in the end, so `min(1 / 0, 2)` is 2.
- A formula can nest 200 deep, to protect the caller's stack. Its length has no limit.

Fat and totals:
- There's one kind of fat. A scheme that follows POP, POS and SOS separately gets a conserved total for each, but a transformation that turns one into another isn't refused.
- A total's weights may be negative, and it's too large if one of them doesn't fit in 64 bits. All the fat may be a combination of the totals, and not one of them.

Rates:
- Formulas are evaluated in doubles, in the order written. `max` never gives -0. In a formula's text, parts that are constant appear as their values.
- Any form's amount may be negative, since solvers overshoot.
- Whether a rate is positive, negative or exactly 0 goes by its value in doubles. So one that has underflowed to 0 isn't stopped, and keeps its slopes.
- If any transformation's rate is undefined, or is infinite and isn't stopped, all five of the solver's calls fail, even if that transformation changes nothing. The call for derivatives by parameters checks its state and the rates even if there are no parameters.
- The fat that a transformation converts counts in either direction, and the dominant one may not have the largest rate. A tie goes to the one that was written first, and none is dominant if no fat is moving.

Derivatives:
- A derivative is listed as always zero only if the quantity or parameter appears in the rate of no transformation that changes the form. A marked form counts as appearing in the rate of each transformation that changes it, whichever way that runs. So `T - T`, `0 * T` and a step in T aren't listed, and a parameter's written value plays no part. A form that a transformation gives back, such as a seed, isn't changed by it.
- The derivative of an `if` is that of the branch that's taken. A tie of `min` or `max` takes the slope of the second argument, or 0 if either argument's slope is plainly 0.
- A constant 0 counts as held by a clamp, so `sqrt(0 * melt)` is flat. So does a difference of held values that comes to 0 in doubles, such as `23.3 - min(T, 23.3)`.
- A rate with a switch goes by its own doubles for whether a clamp is at its tie, and whether a difference under a root is 0, unless they've overflowed or underflowed.
- A rate with a switch has the slope of its formula as written, even where an overflow has made the rate itself 0, as in `1 / ln(1 + exp(u))`. That includes a rate that would have no switch with its numbers written in, but gets one from a negative parameter as an amount's exponent.

The small solver:
- It prints its table once that's checked, and not as it goes.
- Where a step's error leaves an amount less than 1e-16 below 0, it takes that for 0, so that a root of it stays defined.
- If a slope by a parameter isn't finite for 0.01 minutes on end, it names the form, the parameter and the minute as it declines.
- Any error times a parameter of 0 is below 0.001, but it still checks that parameter's derivatives, and may decline them. It allows 0.001, or a thousandth of the largest of them.
- It exits with 2 for a bad setting.
