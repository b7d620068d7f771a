# Notes

## Rules that must always hold
1. No scheme that I can run creates or destroys fat, by however little, and a transformation that balances is never refused as if it did.
2. A total that I'm told is conserved is left unchanged by every transformation, and no conserved total is missing.
3. If I'm told that a derivative is always zero, changing that quantity or parameter never changes that form's net rate, whatever the parameters' values.
4. The rates are those of the formulas that I wrote, or 0 where a transformation is stopped, and the derivatives are the exact derivatives of those rates. I'd rather be refused than be handed a made-up 0, though a slope smaller than 1e-290 may be given as 0.
5. My solver is never handed a NaN or an infinity as an answer, and a call that fails leaves its output arrays alone.
6. No transformation converts more fat than the one that I'm told is dominant.
7. A smooth switch that has gone fully on or off never stops my solver while the rates are finite, unless a slope can't be told. README.md lists those slopes.
8. A root of a product or quotient that a clamp holds at 0 never stops my solver while the other factors and their slopes are finite.
9. A slope that's really infinite is refused, and never given as 0, except by the rule for a tie, or where its transformation is stopped.
10. A printed derivative is the true derivative of the rates that I wrote, with their stops, for all values of the parameters.
11. Making a number a parameter changes no rate, and loses no derivative by an amount or the temperature, unless that slope can't be told.
12. One call's values for the parameters never affect another call, and no total depends on them.
13. A form that's marked `runs out`, and whose amount is 0 or less, never has a negative net rate.
14. While every marked form's amount is above 0, the rates and their derivatives are those of the scheme without the marks.
15. A transformation is stopped just where its rate, as written, would lower the amount of a marked form that's at 0 or less. It then adds nothing to any net rate or derivative, and isn't dominant.
16. A root that a clamp holds at 0 is never given a slope, even at the tie.
17. The small solver exits with 0 only if every number in its table, and every final derivative, passed its check.

## Other rules that a user would notice
- There's one kind of fat. A scheme that follows POP, POS and SOS separately gets a conserved total for each, but a transformation that turns one into another isn't refused.
- Proportions and a form's fat are whole numbers from 1 to 2^63 - 1, and each side of a transformation has at least one form.
- A scheme needs at least one form, and may have no transformations. Names are matched by their exact spelling. Transformations have names of their own, which formulas can't use.
- A line may end with LF, CR LF, CR, or Unicode's next-line, line or paragraph separator.
- A number that a double can't hold is refused, whether it's too large, as `1e400` is, or too small, as `1e-400` is.
- A formula can nest 200 deep, to protect the caller's stack. Its length has no limit.
- The totals needn't be the smallest, and a scheme is refused if a weight in one of those that were found doesn't fit in 64 bits.
- A total's weights are in lowest terms, and some may be negative. All the fat may be a combination of the totals, and not one of them.
- Amounts may be negative, since solvers overshoot. That goes for a marked form too, and nothing resets it.
- Like the rest of a statement, `runs out` may be on a later line. The list of forms that C gets doesn't show the mark.
- Whether a rate is positive, negative or exactly 0 goes by its value in doubles. So one that has underflowed to 0 isn't stopped, and keeps its slopes.
- If any transformation's rate is undefined, or is infinite and isn't stopped, all five of the solver's calls fail, even if that transformation changes nothing. The call for derivatives by parameters checks its state and the rates even if there are no parameters.
- A derivative is listed as always zero only if the quantity or parameter appears in the rate of no transformation that changes the form. A marked form counts as appearing in the rate of each transformation that changes it, whichever way that runs. So `T - T`, `0 * T` and a step in T aren't listed, and a parameter's written value plays no part. A form that a transformation gives back, such as a seed, isn't changed by it.
- The derivative of an `if` is that of the branch that's taken, so a jump adds nothing. Each tie of `min` or `max` is judged alone. It takes the slope of the second argument, or 0 if either argument's slope is plainly 0.
- A constant 0 counts as held by a clamp, so `sqrt(0 * melt)` is flat. So does a difference of held values that comes to 0 in doubles, such as `23.3 - min(T, 23.3)`.
- In a slope by an amount or the temperature, a parameter counts as a constant. In a slope by a parameter, so does everything that doesn't mention that one.
- A parameter's value only has to be finite in the end, so `min(1 / 0, 2)` is 2.
- A solver that was written before there were parameters needs only to be rebuilt, however it fills in its `cocoa_State`.
- The dominant transformation converts the most fat per unit of time, in either direction, so it may not have the largest rate. Flows are compared as doubles. A tie goes to the transformation that was written first, and none is dominant if no fat is moving.
- A derivative needn't be truer than the arithmetic of its rate, so a part that rounds to 0 may count as 0 in the derivative too.
- A rate with a switch goes by its own doubles for whether a clamp is at its tie, and whether a difference under a root is 0, unless they've overflowed or underflowed.
- A rate with a switch has the slope of its formula as written, even where an overflow has made the rate itself 0, as in `1 / ln(1 + exp(u))`.
- A negative parameter as an amount's exponent may make a switch of a rate that would have none with the number written in. Where that power overflows, the line above then applies.
- Formulas are evaluated in doubles, in the order written. `max` never gives -0. In a formula's text, parts that are constant appear as their values.
- The small solver prints its table once it's checked, and not as it goes. Where a step's error leaves an amount less than 1e-16 below 0, it takes that for 0, so that a root of it stays defined.
- If a slope by a parameter isn't finite for 0.01 minutes on end, the small solver names the form, the parameter and the minute as it declines. A bad setting exits with 2.
- Any error times a parameter of 0 is below 0.001, but the small solver still checks that parameter's derivatives, and may decline them. It allows 0.001, or a thousandth of the largest of them.
