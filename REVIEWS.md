# Reviews

## 2027-01-08, at 164c0d7
I built the library with `stet build --lib c`, and tried it from callers of my own and in the small solver.
- About 41,000 drawn schemes, with marks, parameters, clamps and switches, were compared with differences in 120-digit arithmetic, at positive, zero and negative amounts. No stop, slope or printed derivative was wrong, beyond rounding and jumps. Slopes at ties of `min` and `max` weren't judged.
- The totals of some 550 drawn schemes agreed with exact elimination.
- Odd names, marks and numbers, formulas of 50,000 terms, 199 nested `if`s on a 1 MB stack, eight threads with their own values, and a caller that traps on floating-point errors showed nothing wrong.
- I timed chains and networks of up to 1,000 forms, changing one thing at a time.

### Bugs
**1. The small solver prints impossible amounts, with no warning, and exits with 0.**

    form melt runs out, alpha runs out
    freeze: melt -> alpha at 0.1 / melt

Melt is `sqrt(1 - 0.2 t)`, so it runs out at minute 5, and the run should end near melt 0 and alpha 1, or say that it can't be done. The table has melt -0.25295 at minute 5 and 0.71714 at minute 10, and ends with **melt 36.26922 and alpha -35.26922**. It's the same with only melt marked, which is the scheme of case 3 in the ticket for `runs out`.

A smooth rate with no marks does it too. With `form melt, alpha` and the rate `melt * (1e-6 + 300 * alpha)`, all the melt should freeze in the first minute. The table ends with melt 1.00000 and alpha -0.00000. With 150 for 300, it ends with melt 0.87683. With 100, it ends right.

**2. A chain of 1,000 forms with one switch on its solid fat takes 110 s and 3.1 GB to compile.** This Python prints the scheme:

    n = 1000
    print("form " + ", ".join(f"c{i} holds {i}" for i in range(1, n + 1)))
    print("let solid = " + " + ".join(f"{i}*c{i}" for i in range(2, n + 1)))
    print("let free = 1/(1+exp((solid-0.8)/0.05))")
    for i in range(1, n): print(f"g{i}: c1 + c{i} -> c{i+1} at 0.1*c1*c{i}*free")

It should take seconds. The same function, written as `(1-tanh((solid-0.8)/0.1))/2`, takes 1 s and 0.35 GB. README.md gives about a second for a chain of this size, and warns only that a switch's derivatives take several times as long. With 200 forms it takes 1 s, and with 500 it takes 15 s.

**3. A root of `T - min(T, 23.3)`, or of `max(T, 23.3) - T`, is refused wherever its clamp holds it at 0.**

    form melt, alpha
    freeze: melt -> alpha at 0.2 * melt * sqrt(max(T, 23.3) - T)

At T = 45, melt 1 and alpha 0, all six derivatives should be 0. The rate is 0 at every temperature above 23.3, and README.md says that a root of what `min` or `max` holds at 0 is flat. It excepts such a difference only in slopes by a parameter. But `derivatives` fails, naming the temperature, and the small solver stops: "At minute 0.00, the net rate of melt has no finite derivative." The call also fails for `melt * sqrt(T - min(T, 23.3))` at T = 20, and for `(melt - min(melt, 0.2))^(2/3)` at melt 0.1. Roots of `23.3 - min(T, 23.3)` and of `max(T - 23.3, 0)` work.

### Known gaps, for the owner to decide
README.md or NOTES.md allows each of these. I tried them, and each could hurt a user.
- **"Final melt, by k" can be far off, and the run gives no warning.** With melt marked and `k * (1 + melt)` at k = 0.02, it's -34.6, and should be 0. That's the open question in NOTES.md.
- **The clamps and switches that README.md advises for fitting can be as far off,** under "as accurate as its time steps". With no mark, `k * max(melt, 0)^(1/3)` at k = 0.1 gives -0.247, and `k * min(max(melt, 0) / 1e-5, 1)` at k = 0.03 gives -33.3. Both should be 0. `0.02 * melt / (1 + exp((T - Tm) / 0.0002))` gives -0.001 by Tm at 23.3, and -0.129 at 23.4, where its own tables show -0.02.
- **One step's overshoot can be more than all the fat.** With alpha marked, `melt -> alpha at 0.001 * melt` and `alpha -> melt at 5 * max(T - 23.3, 0)`, alpha is -1.07 at minute 5, and still -0.92 at the end.
- **The mark doesn't help a law with a root or a logarithm.** With melt marked, `0.1 * sqrt(melt)` stops the small solver at minute 20.04. Avrami's `0.3 * melt * max(-ln(melt), 0)^(2/3)` has no rate at melt 0 or below.
- **A clamped nucleation law is refused.** `melt * exp(-9000 / (T * max(23.3 - T, 0)^2))` has no derivatives from 23.3 up. The same law with parameters for its numbers has them.
- **After an overflow, a rate and its slope can disagree.** At T = 45 and melt 1, `melt / ln(1 + exp(50 * (T - 23.3)))` is given as 0, and by melt as 0.00092. On paper, both are 0.00092.
- **A tie can hide a real slope.** `0.1 * melt * max(23.3 - T, 0) - 0.1 * melt * max(T - 23.3, 0)` is smooth, but at T = 23.3 and melt 1, by T is 0 and not -0.1.
- **A balanced scheme can be refused for the size of a total.** That happened to 43 of 600 drawn tangled schemes, whose forms held 1 to 9 units of fat. Six had 25 forms, and the rest had 50.
