# Reviews

## 2027-01-08, at 164c0d7
I built the library with `stet build --lib c`, and tried it from callers of my own and in the small solver.
- About 41,000 drawn schemes, with marks, parameters, clamps and switches, were compared with differences in 120-digit arithmetic, at positive, zero and negative amounts. No stop, slope or printed derivative was wrong, beyond rounding and jumps. Slopes at ties of `min` and `max` weren't judged.
- The totals of some 550 drawn schemes agreed with exact elimination.
- Odd names, marks and numbers, formulas of 50,000 terms, 199 nested `if`s on a 1 MB stack, eight threads with their own values, and a caller that traps on floating-point errors showed nothing wrong.
- I timed chains and networks of up to 1,000 forms, changing one thing at a time.

### Bugs
**1. The small solver prints impossible amounts, with no warning, and exits with 0.**

    form melt runs out, alpha runs out
    freeze: melt -> alpha at 0.1 / melt

Melt is `sqrt(1 - 0.2 t)`, so it runs out at minute 5, and the run should end near melt 0 and alpha 1, or say that it can't be done. The table has melt -0.25295 at minute 5 and 0.71714 at minute 10, and ends with **melt 36.26922 and alpha -35.26922**. It's the same with only melt marked, which is the scheme of case 3 in the ticket for `runs out`.

A smooth rate with no marks does it too. With `form melt, alpha` and the rate `melt * (1e-6 + 300 * alpha)`, all the melt should freeze in the first minute. The table ends with melt 1.00000 and alpha -0.00000. With 150 for 300, it ends with melt 0.87683. With 100, it ends right.

**2. A chain of 1,000 forms with one switch on its solid fat takes 110 s and 3.1 GB to compile.** This Python prints the scheme:

    n = 1000
    print("form " + ", ".join(f"c{i} holds {i}" for i in range(1, n + 1)))
    print("let solid = " + " + ".join(f"{i}*c{i}" for i in range(2, n + 1)))
    print("let free = 1/(1+exp((solid-0.8)/0.05))")
    for i in range(1, n): print(f"g{i}: c1 + c{i} -> c{i+1} at 0.1*c1*c{i}*free")

It should take seconds. The same function, written as `(1-tanh((solid-0.8)/0.1))/2`, takes 1 s and 0.35 GB. README.md gives about a second for a chain of this size, and warns only that a switch's derivatives take several times as long. With 200 forms it takes 1 s, and with 500 it takes 15 s.

**3. A root of `T - min(T, 23.3)`, or of `max(T, 23.3) - T`, is refused wherever its clamp holds it at 0.**

    form melt, alpha
    freeze: melt -> alpha at 0.2 * melt * sqrt(max(T, 23.3) - T)

At T = 45, melt 1 and alpha 0, all six derivatives should be 0. The rate is 0 at every temperature above 23.3, and README.md says that a root of what `min` or `max` holds at 0 is flat. It excepts such a difference only in slopes by a parameter. But `derivatives` fails, naming the temperature, and the small solver stops: "At minute 0.00, the net rate of melt has no finite derivative." The call also fails for `melt * sqrt(T - min(T, 23.3))` at T = 20, and for `(melt - min(melt, 0.2))^(2/3)` at melt 0.1. Roots of `23.3 - min(T, 23.3)` and of `max(T - 23.3, 0)` work.

### Known gaps, for the owner to decide
README.md or NOTES.md allows each of these. I tried them, and each could hurt a user.
- **"Final melt, by k" can be far off, and the run gives no warning.** With melt marked and `k * (1 + melt)` at k = 0.02, it's -34.6, and should be 0. That's the open question in NOTES.md.
- **The clamps and switches that README.md advises for fitting can be as far off,** under "as accurate as its time steps". With no mark, `k * max(melt, 0)^(1/3)` at k = 0.1 gives -0.247, and `k * min(max(melt, 0) / 1e-5, 1)` at k = 0.03 gives -33.3. Both should be 0. `0.02 * melt / (1 + exp((T - Tm) / 0.0002))` gives -0.001 by Tm at 23.3, and -0.129 at 23.4, where its own tables show -0.02.
- **One step's overshoot can be more than all the fat.** With alpha marked, `melt -> alpha at 0.001 * melt` and `alpha -> melt at 5 * max(T - 23.3, 0)`, alpha is -1.07 at minute 5, and still -0.92 at the end.
- **The mark doesn't help a law with a root or a logarithm.** With melt marked, `0.1 * sqrt(melt)` stops the small solver at minute 20.04. Avrami's `0.3 * melt * max(-ln(melt), 0)^(2/3)` has no rate at melt 0 or below.
- **A clamped nucleation law is refused.** `melt * exp(-9000 / (T * max(23.3 - T, 0)^2))` has no derivatives from 23.3 up. The same law with parameters for its numbers has them.
- **After an overflow, a rate and its slope can disagree.** At T = 45 and melt 1, `melt / ln(1 + exp(50 * (T - 23.3)))` is given as 0, and by melt as 0.00092. On paper, both are 0.00092.
- **A tie can hide a real slope.** `0.1 * melt * max(23.3 - T, 0) - 0.1 * melt * max(T - 23.3, 0)` is smooth, but at T = 23.3 and melt 1, by T is 0 and not -0.1.
- **A balanced scheme can be refused for the size of a total.** That happened to 43 of 600 drawn tangled schemes, whose forms held 1 to 9 units of fat. Six had 25 forms, and the rest had 50.

## 2027-01-08, at 00ee38d
A second review, which looked where the one above didn't. The code is the same, so its bugs still stand. I used the library from `stet release`.
- About 81,000 drawn rates were compared with one-sided differences in 200-digit arithmetic, at values that were chosen to make ties. Of some 1,600 disagreements and refusals, I read the shortest 200 or so. Those were jumps, rounding, the documented limits, or bug 3 above.
- 475 products of a law in the temperature and a law in the amounts were tried with and without parameters, on both sides of their clamps and at their ties.
- For five laws, the small solver was compared with the integral of the rate, at every melting point from 20 to 35 in steps of 0.1.
- I timed 21 kinds of scheme, with many parameters, tables made of `if`, nested roots and up to 10,000 transformations.
- Nothing was wrong with 30,000 drawn numbers, or with long printed formulas that I read back. 150,000 damaged schemes caused no panic or leak. Callers worked with each rounding mode, with `-Ofast`, in C++, after `fork`, and where one thread drops another's scheme.

### Bugs
The first three have `form melt, alpha`, and their calls are at melt 1 and alpha 0.

**1. At its melting point, a clamped root of a ratio of exponentials gets a huge slope in place of 0.**

    freeze: melt -> alpha at 0.02 * melt * sqrt(max(1 - exp(-9000 / (T + 273.15)) / exp(-9000 / (25 + 273.15)), 0))

At T = 25 the ratio is exactly 1, on paper and in doubles, and the rate is 0. All six derivatives should be 0, since README.md says that such a root is flat "at the clamp's tie too, with or without a switch". But `derivatives` succeeds, and **alpha's by T is -42971.7**, which is the slope on neither side. The printed formula gives 0. The same root gets a false slope at all 221 melting points that I tried, from 15 to 37.

The small solver should end with melt 0.628. It ends with **melt 4.13698 and alpha -3.13698**, and exits with 0. Its answer is wrong for 103 of the 151 melting points, including the example's 27.5 and 33.8. With the ratio written as one exponential, the slope at 25 is 0 and the run is right.

**2. With README.md's own example of a clamp, the small solver prints impossible amounts for some melting points, and exits with 0.**

    freeze: melt -> alpha at 0.2 * melt * sqrt(max(31.1 - T, 0) / (T + 273.15))

It should end with melt 0.130, by the integral of the rate. With 31.0 it ends with 0.13247, and with 31.2 it ends with 0.12825. But with 31.1, melt is **-17.20830 at minute 10, and -2.37705 at the end**. With 33.6, it ends with -0.96785 and not 0.077. The harm is that of bug 1 in the first review, but this rate is slow, and is linear in the amounts. Here the library's slopes are right.

A steep switch does it too. With `0.02 * melt / (1 + exp((T - 25) / 1e-6))`, melt rises to 1.49284 by minute 25.

**3. Making a number a parameter loses all the derivatives of a clamped rate, at every temperature from its melting point up.**

    parameter E = 4000
    freeze: melt -> alpha at 100 * melt * sqrt(exp(-E / (23.3 + 273.15)) - exp(-E / (min(T, 23.3) + 273.15)))

At T = 23.3, 30 and 45, all the derivatives should be 0. They are with 4000 written in, and the small solver then ends with melt 0.18945. NOTES.md's rule 11 says that none is lost, and it counts a difference of held values that comes to 0 as held. But `derivatives` fails, naming melt, and `parameter_derivatives` fails, naming E. The small solver stops at minute 0.00. With the melting point as the parameter instead, `derivatives` fails for 55 of the 221 values, including 23.3.

It can happen with no parameter and no root, too. At T = 45, `melt * (exp(18 / 5) - exp(min(T, 18) / 5))^1.5` is 0 and flat, but its derivatives are refused. With 0.5 for 1.5, they're given.

**4. A chain of 300 forms takes nearly five minutes to compile, once one exponent is a parameter.** This Python prints the scheme:

    n = 300
    print("form " + ", ".join(f"c{i} holds {i}" for i in range(1, n + 1)))
    print("parameter m = 2/3")
    print("let area = " + " + ".join(f"{i}^m*c{i}" for i in range(2, n + 1)))
    for i in range(1, n): print(f"g{i}: c1 + c{i} -> c{i+1} at 0.1*c1*c{i}/(1+area)")

It should take seconds at most. With `(2/3)` written for `m`, it takes 0.1 s. As it stands, it takes 5 s for 100 forms, 60 s for 200 and **286 s for 300**. That grows much faster than bug 2 in the first review, which takes 1 s for 200 forms. I didn't try 1,000.

### Known gaps, for the owner to decide
README.md or NOTES.md allows each of these, and the first review doesn't list them.
- **A fit that starts on a tie is told that its parameters don't matter.** With `melt * min(k, j)` and both at 0.02, the final amounts' derivatives by k and by j are all 0, though lowering either slows the freezing. With `max(k, 0) * melt` at k = 0, the final melt's is 0, where `k * melt` gives -80.
- **A limit on the solid fat can't be fitted once a run reaches it.** With A = 0.8, `0.1 * melt * sqrt(1 - min(alpha, A) / A)` has no derivative by A from minute 44.34. Nor has `0.1 * melt * sqrt(A^2 - min(alpha, A)^2)` from minute 41.69, though README.md names only the first shape.
- **A clamped law stops the solver as its seeds melt away.** With `form alpha, melt, beta`, `alpha -> melt at alpha` and `melt -> beta at 0.1 * melt * (1 - exp(-max(alpha, 0) / 0.01))^(2/3)`, the small solver stops at minute 41.55. Alpha is still above 0, but what's under the root has rounded to 0.
