# Cocoa butter rate equations
Cocoa butter hardens into several crystal forms, and a chocolate maker's researchers keep revising their theory of how one becomes another. This library lets them try a new theory without rewriting their C solver, or working out its derivatives by hand.

You write the theory as a *scheme*, which lists the forms and the transformations between them, each with a formula for its rate. The library compiles it, and refuses any transformation that creates or destroys fat. Your solver keeps the time stepping, and asks the library for rates, exact derivatives, conserved totals and the dominant transformation.

Start with [the first example](#a-first-example) and [writing a scheme](#writing-a-scheme). The library is written in Stet, whose compiler [proves some of its rules](#whats-proved). The [limits](#limits-and-ways-round-them) come last, for when a call is refused or a number surprises you.

## A first example
This program is examples/freeze.c. It compiles a scheme in which melt freezes into the alpha form. Then it asks how fast each amount changes in pure melt at 18 degrees, and how that depends on the melt and the temperature.

```c
#include <stdio.h>
#include <stdlib.h>
#include <string.h>
#include "cocoa.h"

int main(void) {
  const char *text =
      "form melt, alpha\n"
      "freeze: melt -> alpha at 0.1 * (23 - T) * melt\n";
  cocoa_SchemeOrRefusal compiled = cocoa_Scheme_compile((cocoa_Bytes){(const uint8_t *)text, strlen(text)});
  if (compiled.kind == cocoa_SchemeOrRefusal_failed) {
    fprintf(stderr, "%.*s\n", (int)compiled.failed.message.size, compiled.failed.message.data);
    cocoa_drop_Refusal(&compiled.failed);
    return 1;
  }

  // The calls below allocate nothing, and work in this array.
  cocoa_Scheme *scheme = &compiled.ok;
  size_t size = cocoa_Scheme_work_size(scheme);
  cocoa_MutableF64Slice work = {malloc(size * sizeof(double)), size};
  if (!work.data) return 1;

  double amounts[] = {1, 0}, net[2], jacobian[4], by_T[2];
  cocoa_State state = {.temperature = 18, .amounts = {amounts, 2}};
  cocoa_NothingOrProblem call = cocoa_Scheme_net_rates(scheme, &state, work, (cocoa_MutableF64Slice){net, 2});
  if (call.kind != cocoa_NothingOrProblem_ok) return 1;
  printf("Net rates: melt %g, alpha %g\n", net[0], net[1]);

  call = cocoa_Scheme_derivatives(scheme, &state, work, (cocoa_MutableF64Slice){jacobian, 4},
                                  (cocoa_MutableF64Slice){by_T, 2});
  if (call.kind != cocoa_NothingOrProblem_ok) return 1;
  printf("Alpha's derivatives: %g by melt, %g by T\n", jacobian[1], by_T[1]);

  free(work.data);
  cocoa_drop_Scheme(scheme);
}
```

With `stet` and a C compiler installed, run these commands in the project's folder. The first builds the library.

    stet release cocoa.stet --lib c -o dist/c
    cc -O2 -iquote dist/c examples/freeze.c dist/c/libcocoa.a -pthread -lm -o dist/freeze
    dist/freeze

The program prints:

```text
Net rates: melt -0.5, alpha 0.5
Alpha's derivatives: 0.5 by melt, -0.1 by T
```

## The small solver
A small solver comes with the library, so you can try a scheme without writing any C. It takes one unit of the scheme's first form through 80 minutes of tempering. Once the library is built, these commands run it on a theory with five forms:

    cc -O2 -iquote dist/c hosts/c/temper.c dist/c/libcocoa.a -pthread -lm -o dist/temper
    dist/temper examples/tempering.scheme

It prints the conserved totals, the derivatives' formulas, and the amounts every five minutes. Here each … stands for lines that are left out.

```text
Conserved: +1 melt +1 alpha +1 beta' +1 beta_V +1 beta_VI
…
Net rate of melt, by alpha:
let under_alpha = 23.3 - T
0.5 * max(-under_alpha, 0)
…
minute     T     melt    alpha    beta'   beta_V  beta_VI  dominant
     0  45.0  1.00000  0.00000  0.00000  0.00000  0.00000
     5  35.0  1.00000  0.00000  0.00000  0.00000  0.00000
    10  25.0  0.99599  0.00000  0.00379  0.00021  0.00000  freeze_beta'
    15  25.0  0.91590  0.00000  0.04999  0.03411  0.00000  grow_V
…
    80  18.0  0.00004  0.00370  0.01992  0.97630  0.00004  ripen_alpha

The fat began at 1 and ended at 1.0000000000.
```

If the scheme has parameters, you can set them, as in `dist/temper my.scheme k=0.01 Tm=24`. Whether you set them or not, the solver ends with the derivative of each final amount by each parameter.

It checks its numbers, and exits with 1 if any don't pass. [Those checks have limits](#the-small-solvers-table). To write a solver of your own, start from its calls of the library, which are in hosts/c/temper/library.h.

## Writing a scheme
A scheme names its forms, and then its transformations:

    form melt, alpha, β', pair holds 2   # A unit of a form holds 1 unit of fat, unless it says more.
    let cold = max(23.3 - T, 0)          # T is the temperature, in whatever unit your solver uses.

    freeze: melt -> alpha at 0.01 * cold^2 * melt
    seeded: alpha + β' -> 2 β' at exp(-900 / (T + 273.15)) * alpha * β'
    pairing: 2 alpha -> pair at 0.3 * alpha^2 - 0.1 * pair

A transformation has a name, whole-number proportions and a rate, which is how many times it runs per unit of time. The rate is just what you write, so include the amounts in it. A negative rate runs it backward.

A formula has numbers, `T`, forms (meaning their amounts), earlier parameters and `let` names, `+ - * / ^`, `exp`, `ln`, `sqrt`, `tanh`, `min`, `max` and `if(a < b, then, otherwise)`, whose comparison may also be `<=`, `>`, `>=` or `==`. A statement starts on a new line, and may run over several.

If a rate or a derivative comes out infinite or undefined, the call fails and says which one. Two habits avoid that:
- Write `max(alpha, 0)^(2/3)` for a root of an amount that may be 0, where the bare root's slope is infinite.
- Switch off a formula that divides by the undercooling with `if`, as in `if(T < 23.3, exp(-9000 / (T * (23.3 - T)^2)), 0)`. If you clamp the undercooling with `max` instead, the derivative may divide by 0.

### Parameters
A parameter is a number that each call may set, and that you can have derivatives by:

    parameter k = 0.2, Tm = 23.3
    freeze: melt -> alpha at k * max(Tm - T, 0)^2 * melt

Its written value is a finite formula with no names but functions, such as `2/3`. It can't be a proportion or a form's fat. Printed formulas show it by name, and hold for all its values, so a root or a power may get an `if` for the case of 0.

### Forms that run out
If a rate doesn't fall to 0 with the amount that it uses up, mark that form. The two words come last:

    form melt runs out, alpha, pair holds 2 runs out
    freeze: melt -> alpha at 0.02 * (1 + melt)

A marked form has run out when its amount is 0 or less. A transformation is *stopped* wherever its rate, as written, would lower the amount of such a form. So a positive rate is stopped by a form that it consumes on balance, and a negative one by a form that it produces. A seed that's given back stops nothing. Each transformation is judged alone, even while another is making that form.

A stopped transformation has a rate of 0, adds nothing to any net rate or derivative, and isn't dominant. Printed formulas show the stop as an `if`, and `is_always_zero` counts it as a dependence on the marked form. The totals don't change.

## The calls
dist/c/cocoa.h documents each of these calls in full.

| `cocoa_Scheme_…` | What it gives |
|-|-|
| `compile` | A scheme, or a refusal with its reason, line and column |
| `forms`, `transformations` | Their names, fat and proportions, in the order that they were written |
| `parameters` | Their names and written values, in the order that they were written |
| `totals` | The conserved totals, each as a whole-number weight for every form |
| `rates`, `net_rates` | The rate of each transformation, and how fast each form's amount changes |
| `derivatives` | The Jacobian of the net rates, **in columns**, and their derivatives by temperature |
| `dominant` | The transformation that's converting the most fat |
| `rates_with`, `net_rates_with`, `derivatives_with`, `dominant_with` | The same, with values for the parameters, for that call alone. They fail on a wrong count, or a value that isn't finite |
| `parameter_derivatives` | The derivatives of the net rates by the parameters, with **a column for each**. It takes values too |
| `is_always_zero` | Whether a derivative by an amount, the temperature or a parameter is always zero, for a sparsity pattern |
| `net_rate_formula`, `derivative_formula` | A formula as text, which you free with `cocoa_drop_Text` |

Leave `compile` about 1 MB of stack. Threads can share a scheme if each has its own work array, and each may use its own values. The arrays of one call mustn't overlap: that aborts the process, as running out of memory does.

The first example's calls use the parameters' written values. To set them, pass a value for each, in order. An empty slice means the written ones. These lines are for the scheme under [Parameters](#parameters), with `form melt, alpha` before it:

```c
double amounts[] = {0.5, 0.5}, guess[] = {0.1, 25}, net[2], slopes[4];
cocoa_State state = {.temperature = 20, .amounts = {amounts, 2}};
cocoa_F64Slice values = {guess, 2};

cocoa_NothingOrProblem call =
    cocoa_Scheme_net_rates_with(scheme, &state, values, work, (cocoa_MutableF64Slice){net, 2});
if (call.kind == cocoa_NothingOrProblem_ok) printf("%g\n", net[1]);  // 1.25

call = cocoa_Scheme_parameter_derivatives(scheme, &state, values, work, (cocoa_MutableF64Slice){slopes, 4});
if (call.kind == cocoa_NothingOrProblem_ok) printf("%g %g\n", slopes[1], slopes[3]);  // Alpha's are 12.5 0.5

cocoa_Partial by_Tm = {.form = 1, .quantity = {.kind = cocoa_Quantity_parameter, .parameter = 1}};
cocoa_BoolOrProblem is_zero = cocoa_Scheme_is_always_zero(scheme, &by_Tm);
if (is_zero.kind == cocoa_BoolOrProblem_ok) printf("%d\n", is_zero.ok);  // 0
```

## What's proved
The compiler proves the rules in this section. They're about the library, and the scheme as it was read. Reading a scheme's text, printing formulas, and what each operator and function computes are only tested. Nothing is proved about the small solver. A rule for a call holds for its `_with` form too, whatever the parameters' values.

These are proved of the fat and the totals:
- A scheme is refused for creating or destroying fat exactly when one of its transformations does. A balanced one may still be refused because a total is too large, and when that happens is only tested.
- A scheme that compiles has the forms, marks, parameters, proportions and rate formulas that were read.
- However many times a transformation runs, the fat and every reported total stay exactly the same.
- No reported total is a combination of the others, and none is missing: every conserved total with whole-number weights is a combination of them, perhaps with fractions.

These are proved of the rates:
- `rates` gives each formula's value, in doubles, or 0 where its transformation is stopped. So the marks change no rate while every marked form's amount is above 0.
- Each net rate is the sum of the form's changes times those rates, in doubles. Without rounding, those sums would change neither the fat nor a total. That the rounding is small is only tested, and a solver's amounts can drift by it.
- A marked form whose amount is 0 or less never has a negative net rate, though a solver's step can still take it below 0. The proof leaves out a form that one run changes by more than fits in 64 bits.
- No transformation converts more fat per unit of time than the dominant one. These flows are rounded to doubles, so two that differ only in their last digit may tie or swap. That a whole number of fat is rounded correctly isn't proved.

These are proved of the derivatives:
- If a derivative is listed as always zero, your solver gets 0 for it. Changing that quantity or parameter leaves the form's net rate exactly the same, as long as both calls succeed.
- `derivatives` and `parameter_derivatives` put the value of each derivative's formula in the right place. **That those formulas are the true derivatives, and are finite where they should be, is only tested.**

These are proved of the five calls `rates`, `net_rates`, `derivatives`, `parameter_derivatives` and `dominant`, given arrays that don't overlap:
- They give only finite numbers, leave their outputs alone if they fail, and never panic or allocate.
- If the arrays have the right sizes, they fail only where something isn't finite: an input, a rate that isn't stopped, or a net rate, derivative or flow that was asked for.

## What's only tested
The rest is only tested, by examples and on generated input:
- Derivatives have the right values. They're compared with two independent models and with finite differences. One model works in ranges of numbers of any size, so it covers amounts of 0, ties and Arrhenius constants, and says when a slope has to be refused. It pins down over nine in ten of the slopes that are drawn. For the rest, rounding leaves room for more than one answer.
- A switch has its true slopes wherever the rate is finite, within the limits below, and doesn't hide one that's infinite. Single switches of many shapes, up to a steepness of 5e307, are compared with slopes that were worked out on paper. So are switches that divide by an amount, at every decade down to the smallest double. Rates that combine switches, clamps and amounts of 0, up to a steepness of 1e6, are compared with the model, and are never refused.
- A root of something that a clamp holds at 0 adds no slope to a rate, and hides none that's infinite. An exponent that a clamp holds gives the slopes of a fixed one. Both are tried on drawn products, quotients, sums and powers of clamps, with and without switches. Roots are also tried on clamps that compare a law with its value at a limit, by a difference, a ratio or a logarithm, with and without parameters.
- A printed derivative is the true one, and reads back to exactly the solver's value if there's no switch. The text is read back, and compared with both models and with the slopes on paper.
- Making numbers into parameters changes no rate, net rate or dominant transformation, and loses no slope, within the limits below. Drawn rates are compared with their twins that have the numbers written in. Slopes by a parameter, and their text, are compared with the model that works in ranges.
- A stopped transformation adds nothing to a derivative or to a printed formula's value, and the marks change no other slope. Drawn schemes are compared with their twins that have no marks, and 0 for each stopped rate.
- Threads that share a scheme don't see each other's values.
- The small solver's tables agree with answers on paper, for drawn clamps, jumps, steep switches and growth from a trace, and for stops and fast balances. So do its final derivatives, unless they're declined, and those of the smooth schemes aren't.
- Totals are in lowest terms, and small ones are found for compounds of up to four ingredients. But the totals that are found needn't be the smallest. A tangled scheme of 50 forms can be refused as too large, though totals with weights below 10 would do.
- A formula that's written as text reads back as the same formula.

While it finds the totals, the library checks at run time that each division by a common factor is exact. `compile` isn't proved never to panic.

## Limits, and ways round them
A *slope* here is a derivative. A *clamp* is a `min`, `max` or `if` that holds a formula constant, and its *tie* is where the two things that it compares are equal.

### Stops
These rules apply to [forms that run out](#forms-that-run-out):
- A rate that comes to exactly 0 isn't stopped, and keeps its slopes.
- An infinite rate is stopped like any other, but an undefined one still fails the call, as `sqrt(melt)` does once melt is negative.
- Your solver may still overshoot by a step, and nothing resets its amounts.
- As with `if`, the jump adds nothing to a slope. So a sum of these slopes over a run misses that a parameter moves the time at which a transformation stops. Where that matters, the small solver declines to give its final derivatives.

### Clamps
Where `min`, `max` or `if` holds something at the constant 0, its product with anything finite is flat. So is its quotient by anything finite but 0, a sum of such terms, and a root or constant positive power of any of them:

    freeze: melt -> alpha at 0.2 * melt * sqrt(max(23.3 - T, 0) / (T + 273.15))

That goes for the slope by every quantity, at the clamp's tie too, with or without a switch. The power may also be written as `exp(2/3 * ln(max(alpha, 0)))`. The rest of the rate keeps its slope. If the other factor's own slope isn't finite, or is one of those below that can't be told, the call may fail.

The difference between a clamp and its own varying argument doesn't count as held. So a root of `max(T, 23.3) - T` or of `T - min(T, 23.3)` has no derivatives wherever it's 0. Write `max(23.3 - T, 0)` or `max(T - 23.3, 0)` instead.

A negative base has its slopes where a clamp holds its exponent at a whole number, as `(1 - melt / alpha)^max(alpha, 2)` does up to alpha = 2.

Each tie of `min` or `max` is judged alone, and is flat if it can be. So `max(alpha, 0) - max(-alpha, 0)`, which is just alpha, gets a slope of 0 at alpha = 0.

### Steep switches
A smooth switch may be as steep as you like, on the temperature or on an amount:

    freeze: melt -> alpha at 0.2 * melt / (1 + exp((T - 23.3) / 0.02))

You get its derivatives even where the exponential is too large or too small for a double. A rate counts as having a switch if it divides by an exponential, or puts one through a power, `exp`, `ln`, `sqrt` or `tanh`. A power counts as an exponential if its exponent varies, or is more than 10 in size.

A switch may also divide by an amount, and keeps its derivatives however little of that is left:

    seeded: melt -> beta at 0.1 * melt / (1 + (0.01 / max(alpha, 0))^4)

That goes for any quotient, negative power or logarithm that grows as the amounts run out, if the rate then divides by it, or puts it through `exp`, `tanh` or a power other than 0 to 10.

A switched rate's derivatives take several times as long, since they keep each exponential's size apart.

### Printed derivatives
Every derivative is printed by the ordinary rules of calculus, with nothing that only serves to keep a switch in range. For a rate with a switch, the text agrees with the solver's value, apart from rounding, wherever none of its parts overflows, underflows or is undefined. At a tie of `min` or `max`, the two may take different sides. For other rates, the text reads back to exactly the solver's value.

### Slopes that can't be told
A slope smaller than 1e-290 may be given as 0. These slopes can't be told, so they may be refused even though the true one is finite:
- One that passes through a division by 0 or an unclamped `ln(0)`, as in `1 / (1 / melt + 1 / alpha)` at alpha = 0.
- One of a root of something that is 0 or has rounded to 0, with no clamp to hold it there, as in `sqrt(1 - 1 / (1 + exp(-u)))` for a large u. Write that switch as `1 / (1 + exp(u))`, which has no subtraction.
- One that overflows outside a switch, such as an exponent's own slope in `exp(T / 1e-320)`, or the logarithm's in `alpha * ln(alpha)` once alpha is below 1e-308.
- One that needs the logarithm of `exp(exp(u))` where `exp(u)` overflows, as `exp(-exp(u))^b` does at b = 0.
- One of a power whose exponent overflows, or whose base is negative while its exponent is neither constant nor held by a clamp.
- One of a rate that has a value only by rounding, such as `sqrt(-exp(-u))` for a large u.

### Rounding and underflow
Derivatives are rounded as rates are, so a part that rounds to 0 may count as 0 in a slope too. Subtracting nearly equal numbers loses digits, so `melt * (1 - 1 / (1 + exp(-u)))` and its slope by melt are both 0 from u = 37, and `min` and `max` see a tie between numbers that round alike. The rule for a quotient has a subtraction of its own, so the slope of `alpha / (1e-20 + alpha)` at 1 is given as 0.

Only a switch's exponentials and its divisions by an amount are kept in range: anything else that underflows counts as 0, such as the exponential in `1e200 * exp(-u)`, which has no switch. So does a product of more than 30 small factors, even beside a switch. A slope that has a part below 1e-308 loses digits, even if the slope itself is much larger.

### Slopes with parameters
Rates are exactly those of the scheme with its parameters' values written in. So are the derivatives by amounts and temperature, apart from rounding, underflow, the side taken at a tie, and the slopes above that can't be told. There a parameter counts as a constant.

The rules for clamps, ties and switches hold for derivatives by a parameter too, where all that doesn't mention it counts as a constant:
- `sqrt(k * alpha)` has a slope of 0 by k at alpha = 0, and an infinite one at k = 0 for any positive alpha.
- A base of 0 has a slope of 0 by a positive exponent. A negative base has none, unless a clamp holds the exponent, so write `max(alpha, 0)^n` if your solver overshoots.
- What a clamp holds at infinity is flat, as in `1 / (1 + k / max(alpha, 0))` or `exp(n * ln(max(alpha, 0)))`.
- Under a root, write `max(Tm - T, 0)`. By Tm, a root of `Tm - min(T, Tm)` is refused at the tie, and one of `1 - min(T, Tm) / Tm` beyond it too.
- Likewise, clamp a difference of two laws, and not the temperature inside one. From 23.3 up, a root of `exp(-E / (23.3 + 273.15)) - exp(-E / (min(T, 23.3) + 273.15))` is flat by the amounts and the temperature, but is refused by E. To fit E, write `sqrt(max(exp(-E / (23.3 + 273.15)) - exp(-E / (T + 273.15)), 0))`.

For its printed derivatives and its speed, a rate has a switch if any values of its parameters could give it one.

### Speed
For the five forms of the example, net rates take about 0.4 µs and derivatives 0.8 µs. The Jacobian grows with the square of the number of forms. For a chain of 1,000 cluster sizes, compiling takes about a second, net rates 40 µs and derivatives 6 ms. Marking every form about doubles the time for its net rates. Finding the totals of a tangled scheme takes much longer: where each transformation joins four forms at random, it's 0.3 s for 200 forms and about a minute for 1,000.

A switch on a sum of many forms is slow to compile. Where each rate of a chain has `1 / (1 + exp((solid - 0.8) / 0.05))`, and solid sums all the forms, 300 forms take 1 s, and 1,000 take 20 s and 3.5 GB. Write that switch as `(1 - tanh((solid - 0.8) / 0.1)) / 2`, and 1,000 take about a second. Dividing by a sum that has a parameter as an exponent, such as `2^m * c2 + 3^m * c3 + …`, makes a switch too: 300 forms take 2 s, and 1,000 about half a minute. If the amounts themselves have that exponent, 300 take 10 s. For an exponent that you aren't fitting, use `let`.

### The small solver's table
The solver aims to have each amount right to within 0.001, and checks that. It shortens its steps wherever their estimated error is too large, and then runs again more closely, until two runs agree to 0.0005. If they don't, or a run needs more than two million steps for one row, it ends the table, says so with the minute, and exits with 1. An amount that a scheme really takes below 0 is printed.

The check is no proof, since both runs can miss the same thing:
- Growth from a vanishing trace, which is an amount below about 1e-12, may start late or not at all. The example's form V grows from one, and its melt at minute 20 is 0.742, where on paper it's 0.741.
- A burst in a rate that begins and ends within 0.01 minutes may fall between two steps.
- A form that's used up as fast as it's made is stopped and started over and over, which can take seconds. From then on, any amount below about 1e-5 counts as a vanishing trace.

The solver also ends its table where the library refuses a rate, or refuses the derivatives by amounts and temperature at the start or for 0.01 minutes on end.

### The small solver's final derivatives
A final derivative is close enough if it's within 1% of the truth, or if its error times the parameter's value is below 0.001. The solver adds up the library's slopes over a run, and checks each sum against two more runs, with that parameter nudged up and down. If the library refuses one of those runs, it goes by the other.

If a parameter's derivatives don't pass, the solver *declines*: it finishes its table, names the parameter, prints no number by it, and exits with 1. Expect that where a parameter moves a stop or a jump, or stands at a tie. So to fit Tm, use a smooth switch or a clamp, and not `if(T < Tm, k, 0)`. It declines for every parameter if the library refuses its slopes by any, and as a rule if a form is used up as fast as it's made.

This check can miss what the table's can. Its runs take time: a scheme with 30 forms and 30 parameters needs about 15 s.
