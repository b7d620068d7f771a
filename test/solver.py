#!/usr/bin/env python3
"""Tests the small solver: its command, its table and its final derivatives.

It runs in the package's folder, beside hosts.sh, so it has a build of its own.
"""
import math
import os
import random
import re
import subprocess
import time
import unittest

BUILD = "dist/solver"
EXAMPLE = "examples/tempering.scheme"
FAT_IS_KEPT = "The fat began at 1 and ended at 1.0000000000."
MINUTES = list(range(0, 81, 5))
PROGRAM = [(0, 45), (10, 25), (20, 25), (25, 31.5), (35, 31.5), (55, 18), (80, 18)]


def setUpModule():
    subprocess.run(["stet", "build", "--lib", "c", "cocoa.stet", "-o", BUILD], check=True)
    sources = ["hosts/c/temper.c", f"{BUILD}/libcocoa.a", "-pthread", "-lm"]
    flags = ["-O2", "-Wall", "-Wextra", "-Werror", "-iquote", BUILD]
    subprocess.run(["cc", *flags, *sources, "-o", f"{BUILD}/temper"], check=True)


def temper(*arguments, **options):
    return subprocess.run([f"{BUILD}/temper", *arguments], text=True, capture_output=True, **options)


class Run:
    """What the solver made of a scheme. It has the amounts and the dominant transformation at each
    minute of the table, and its slopes are the final derivatives, by form and parameter."""

    def __init__(self, scheme, settings=()):
        done = temper("/dev/stdin", *settings, input=scheme)
        self.scheme, self.status, self.errors = scheme, done.returncode, done.stderr
        self.lines = done.stdout.splitlines()
        rows = re.findall(r"^ +(\d+) +([\d.]+)((?: +-?\d+\.\d+)+)(?:  (\S+))?$", done.stdout, re.M)
        self.temperatures, self.table, self.dominant = {}, {}, {}
        for minute, temperature, amounts, dominant in rows:
            self.temperatures[int(minute)] = float(temperature)
            self.table[int(minute)] = [float(amount) for amount in amounts.split()]
            self.dominant[int(minute)] = dominant or None
        slopes = re.findall(r"^Final (\S+), by (\S+): (.*)", done.stdout, re.M)
        self.slopes = {(form, parameter): float(slope) for form, parameter, slope in slopes}


def freezing(rate, definitions="", mark="", settings=()):
    return Run(f"form melt {mark}, alpha\n{definitions}\nfreeze: melt -> alpha at {rate}", settings)


def melt_by_integral(law, limit):
    """Melt that freezes at law(T) * melt. The law may change abruptly at the limit alone."""
    melt, exposure = {0: 1}, 0
    for minute in MINUTES[1:]:
        first, last = temperature_at(minute - 5), temperature_at(minute)
        low, high = sorted([first, last])
        if low == high:
            exposure += 5 * law(low)
        else:
            middle = min(max(limit, low), high)
            exposure += 5 * (integral(law, middle, high) - integral(law, middle, low)) / (high - low)
        melt[minute] = math.exp(-exposure)
    return melt


def integral(law, start, end):
    """Its points crowd toward the start."""
    shares = [(i + 0.5) / 500 for i in range(500)]
    return sum(law(start + (end - start) * u**4) * 4 * u**3 for u in shares) * (end - start) / 500


def slopes_of(final, **values):
    """Each parameter's value, and the derivative of `final` by it, as a central difference."""
    def slope(name, step):
        above, below = (final(**{**values, name: values[name] + by}) for by in (step, -step))
        return (above - below) / (2 * step)

    return {name: (value, slope(name, 1e-6 * value)) for name, value in values.items()}


def temperature_at(minute):
    for (start, first), (end, last) in zip(PROGRAM, PROGRAM[1:]):
        if minute <= end:
            return first + (last - first) * (minute - start) / (end - start)


def laws(width):
    """Each is a name for its kind, a formula in T and Tm, and the same as a function."""
    return [
        ("clamp", "sqrt(max(Tm - T, 0) / (T + 273.15))",
         lambda T, Tm: math.sqrt(max(Tm - T, 0) / (T + 273.15))),
        ("clamp", "sqrt(max(1 - exp(-9000 / (T + 273.15)) / exp(-9000 / (Tm + 273.15)), 0))",
         lambda T, Tm: math.sqrt(max(1 - math.exp(9000 / (Tm + 273.15) - 9000 / (T + 273.15)), 0))),
        ("clamp", "0.01 * max(Tm - T, 0)^2", lambda T, Tm: 0.01 * max(Tm - T, 0)**2),
        ("jump", "if(T < Tm, 1, 0)", lambda T, Tm: T < Tm),
        ("steep switch" if width < 0.01 else "switch", f"1 / (1 + exp((T - Tm) / {width}))",
         lambda T, Tm: (1 - math.tanh((T - Tm) / width / 2)) / 2),
    ]


def melt_by_logistic(seed, growth, minutes):
    """Melt that has frozen for so long at melt * (seed + growth * alpha)."""
    fade = math.exp(-(seed + growth) * max(minutes, 0))
    return (seed + growth) * fade / (seed + growth * fade)


class SolverTest(unittest.TestCase):
    def expect_melt(self, run, expected):
        """The run finishes, and its first form is right at each of the minutes that are given."""
        self.assertEqual((run.status, list(run.table)), (0, MINUTES), run.scheme + "\n" + run.errors)
        for minute, melt in expected.items():
            self.assertAlmostEqual(run.table[minute][0], melt, delta=0.001, msg=run.scheme)


class Command(unittest.TestCase):
    def test_it_needs_a_scheme(self):
        done = temper()
        self.assertEqual((done.returncode, done.stdout), (2, ""))
        self.assertEqual(done.stderr, "Usage: temper SCHEME [NAME=VALUE ...]\n")

    def test_a_missing_file_is_named(self):
        done = temper("missing.scheme")
        self.assertEqual((done.returncode, done.stdout), (1, ""))
        self.assertIn("missing.scheme", done.stderr)

    def test_a_scheme_that_creates_fat_is_refused(self):
        run = Run("form a, b\nleak: a -> 2 b at 1")
        self.assertEqual(run.status, 1)
        self.assertEqual(run.errors, "/dev/stdin:2:1: leak creates fat: it consumes 1 and produces 2\n")

    def test_a_bad_setting_is_named(self):
        for settings in ["j=1", "kk=1", "=1", "k", "k=", "k=fast", "k=0,01", "k=nan", "k=inf",
                         "k=1e400", "k=1e-400", "k=1 k=2"]:
            run = freezing("k * melt", "parameter k = 0.02", settings=settings.split())
            self.assertEqual((run.status, run.lines), (2, []), settings)
            self.assertTrue(run.errors.startswith(f"{settings.split()[-1]}: "), run.errors)

    def test_the_totals_and_the_fat_follow_the_proportions(self):
        run = Run("form pair holds 2, melt\nparameter k = 0.02\nsplit: pair -> 2 melt at k * pair", ["k=0.0125"])
        self.assertEqual((run.status, run.table[80]), (0, [0.36788, 1.26424]))
        self.assertIn("Conserved: +2 pair +1 melt", run.lines)
        self.assertIn("The fat began at 2 and ended at 2.0000000000.", run.lines)
        self.assertEqual(run.slopes, {("pair", "k"): -29.4304, ("melt", "k"): 58.8607})

    def test_a_table_that_could_not_be_written_is_not_a_success(self):
        self.assertEqual(temper(EXAMPLE, preexec_fn=lambda: os.close(1)).returncode, 1)


class Table(SolverTest):
    def test_the_example_is_tempered_in_under_a_second(self):
        with open(EXAMPLE) as file:
            start = time.monotonic()
            run = Run(file.read())
        self.assertLess(time.monotonic() - start, 1)
        self.assertEqual(run.status, 0)
        self.assertIn("Conserved: +1 melt +1 alpha +1 beta' +1 beta_V +1 beta_VI", run.lines)
        self.assertIn(FAT_IS_KEPT, run.lines)

        melt, beta_V = 0, 3
        self.assertTrue(0.735 <= run.table[20][melt] <= 0.755)
        self.assertEqual((run.temperatures[80], run.table[80][beta_V]), (18, 0.97630))
        self.assertEqual(run.dominant[80], "ripen_alpha")

    def test_a_decay_ends_at_one_over_e(self):
        self.assertEqual(freezing("melt / 80").table[80], [0.36788, 0.63212])

    def test_a_run_starts_where_a_switch_is_too_large_for_a_double(self):
        run = freezing("0.2 * melt / (1 + exp((T - 23.3) / 0.02))")
        self.assertEqual(run.table[80], [0.00140, 0.99860])

    def test_a_switch_goes_off_as_seeds_melt_through_every_size_of_double(self):
        run = Run("form alpha, melt, beta\nmelting: alpha -> melt at 20 * alpha\n"
                  "seeded: melt -> beta at 0.1 * melt / (1 + (0.01 / max(alpha, 0))^4)")
        self.assertEqual(run.table[80], [0, 0.98209, 0.01791])
        self.assertEqual(math.copysign(1, run.table[80][0]), 1)

    def test_a_run_starts_where_a_clamp_holds_a_root_at_0(self):
        run = freezing("0.2 * melt * sqrt(max(23.3 - T, 0) / (T + 273.15))")
        self.assertEqual(run.table[80], [0.44249, 0.55751])

    def test_a_run_is_held_at_the_melting_point_of_a_clamped_root(self):
        ratio = "exp(-9000 / (T + 273.15)) / exp(-9000 / (25 + 273.15))"
        self.expect_melt(freezing(f"0.02 * melt * sqrt(max(1 - {ratio}, 0))"), {80: 0.6281})

    def test_a_step_lands_on_a_clamp_or_a_steep_switch(self):
        for rate, melt in [("0.2 * melt * sqrt(max(31.1 - T, 0) / (T + 273.15))", 0.1303),
                           ("0.2 * melt * sqrt(max(33.6 - T, 0) / (T + 273.15))", 0.0771),
                           ("0.02 * melt / (1 + exp((T - 25) / 1e-6))", 0.4460)]:
            self.expect_melt(freezing(rate), {80: melt})

    def test_growth_is_faster_than_a_step(self):
        for growth in [150, 300]:
            self.expect_melt(freezing(f"melt * (1e-6 + {growth} * alpha)"), dict.fromkeys(MINUTES[1:], 0))

    def test_a_rate_is_infinite_as_its_form_runs_out(self):
        self.expect_melt(freezing("0.1 / melt", mark="runs out"), dict.fromkeys(MINUTES[1:], 0))

    def test_an_amount_that_really_goes_below_0_is_printed(self):
        run = freezing("0.02 * (1 + melt)")
        self.assertEqual((run.status, list(run.table)), (0, MINUTES))
        self.assertEqual((run.table[80], run.dominant[80]), ([-0.59621, 1.59621], "freeze"))

    def test_a_mark_stops_an_amount_at_0(self):
        run = freezing("0.02 * (1 + melt)", mark="runs out")
        self.assertEqual((run.status, run.table[80], run.dominant[80]), (0, [0, 1], None))
        self.assertIn(FAT_IS_KEPT, run.lines)

    def test_a_clamped_root_is_right_at_every_melting_point(self):
        _, formula, law = laws(1)[0]
        for limit in [tenths / 10 for tenths in range(200, 351)]:
            run = freezing(f"0.2 * melt * {formula}", f"let Tm = {limit}")
            self.expect_melt(run, melt_by_integral(lambda T: 0.2 * law(T, limit), limit))

    def test_any_law_in_the_temperature_is_right(self):
        rng = random.Random(1)
        for _ in range(30):
            k = 10**rng.choice([rng.uniform(-2, 0), rng.uniform(0, 12)])
            limit = rng.choice([18, 25, 31.5, rng.randint(200, 350) / 10, rng.uniform(18, 45)])
            for _, formula, law in laws(10**rng.uniform(-9, 0)):
                run = freezing(f"{k} * melt * {formula}", f"let Tm = {limit}")
                self.expect_melt(run, melt_by_integral(lambda T: k * law(T, limit), limit))

    def test_growth_from_a_trace_is_right_however_fast_it_is(self):
        rng = random.Random(2)
        for _ in range(30):
            seed, growth = 10**rng.uniform(-12, -3), 10**rng.choice([rng.uniform(-1, 1), rng.uniform(1, 7)])
            for solid in ["alpha", "(1 - melt)"]:
                for seeding, start in [(seed, 0), (f"if(T < 30, {seed}, 0)", 7.5)]:
                    run = freezing(f"melt * ({seeding} + {growth} * {solid})")
                    self.expect_melt(run, {t: melt_by_logistic(seed, growth, t - start) for t in MINUTES[:5]})

    def test_a_form_runs_out_on_time_however_fast_it_goes(self):
        for speed in [0.013, 0.05, 3, 1e3, 1e9]:
            run = freezing(f"if(T < 30, {speed}, 0)", mark="runs out")
            self.expect_melt(run, {t: max(1 - speed * max(t - 7.5, 0), 0) for t in MINUTES[:5]})

    def test_a_form_is_used_up_as_fast_as_it_is_made(self):
        for drain in ["0.05", "5", "if(alpha > 1e-6, 0.05, 0)"]:
            run = Run("form beta', beta, alpha runs out\n"
                      f"make: beta' -> alpha at 0.02 * beta'\nuse: alpha -> beta at {drain}")
            self.expect_melt(run, {t: math.exp(-0.02 * t) for t in MINUTES})
            self.assertLess(max(abs(amounts[2]) for amounts in run.table.values()), 0.001)

    def test_a_trace_that_a_stop_feeds_in_bursts_is_not_taken_for_fast_growth(self):
        run = Run("form melt, alpha runs out, beta\na: melt -> alpha at 0.01\nb: alpha -> melt at 0.05\n"
                  "c: alpha -> beta at alpha\nd: beta -> melt at 0.1 * beta")
        self.expect_melt(run, dict.fromkeys(MINUTES, 1))

    def test_a_fast_balance_is_kept(self):
        for speed in [1, 1e3, 1e6, 1e9]:
            run = freezing(f"{speed * 100} * (melt - T / 50)")
            self.expect_melt(run, {t: temperature_at(t) / 50 for t in MINUTES if t in (15, 30) or t > 55})

    def test_the_traces_in_a_long_chain_are_never_negative(self):
        # The last factor is 1, or is undefined for a negative amount.
        steps = [f"form c{i + 1}\nt{i}: c{i} -> c{i + 1} at 0.1 * c{i} * (1 + 0 * c{i}^1.5)" for i in range(9)]
        run = Run("\n".join(["form c0"] + steps))
        self.expect_melt(run, {t: math.exp(-0.1 * t) for t in MINUTES})
        self.assertAlmostEqual(run.table[80][8], 8**8 / math.factorial(8) * math.exp(-8), delta=0.001)

    def test_the_table_ends_where_a_rate_is_refused(self):
        run = freezing("0.01 * melt * sqrt(T - 29)")
        self.assertEqual((run.status, run.table), (1, {0: [1, 0], 5: [0.84845, 0.15155]}))
        self.assertEqual(run.errors, "At minute 8.00, the rate of freeze isn't finite.\n")

    def test_the_table_is_empty_if_the_first_rate_is_refused(self):
        run = freezing("1 / alpha")
        self.assertEqual((run.status, run.table), (1, {}))
        self.assertEqual(run.errors, "At minute 0.00, the rate of freeze isn't finite.\n")

    def test_the_table_ends_if_the_first_derivatives_are_refused(self):
        run = freezing("0.1 * sqrt(alpha)")
        self.assertEqual((run.status, run.table), (1, {0: [1, 0]}))
        self.assertEqual(run.errors, "At minute 0.00, the net rate of melt has no finite derivative.\n")

    def test_the_table_ends_where_an_amount_grows_without_end(self):
        run = freezing("(1 + alpha)^2 / 22")
        self.assertEqual((run.status, list(run.table)), (1, MINUTES[:5]))
        self.assertRegex(run.errors, r"^At minute 2[12]\.\d\d, .* to within 0\.001")
        for minute, amounts in run.table.items():
            self.assertAlmostEqual(amounts[0], 2 - 1 / (1 - minute / 22), delta=0.001)

    def test_the_table_ends_where_chaos_has_made_a_rounding_matter(self):
        # These are Lorenz's equations, in which an error grows tenfold every 2.5 minutes.
        run = Run("form melt, x, y, z\na: melt -> x at 10 * (y - x) + exp(-T / 45)\n"
                  "b: melt -> y at x * (28 - z) - y\nc: melt -> z at x * y - 8 / 3 * z")
        self.assertEqual(run.status, 1)
        self.assertTrue(10 <= max(run.table) <= 50)
        self.assertRegex(run.errors, rf"^At minute {max(run.table) + 5}\.00, .* to within 0\.001")


class FinalDerivatives(SolverTest):
    def expect_slopes(self, run, form, expected, may_decline=()):
        """`expected` has each parameter's value and the true derivative, or None if there's none."""
        self.assertEqual(list(run.table), MINUTES, run.scheme + "\n" + run.errors)
        declined = [name for name in expected if all(by != name for _, by in run.slopes)]
        self.assertEqual(run.status, 1 if declined else 0, run.scheme)
        for name, (value, slope) in expected.items():
            if name in declined:
                self.assertIn(name, may_decline, run.scheme)
                self.assertRegex(run.errors, rf"by {name}\b")
            else:
                self.assertIsNotNone(slope, run.scheme)
                allowed = max(0.01 * abs(slope), 0.001 / (abs(value) or 1))
                self.assertAlmostEqual(run.slopes[form, name], slope, delta=allowed, msg=run.scheme)

    def test_melt_that_has_run_out_does_not_depend_on_its_rate(self):
        run = freezing("k * (1 + melt)", "parameter k = 0.02", "runs out")
        self.assertAlmostEqual(run.table[80][0], 0, delta=0.001)
        self.expect_slopes(run, "melt", {"k": (0.02, 0)}, may_decline=["k"])

    def test_a_form_that_is_used_up_as_it_is_made_passes_its_supply_on(self):
        run = Run("form melt, alpha runs out, beta\nparameter k = 0.02, g = 0.05\n"
                  "freeze: melt -> alpha at k * melt\nripen: alpha -> beta at g")
        self.assertAlmostEqual(run.table[80][2], 0.7981, delta=0.001)
        self.expect_slopes(run, "beta", {"k": (0.02, 16.152), "g": (0.05, 0)}, may_decline=["k", "g"])

    def test_a_smooth_scheme_keeps_its_derivatives(self):
        for settings, melt, slope in [([], 0.20190, 16.1517), (["k=0.01"], 0.44933, 35.9463)]:
            run = freezing("k * melt", "parameter k = 0.02", settings=settings)
            self.assertEqual((run.status, list(run.table), run.table[80][0]), (0, MINUTES, melt))
            self.assertEqual(run.lines[-2:], [f"Final melt, by k: -{slope}", f"Final alpha, by k: {slope}"])

    def test_a_scheme_that_is_not_linear_agrees_with_its_own_tables(self):
        scheme = ("form melt, alpha, beta\nparameter k = 0.002, Tm = 27, n = 1.5\n"
                  "freeze: melt -> alpha at k * max(Tm - T, 0)^n * melt\n"
                  "ripen: alpha -> beta at 0.1 * alpha^n * (0.2 + beta)")
        slopes, beta = Run(scheme).slopes, 2
        for name, low, high in [("k", 0.0019, 0.0021), ("Tm", 26.9, 27.1), ("n", 1.45, 1.55)]:
            below, above = (Run(scheme, [f"{name}={value}"]).table[80][beta] for value in (low, high))
            self.assertTrue(0.99 < (above - below) / (high - low) / slopes["beta", name] < 1.01, name)

    def test_an_infinite_slope_is_reported_after_the_table(self):
        run = freezing("sqrt(k) * melt", "parameter k = 0")
        self.assertEqual((run.status, run.table[80]), (1, [1, 0]))
        self.assertIn("At minute 0.01, the net rate of melt has no finite derivative by k.", run.errors.splitlines())

    def test_only_the_parameter_that_moves_a_jump_is_declined(self):
        run = freezing("if(T < Tm, k, 0) * melt", "parameter k = 0.02, Tm = 20.7")
        self.assertEqual((run.status, run.table[80][0]), (1, 0.55990))
        self.assertEqual(run.slopes, {("melt", "k"): -16.2371, ("alpha", "k"): 16.2371})
        self.assertIn("by Tm", run.errors)

    def test_a_switch_is_steeper_than_a_step(self):
        run = freezing("0.02 * melt / (1 + exp((T - Tm) / 0.0002))", "parameter Tm = 23.4")
        self.assertAlmostEqual(run.table[80][0], 0.5169, delta=0.001)
        self.expect_slopes(run, "melt", {"Tm": (23.4, -0.01531)}, may_decline=["Tm"])

    def test_an_energy_can_be_fitted_once_the_clamp_is_on_the_difference(self):
        cold = "exp(-E / (23.3 + 273.15)) - exp(-E / ({} + 273.15))"
        for force, may_decline in [(cold.format("min(T, 23.3)"), ["E"]), (f"max({cold.format('T')}, 0)", [])]:
            run = freezing(f"100 * melt * sqrt({force})", "parameter E = 4000")
            self.assertAlmostEqual(run.table[80][0], 0.1894, delta=0.001)
            self.expect_slopes(run, "melt", {"E": (4000, 0.0004965)}, may_decline)

    def test_any_law_in_the_temperature_is_right_or_has_a_jump_to_decline_for(self):
        rng = random.Random(3)
        for _ in range(12):
            k, limit = 10**rng.uniform(-2, -1), rng.randint(40, 70) / 2 + 0.1
            for kind, formula, law in laws(10**rng.uniform(-9, 1)):
                run = freezing(f"k * melt * {formula}", f"parameter k = {k}, Tm = {limit}")
                expected = slopes_of(lambda k, Tm: melt_by_integral(lambda T: k * law(T, Tm), Tm)[80], k=k, Tm=limit)
                self.expect_slopes(run, "melt", expected, ["Tm"] if kind in ("jump", "steep switch") else [])

    def test_any_way_of_ending_is_right_or_declined(self):
        rng = random.Random(4)
        for _ in range(4):
            k, A = 10**rng.uniform(-2.5, 0), rng.uniform(0.2, 0.9)
            for rate, mark, final in [
                ("k * (A + melt)", "runs out", lambda k, A: max((1 + A) * math.exp(-80 * k) - A, 0)),
                ("if(alpha < A, k, 0)", "", lambda k, A: 1 - min(80 * k, A)),
                ("if(alpha < A, k, k * melt)", "",
                 lambda k, A: 1 - 80 * k if 80 * k < A else (1 - A) * math.exp(A - 80 * k)),
                ("k * min(max(A - alpha, 0) / 1e-7, 1)", "", lambda k, A: 1 - min(80 * k, A)),
                ("k * max(A - alpha, 0)^(1/3)", "",
                 lambda k, A: 1 - A + max(A**(2 / 3) - 160 * k / 3, 0)**1.5),
            ]:
                run = freezing(rate, f"parameter k = {k}, A = {A}", mark)
                self.expect_slopes(run, "melt", slopes_of(final, k=k, A=A), may_decline=["k", "A"])

    def test_a_jump_in_the_seeding_of_a_trace_is_not_overlooked(self):
        for seed in [1e-3, 1e-7, 1e-11]:
            growth = -math.log(seed) / 72
            run = freezing(f"melt * (if(T < Tm, {seed}, 0) + {growth} * alpha)", "parameter Tm = 33")
            expected = slopes_of(lambda Tm: melt_by_logistic(seed, growth, 80 - (45 - Tm) / 2), Tm=33)
            self.expect_slopes(run, "melt", expected, may_decline=["Tm"])

    def test_growth_from_a_trace_keeps_its_derivatives(self):
        for seed in [1e-3, 1e-7, 1e-11, 1e-20]:
            growth = -math.log(seed) / 80
            run = freezing("melt * (seed + growth * alpha)", f"parameter seed = {seed}, growth = {growth}")
            expected = slopes_of(lambda **values: melt_by_logistic(minutes=80, **values), seed=seed, growth=growth)
            self.expect_slopes(run, "melt", expected)

    def test_a_fast_balance_keeps_its_derivatives(self):
        for k in [1, 1e4, 1e9]:
            run = freezing("k * melt - j * alpha", f"parameter k = {k}, j = {3 * k}")
            self.expect_slopes(run, "melt", slopes_of(lambda k, j: j / (k + j), k=k, j=3 * k))

    def test_a_parameter_at_the_end_of_its_range_keeps_its_derivative(self):
        self.expect_slopes(freezing("k * 1e9 * melt", "parameter k = 0"), "melt", {"k": (0, -8e10)})
        run = freezing("melt * (seed + alpha)", "parameter seed = 0")
        self.expect_slopes(run, "melt", {"seed": (0, 1 - math.exp(80))})

        # Below 1, the root of alpha has no slope at the start.
        run = freezing("0.02 * melt + 0 * alpha^n", "parameter n = 1")
        self.expect_slopes(run, "melt", {"n": (1, 0)})

    def test_there_is_no_derivative_at_a_tie_that_matters(self):
        for rate, values in [("min(k, j)", {"k": 0.02, "j": 0.02}), ("max(k, 0)", {"k": 0}),
                             ("0.02 + max(k - 1, 0) + max(1 - k, 0)", {"k": 1}),
                             ("if(T < Tm, 0.02, 0)", {"Tm": 25})]:
            run = freezing(f"melt * ({rate})", "\n".join(f"parameter {a} = {b}" for a, b in values.items()))
            self.expect_slopes(run, "melt", {a: (b, None) for a, b in values.items()}, may_decline=values)


if __name__ == "__main__":
    unittest.main()
