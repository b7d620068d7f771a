#!/usr/bin/env python3
"""Tests the small solver's numbers against answers that were worked out without it.

It runs in the package's folder, beside hosts.sh, so it has a build of its own.
"""
import re
import subprocess
import time
import unittest

BUILD = "dist/solver"
MINUTES = list(range(0, 81, 5))


def setUpModule():
    subprocess.run(["stet", "build", "--lib", "c", "cocoa.stet", "-o", BUILD], check=True)
    sources = ["hosts/c/temper.c", f"{BUILD}/libcocoa.a", "-pthread", "-lm"]
    subprocess.run(["cc", "-O2", "-iquote", BUILD, *sources, "-o", f"{BUILD}/temper"], check=True)


class Run:
    """What the solver made of a scheme. Its table has the amounts at each minute."""

    def __init__(self, scheme):
        done = subprocess.run([f"{BUILD}/temper", "/dev/stdin"], input=scheme, text=True,
                              capture_output=True)
        self.scheme, self.status, self.errors = scheme, done.returncode, done.stderr
        rows = re.findall(r"^ +(\d+) +[\d.]+((?: +-?\d+\.\d+)+)", done.stdout, re.M)
        self.table = {int(minute): [float(x) for x in amounts.split()] for minute, amounts in rows}


def freezing(rate, definitions="", mark=""):
    return Run(f"form melt {mark}, alpha\n{definitions}\nfreeze: melt -> alpha at {rate}")


class SolverTest(unittest.TestCase):
    def expect_melt(self, run, expected):
        """The run finishes, and its first form is right at each of the minutes that are given."""
        self.assertEqual((run.status, list(run.table)), (0, MINUTES), run.scheme + "\n" + run.errors)
        for minute, melt in expected.items():
            self.assertAlmostEqual(run.table[minute][0], melt, delta=0.001, msg=run.scheme)


class Table(SolverTest):
    def test_a_run_is_held_at_the_melting_point_of_a_clamped_root(self):
        ratio = "exp(-9000 / (T + 273.15)) / exp(-9000 / (25 + 273.15))"
        self.expect_melt(freezing(f"0.02 * melt * sqrt(max(1 - {ratio}, 0))"), {80: 0.6281})

    def test_a_step_lands_on_a_clamp_or_a_steep_switch(self):
        for rate, melt in [("0.2 * melt * sqrt(max(31.1 - T, 0) / (T + 273.15))", 0.1303),
                           ("0.2 * melt * sqrt(max(33.6 - T, 0) / (T + 273.15))", 0.0771),
                           ("0.02 * melt / (1 + exp((T - 25) / 1e-6))", 0.4460)]:
            self.expect_melt(freezing(rate), {80: melt})

    def test_growth_is_faster_than_a_step(self):
        for growth in [150, 300]:
            self.expect_melt(freezing(f"melt * (1e-6 + {growth} * alpha)"), dict.fromkeys(MINUTES[1:], 0))

    def test_a_rate_is_infinite_as_its_form_runs_out(self):
        self.expect_melt(freezing("0.1 / melt", mark="runs out"), dict.fromkeys(MINUTES[1:], 0))

    def test_an_amount_that_really_goes_below_0_is_printed(self):
        self.expect_melt(freezing("0.02 * (1 + melt)"), {80: -0.5962})

    def test_the_example_takes_under_a_second(self):
        with open("examples/tempering.scheme") as file:
            start = time.monotonic()
            run = Run(file.read())
        self.assertLess(time.monotonic() - start, 1)
        self.assertEqual(run.status, 0)
        self.assertTrue(0.735 <= run.table[20][0] <= 0.755)


if __name__ == "__main__":
    unittest.main()
