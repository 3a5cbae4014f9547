#!/usr/bin/env python3
"""Compares the built program, $PROGRAM, with a plain model on random studies.

The model follows README.md and NOTES.md. It works on exact fractions, rounds after each operation,
and factors afresh for every trial. Every row of --details, every line of the summary and the
recommended answers have to match exactly.
"""
import itertools
import math
import multiprocessing
import os
import random
import re
import subprocess
from collections import Counter, namedtuple
from fractions import Fraction

Format = namedtuple("Format", "name exponent fraction add multiply divide convert fused", defaults=[None])
Study = namedtuple("Study", "formats systems tolerance max_corrections stop")
TWO = Fraction(2)
CAUTION = "This assumes a free, exact test for stopping. Before you build it, try --stop fixed or a share."


class Breakdown(Exception):
    pass


def leading_power(x):
    power = x.numerator.bit_length() - x.denominator.bit_length()
    return power if abs(x) >= TWO**power else power - 1


class Trial:
    def __init__(self, matrix, constants, mix, tolerance, max_corrections, stop):
        self.cost, self.corrections, self.answer, self.too_large = 0, 0, None, None
        self.matrix, self.constants = matrix, constants
        self.narrow, self.kept, self.wide = mix
        try:
            self.start()
            if stop == "exact":
                self.outcome = self.refine(tolerance, max_corrections)
            elif stop == "fixed":
                self.outcome = self.refine_blindly(tolerance, max_corrections)
            else:
                self.outcome = self.refine_to_share(tolerance, max_corrections, Fraction(stop))
        except Breakdown as breakdown:
            self.outcome = str(breakdown)

    def run(self, form, operation, exact):
        self.cost += getattr(form, operation)
        if exact == 0:
            return exact
        bias = 2 ** (form.exponent - 1) - 1
        step = TWO ** (max(leading_power(exact), 1 - bias) - form.fraction)
        rounded = round(exact / step) * step  # Python rounds a tie to even.
        if abs(rounded) >= 2 ** (bias + 1):
            raise Breakdown(f"overflow in the {self.stage}")
        return rounded

    def convert(self, form, xs, scale=0):
        return [self.run(form, "convert", x * TWO**scale) for x in xs]

    def load(self, form, rows, what, is_charged_if_it_overflows=False):
        self.stage, before = "input", self.cost
        try:
            return [self.convert(form, row) for row in rows]
        except Breakdown:
            count = sum(map(len, rows)) if is_charged_if_it_overflows else 0
            self.cost, self.too_large = before + count * form.convert, what
            raise

    def subtract_products(self, form, start, left, right):
        for a, b in zip(left, right):
            if form.fused is None:
                start = self.run(form, "add", start - self.run(form, "multiply", a * b))
            else:
                start = self.run(form, "fused", start - a * b)
        return start

    def miss(self):
        worst = max(
            abs(b - sum(a * x for a, x in zip(row, self.answer)))
            for row, b in zip(self.matrix, self.constants)
        )
        return worst and worst / max(map(abs, self.constants))

    def factor(self):
        rows = self.load(self.narrow, self.matrix, "narrow matrix", is_charged_if_it_overflows=True)
        self.narrow_matrix = [list(row) for row in rows]
        self.stage = "factorization"
        size = len(rows)
        order = list(range(size))
        for k in range(size):
            best = max(range(k, size), key=lambda i: abs(rows[i][k]))
            rows[k], rows[best], order[k], order[best] = rows[best], rows[k], order[best], order[k]
            if rows[k][k] == 0:
                raise Breakdown("zero pivot")
            for row in rows[k + 1 :]:
                row[k] = self.run(self.narrow, "divide", row[k] / rows[k][k])
                for j in range(k + 1, size):
                    row[j] = self.subtract_products(self.narrow, row[j], [row[k]], [rows[k][j]])
        self.rows, self.order = rows, order

    def solve(self, residual):
        target = leading_power(max(abs(a) for row in self.narrow_matrix for a in row)) // 2
        scale = target - leading_power(max(map(abs, residual))) if any(residual) else 0
        self.stage = "substitution"
        x = self.convert(self.narrow, [residual[i] for i in self.order], scale)
        for i, row in enumerate(self.rows):
            x[i] = self.subtract_products(self.narrow, x[i], row[:i], x[:i])
        for i, row in reversed(list(enumerate(self.rows))):
            rest = self.subtract_products(self.narrow, x[i], row[i + 1 :], x[i + 1 :])
            x[i] = self.run(self.narrow, "divide", rest / row[i])
        self.stage = "answer"
        return self.convert(self.kept, x, -scale)

    def start(self):
        self.factor()
        [self.wide_constants] = self.load(self.wide, [self.constants], "constants")
        self.wide_matrix = self.narrow_matrix if self.wide == self.narrow else None
        self.answer, self.earlier = self.solve(self.wide_constants), []

    def residual(self):
        self.wide_matrix = self.wide_matrix or self.load(self.wide, self.matrix, "wide matrix")
        self.stage = "residual"
        x = self.answer if self.wide == self.kept else self.convert(self.wide, self.answer)
        rows = zip(self.wide_matrix, self.wide_constants)
        return [self.subtract_products(self.wide, b, a, x) for a, b in rows]

    def correct(self, residual):
        self.earlier.append(self.answer)
        change = self.solve(residual)
        self.answer = [self.run(self.kept, "add", a + b) for a, b in zip(self.answer, change)]
        self.corrections += 1

    def stall(self, max_corrections):
        if self.answer in self.earlier:
            return "stalled: the answer repeats"
        if self.corrections == max_corrections:
            return "stalled: out of corrections"

    def refine(self, tolerance, max_corrections):
        while self.miss() > tolerance:
            if stall := self.stall(max_corrections):
                return stall
            self.correct(self.residual())
        return "solved"

    def refine_blindly(self, tolerance, count):
        for _ in range(count):
            self.correct(self.residual())
        return "solved" if self.miss() <= tolerance else "stalled: out of corrections"

    def refine_to_share(self, tolerance, max_corrections, share):
        self.stage = "threshold"  # The program has no such overflow, so one would be a mismatch.
        [rounded] = self.convert(self.wide, [share])
        threshold = self.run(self.wide, "multiply", rounded * max(map(abs, self.wide_constants)))
        while max(map(abs, residual := self.residual())) > threshold:
            if stall := self.stall(max_corrections):
                return stall
            self.correct(residual)
        return "solved" if self.miss() <= tolerance else "stopped too soon"


def try_mix(systems, mix, tolerance, max_corrections, stop):
    """Returns each system's trial. With a fixed count, it starts afresh for each count."""
    for allowed in range(max_corrections + 1) if stop == "fixed" else [max_corrections]:
        trials = (Trial(*system, mix, tolerance, allowed, stop) for system in systems)
        if allowed == max_corrections:
            return list(trials)
        solved = list(itertools.takewhile(lambda trial: trial.outcome == "solved", trials))
        if len(solved) == len(systems):
            return solved


def try_study(study):
    """Returns each allowed mix's trials, in the order of the input."""
    systems = [
        ([[Fraction(a) for a in row[:-1]] for row in rows], [Fraction(row[-1]) for row in rows])
        for rows in study.systems
    ]
    return {
        mix: try_mix(systems, mix, Fraction(study.tolerance), study.max_corrections, study.stop)
        for mix in itertools.product(study.formats, repeat=3)
        if mix[0].fraction <= mix[1].fraction <= mix[2].fraction
    }


def rounded_up(ratio):
    if ratio == 0:
        return ratio
    step = Fraction(10) ** (leading_power(ratio) * 3 // 10 - 9)
    while math.ceil(ratio / step) >= 100:
        step *= 10
    return math.ceil(ratio / step) * step


def count(n, noun):
    return f"{n:,} {noun}{'' if n == 1 else 's'}"


def failures(trials):
    verbs = {"stalled:": "stalls", "overflow": "overflows", "zero": "has a zero pivot"}
    verbs["stopped"] = "stops too soon"
    samples = {}
    for s, trial in enumerate(trials):
        if trial.outcome != "solved":
            samples.setdefault(verbs[trial.outcome.split()[0]], []).append(s)
    return "; ".join(
        f"{verb} on s{first}" + (f" and {len(rest)} more" if rest else "")
        for verb, (first, *rest) in samples.items()
    )


def total_cost(trials):
    return sum(trial.cost for trial in trials)


def passing_mixes(trials):
    """Returns the mixes that solve every sample, with the cheapest first."""
    passing = (mix for mix in trials if all(trial.outcome == "solved" for trial in trials[mix]))
    return sorted(passing, key=lambda mix: total_cost(trials[mix]))


def recommend(trials):
    bits = lambda mix: sum(f.exponent + f.fraction for f in mix)
    return min(passing_mixes(trials), key=lambda mix: (total_cost(trials[mix]), bits(mix)), default=None)


def summary(trials, best, stop):
    """Returns the lines below the summary's heading, as cells."""
    names = lambda mix: [f.name for f in mix]
    total = lambda mix: total_cost(trials[mix])
    solved = lambda mix: sum(trial.outcome == "solved" for trial in trials[mix])
    passing = passing_mixes(trials)
    failing = [mix for mix in trials if mix not in passing]
    lines, verdict = [], "No combination solves every sample."
    if passing:
        sentence = "Cheapest: factor in {}, answer in {}, residual in {}, at a cost of {:,}."
        verdict = sentence.format(*names(best), total(best))
        lines += [[""], ["These solve every sample:"]]
        lines.append(["factor", "answer", "residual", "cost", "most corrections"])
        for mix in [best] + [mix for mix in passing if mix != best]:
            most = max(trial.corrections for trial in trials[mix])
            lines.append(names(mix) + [f"{total(mix):,}", str(most)])
    if failing:
        lines += [[""], ["These fail on at least one sample:"]]
        lines.append(["factor", "answer", "residual", "solved", "failures"])
        for mix in failing:
            lines.append(names(mix) + [f"{solved(mix)}/{len(trials[mix])}", failures(trials[mix])])
    lines += [[""], [verdict]]
    if best and stop == "exact":
        lines.append([CAUTION])
    elif best:
        costs = [trial.cost for trial in trials[best]]
        most = count(max(trial.corrections for trial in trials[best]), "correction")
        dearest = f"The dearest sample is s{costs.index(max(costs))}, at {max(costs):,}."
        lines.append([f"{'Always make' if stop == 'fixed' else 'Allow'} {most}. {dearest}"])
    return lines


def draw_system(rng):
    size, power = rng.randint(1, 5), rng.choice([0, 0, 0, 0, 0, -6, -3, 2, 4, 4, 37, -310])
    digits = rng.choice([1, 3, 20])
    largest = 6 * 10**digits  # With a power of 4, that's just inside a half's range.
    draw = lambda power: f"{rng.randint(-largest, largest)}e{power - digits}"
    constant_power = power + rng.choice([0, 0, 0, -4, 1, 2, 4])
    rows = [[draw(power) for _ in range(size)] + [draw(constant_power)] for _ in range(size)]
    if size > 1 and rng.random() < 0.3:  # Make it singular, or nearly so.
        rows[1][:-1] = [a.replace("e", f".0{rng.randint(0, 9)}e") for a in rows[0][:-1]]
    elif rng.random() < 0.3:  # Mix in zeros, and numbers of very different sizes.
        vary = lambda a: rng.choice([a, a, "0", draw(power - rng.randint(1, 30))])
        rows = [list(map(vary, row)) for row in rows]
    return rows


def draw_formats(rng, may_fuse):
    widths = [(8, 7), (5, 10), (8, 23), (11, 52), (4, 3), (rng.randint(2, 11), rng.randint(1, 52))]
    choose, highest = rng.sample, None
    if rng.random() < 0.25:  # Repeated widths and few prices make ties.
        choose, highest = rng.choices, 1
    formats = [
        Format(f"f{i}", *width, *(rng.randint(0, highest or width[1] ** 2) for _ in range(4)))
        for i, width in enumerate(choose(widths, k=rng.randint(1, 4)))
    ]
    if may_fuse:  # The instruction may be missing, free, or dearer than a multiply and an add.
        prices = lambda f: [None, 0, rng.randint(0, f.multiply + f.add), f.multiply + f.add + 1]
        formats = [f._replace(fused=rng.choice(prices(f))) for f in formats]
    return formats


def draw_study(rng, stop, may_fuse):
    formats = draw_formats(rng, may_fuse)
    systems = [draw_system(rng) for _ in range(rng.randint(1, 3))]
    tolerance = rng.choice(["0", "0.1", "1e-3", "1e-6", "1e-12"])
    return Study(formats, systems, tolerance, rng.choice([0, 2, 12]), stop)


def input_text(study):
    settings = lambda f: (f"{key}={n}" for key, n in zip(f._fields[1:], f[1:]) if n is not None)
    text = "".join(f"format {f.name} {' '.join(settings(f))}\n" for f in study.formats)
    for s, rows in enumerate(study.systems):
        text += f"system s{s}\n" + "".join(f"{' '.join(row[:-1])} = {row[-1]}\n" for row in rows)
    return text


def run_program(study):
    command = [os.environ["PROGRAM"], "--details", "--answers"]
    command += ["-t", study.tolerance, "-n", str(study.max_corrections)]
    command += ["--stop", study.stop] if study.stop != "exact" else []
    return subprocess.run(command, input=input_text(study), capture_output=True, text=True)


def expect(got, wanted):
    assert got == wanted, f"got {got}, wanted {wanted}"


# Each of the next three takes its part of the report from `lines`, an iterator.
def compare_details(lines, study, trials):
    next(lines)  # This names the columns.
    for s in range(len(study.systems)):
        for mix in trials:
            trial = trials[mix][s]
            *names, cost, corrections, miss, outcome = next(lines).split(None, 7)
            expect(names, [f"s{s}"] + [f.name for f in mix])
            expect((outcome, int(corrections)), (trial.outcome, trial.corrections))
            expect(None if miss == "-" else Fraction(miss), trial.answer and rounded_up(trial.miss()))
            expect(cost, f"{trial.cost:,}")
    expect(next(lines), "")


def compare_summary(lines, study, trials, best):
    factored = {
        (s, mix[0])
        for mix in trials
        for s, trial in enumerate(trials[mix])
        if trial.too_large != "narrow matrix"
    }
    tried = f"{count(len(trials), 'combination')} on {count(len(study.systems), 'sample')}"
    expect(next(lines), f"Tried {tried}, from {count(len(factored), 'factorization')}.")
    for cells in summary(trials, best, study.stop):
        expect(re.split("  +", next(lines)), cells)


def compare_answers(lines, recommended_trials):
    for s, trial in enumerate(recommended_trials):
        expect(next(lines), "")
        name, miss = next(lines).removesuffix(":").split(" misses by ")
        expect((name, Fraction(miss)), (f"s{s}", rounded_up(trial.miss())))
        for j, x in enumerate(trial.answer):
            name, value = next(lines).split(" = ")
            expect((name, Fraction(value)), (f"  x{j + 1}", x))


def compare(done, study, trials):
    lines, best = iter(done.stdout.splitlines()), recommend(trials)
    compare_details(lines, study, trials)
    compare_summary(lines, study, trials, best)
    if best:
        compare_answers(lines, trials[best])
    expect(list(lines), [])
    expect(done.returncode, 0 if best else 1)


def endings(trials):
    """Yields how each trial ended, and then whether there was a recommendation and a tie."""
    for trial in itertools.chain(*trials.values()):
        yield f"too large: {trial.too_large}" if trial.too_large else trial.outcome
    totals = [total_cost(trials[mix]) for mix in passing_mixes(trials)]
    if totals:
        yield "recommended"
        if totals.count(min(totals)) > 1:
            yield "tied for cheapest"


def check_rule(stops, wanted_endings, may_fuse):
    rng, reached = random.Random(1), Counter()
    for i in range(int(os.environ.get("STUDIES", 250))):
        study = draw_study(rng, stops[i % len(stops)], may_fuse)
        done, trials = run_program(study), try_study(study)
        try:
            compare(done, study, trials)
        except Exception as error:
            raise AssertionError(f"from {done.args} on\n{input_text(study)}{done.stderr}") from error
        reached.update(endings(trials))
    print(dict(reached), flush=True)
    missing, extra = wanted_endings - set(reached), set(reached) - wanted_endings
    assert not missing and not extra, f"{stops} never reached {missing}, or also reached {extra}"


# A rule's studies have to reach all of its endings, or they'd leave some of its code untried.
FIXED_ENDINGS = {
    "solved",
    "stalled: out of corrections",
    "zero pivot",
    "too large: narrow matrix",
    "too large: wide matrix",
    "too large: constants",
    "overflow in the factorization",
    "overflow in the substitution",
    "overflow in the answer",
    "overflow in the residual",
    "recommended",
    "tied for cheapest",
}
EXACT_ENDINGS = FIXED_ENDINGS | {"stalled: the answer repeats"}
SHARE_ENDINGS = EXACT_ENDINGS | {"stopped too soon"}

if __name__ == "__main__":
    shares = ["0", "0.999", "0.05", "7e-4", "5e-7", "1e-13"]
    rules = [(["exact"], EXACT_ENDINGS), (["fixed"], FIXED_ENDINGS), (shares, SHARE_ENDINGS)]
    with multiprocessing.Pool(4) as pool:
        pool.starmap(check_rule, [(*rule, may_fuse) for rule in rules for may_fuse in (False, True)])
