#!/usr/bin/env python3
"""Checks the built program's tables, reports and lists against the spec, in exact fractions.

It shares nothing with the program: the 16-bit values come from Python's struct module.
"""
import bisect
import itertools
import math
import os
import random
import re
import struct
import subprocess
import sys
from fractions import Fraction

POSITIVE = struct.unpack("<31744e", struct.pack("<31744H", *range(0x7C00)))
HALVES = [-x for x in reversed(POSITIVE[1:])] + list(POSITIVE)
FAILED_SLOT = b"\x00\x7e" * 4


def neighbors(x):
    if abs(x) > HALVES[-1]:
        return set()
    return {HALVES[bisect.bisect_right(HALVES, x) - 1], HALVES[bisect.bisect_left(HALVES, x)]}


def properties(matrix):
    a, b, c, d = map(Fraction, matrix)
    return a * d - b * c, -a / c if c else None


def errors(truth, stored):
    (true_det, true_focus), (det, focus) = properties(truth), properties(stored)
    if focus is None or true_focus is None:
        return abs(det - true_det), 0 if focus == true_focus else math.inf
    return abs(det - true_det), abs(focus - true_focus)


def roundings(truth):
    return list(itertools.product(*map(neighbors, truth)))


def meets(found, bounds):
    return found[0] <= bounds[0] and found[1] <= bounds[1]


def moved(matrix, plane):
    a, b, c, d = map(Fraction, matrix)
    return a + Fraction(plane) * c, b + Fraction(plane) * d, c, d


def to_half(distance):
    return struct.unpack("<e", struct.pack("<e", distance))[0] + 0.0


def auto_plane(lens, bounds):
    """The plane that NOTES.md says is chosen, found by trying every rounding at every candidate."""
    distances = sorted(-a / c for a, _, c, _ in lens if c != 0 and abs(a / c) <= 65504)
    if not distances:
        return 0.0
    middle = to_half((distances[0] + distances[-1]) / 2)
    places = [k * (len(distances) - 1) // 16 for k in range(17)]

    def rank(plane):
        truths = [moved(matrix, plane) for matrix in lens]
        stored = sum(any(meets(errors(t, m), bounds) for m in roundings(t)) for t in truths)
        return -stored, abs(plane - middle), plane

    return min({0.0, middle, *(to_half(distances[place]) for place in places)}, key=rank)


def run(lens, bounds, plane=None, more=()):
    with open("lens.csv", "w") as file:
        file.write("position,a,b,c,d\n")
        file.writelines(f"p{i},{a!r},{b!r},{c!r},{d!r}\n" for i, (a, b, c, d) in enumerate(lens))
    options = ["-o", "table", "--det-bound", repr(bounds[0]), "--focus-bound", repr(bounds[1]), *more]
    if plane is not None:
        options += ["--plane", str(plane)]
    done = subprocess.run([os.environ["PROGRAM"], "lens.csv", *options], capture_output=True, text=True)
    assert done.stderr == "", done.stderr
    with open("table", "rb") as file:
        return done.returncode, done.stdout, file.read()


def run_with_list(lens, bounds, plane):
    """Checks that the list changes nothing else, and returns its rows too."""
    without = run(lens, bounds, plane)
    os.remove("table")
    assert run(lens, bounds, plane, ["--errors", "list"]) == without
    with open("list", newline="") as file:
        header, *rows, rest = file.read().split("\n")
    assert header == "slot,position,status,determinant,back_focus" and rest == ""
    rows = [row.split(",") for row in rows]
    assert [row[:2] for row in rows] == [[str(i), f"p{i}"] for i in range(len(lens))]
    return *without, [row[2:] for row in rows]


def float_above(error):
    if error > sys.float_info.max:
        return math.inf
    return float(error) if float(error) >= error else math.nextafter(float(error), math.inf)


def best_try_order(found, bounds):
    """The order that NOTES.md gives, in which errors and shares are compared as floats."""
    det, focus = map(float_above, found)
    if bounds[1] == 0:
        return focus == math.inf, focus, det
    if bounds[0] == 0:
        return focus == math.inf, det, focus
    smaller, larger = sorted([det / bounds[0], focus / bounds[1]])
    return focus == math.inf, larger, smaller, focus, det


def check_best_try(truth, bounds, line):
    """Checks that a failure's line gives the errors of its best rounding, a little rounded up."""
    if not roundings(truth):
        assert line == "an entry is outside -65504 to 65504", line
        return None
    shown = tuple(map(float, re.search(r"determinant (\S+), back focus (\S+)\)", line).groups()))
    tries = [errors(truth, stored) for stored in roundings(truth)]
    best = min(tries, key=lambda found: best_try_order(found, bounds))
    assert all(is_shown_as(*each) for each in zip(best, shown, bounds)), (truth, bounds, line)
    return shown


def is_shown_as(error, shown, bound):
    if error > sys.float_info.max:
        return shown == math.inf
    is_near = shown <= math.nextafter(float(error) * 1.01, math.inf)
    return error <= shown and is_near and (shown <= bound) == (error <= bound)


def check_as_controller(table, lens, bounds, every):
    """Finds each back focus from the table's bytes alone, and compares it with the file's."""
    plane = Fraction(struct.unpack("<e", table[-2:])[0])
    for i in range(0, len(lens), every):
        stored_a, _, stored_c, _ = struct.unpack_from("<4e", table, 8 * i)
        _, true_focus = properties(lens[i])
        if not math.isnan(stored_a) and true_focus is not None:
            assert abs(plane - Fraction(stored_a) / Fraction(stored_c) - true_focus) <= bounds[1]


def check(lens, bounds, every=1, plane=None):
    """Checks one run, or just every so many of its positions. Returns how many failed."""
    code, report, table, rows = run_with_list(lens, bounds, plane)
    if plane is None:
        assert len(table) == 8 * len(lens) and "Plane" not in report
    else:
        assert table[8 * len(lens) :] == struct.pack("<e", to_half(plane))
        assert float(report.splitlines()[1].removeprefix("Plane: ")) == to_half(plane)
        check_as_controller(table, lens, bounds, every)
        lens = [moved(matrix, to_half(plane)) for matrix in lens]

    failed = [i for i in range(len(lens)) if table[8 * i : 8 * i + 8] == FAILED_SLOT]
    assert re.findall(r"^FAILED (p\d+) ", report, re.M) == [f"p{i}" for i in failed]
    assert report.startswith(f"Stored {len(lens) - len(failed):,} of {len(lens):,} ")
    assert code == (1 if failed else 0)
    assert [i for i, row in enumerate(rows) if row[0] != "stored"] == failed

    reasons = dict(re.findall(r"^FAILED p\d+ \(slot (\d+)\): (.*)$", report, re.M))
    stored_errors, best_tries = {}, []
    for i in range(0, len(lens), every):
        truth, slot = lens[i], table[8 * i : 8 * i + 8]
        if slot == FAILED_SLOT:
            assert not any(meets(errors(truth, m), bounds) for m in roundings(truth)), (truth, bounds)
            if best_try := check_best_try(truth, bounds, reasons[str(i)]):
                best_tries.append(best_try)
                assert rows[i][0] == "missed"
                assert reasons[str(i)].endswith("determinant {}, back focus {})".format(*rows[i][1:]))
            else:
                assert rows[i] == ["out of range", "", ""]
        else:
            stored = struct.unpack("<4e", slot)
            assert stored in roundings(truth), (truth, stored)
            stored_errors[i] = errors(truth, stored)
            assert meets(stored_errors[i], bounds), (truth, bounds)
            listed = zip(stored_errors[i], map(float, rows[i][1:]), bounds, strict=True)
            assert all(is_shown_as(*each) for each in listed), (truth, bounds, rows[i])

    if stored_errors:
        lines = report.split("Worst errors in the table:\n")[1].splitlines()
        for which in (0, 1):
            shown, i = re.search(r"(\S+) at p(\d+) ", lines[which]).groups()
            assert rows[int(i)][1 + which] == shown
            shown, i = float(shown), int(i)
            assert all(found[which] <= shown <= bounds[which] for found in stored_errors.values())
            there = errors(lens[i], struct.unpack_from("<4e", table, 8 * i))[which]
            assert shown <= math.nextafter(float(there) * 1.01, math.inf), report

    # The worst with the failures counted is the worst of their best tries and of the table.
    if every == 1:
        _, heading, rest = report.partition("Worst errors, counting failures:\n")
        assert bool(heading) == bool(best_tries), report
        for which, line in enumerate(rest.splitlines()):
            shown = float(re.search(r"(\S+) at p", line).group(1))
            worst = max(found[which] for found in [*stored_errors.values(), *best_tries])
            assert is_shown_as(worst, shown, bounds[which]), report
    return len(failed)


def check_auto(lens, bounds):
    code, report, table = run(lens, bounds, "auto")
    printed = report.splitlines()[1].removeprefix("Plane: ")
    assert float(printed) == auto_plane(lens, bounds), (lens, bounds)
    assert run(lens, bounds, printed) == (code, report, table)
    assert check(lens, bounds, plane=float(printed)) <= check(lens, bounds)


def zoom(count):
    """A 24 to 70 mm zoom of two thin lenses, whose focal lengths are -50 and 35."""
    lens = []
    for i in range(count):
        focal_length = 24 + 46 * i / (count - 1)
        gap = 1750 / focal_length - 15
        lens.append((1 + gap / 50, gap, -1 / focal_length, 1 - gap / 35))
    return lens


def odd_entry(rng):
    x = rng.uniform(-1, 1)
    half = rng.choice(HALVES)
    odd = [0.0, -0.0, half, math.nextafter(half, 0), 65504.0, x * 70000, x * 1e-5, x * 1e-7]
    return rng.choice(odd + [math.ldexp(x, -rng.randrange(1075))] + [x * 2, x * 100] * 4)


def moves_onto(entry, plane, rng):
    """A matrix whose a and b move to the entry, but for what's lost in writing them as floats."""
    c, d = odd_entry(rng), odd_entry(rng)
    return entry - plane * c, entry - plane * d, c, d


def check_planes(rng):
    assert check(zoom(256), (0.001, 0.01)) == 256 - 138
    assert check(zoom(256), (0.001, 0.01), plane=68) == 0

    for plane in [-0.0, 68.03, -1000, 6e-8, 0.3, 65504]:
        odd = [tuple(odd_entry(rng) for _ in range(4)) for _ in range(100)]
        targets = [0.0, 65504.0, -65504.0] * 10 + rng.sample(HALVES, 70)
        odd += [moves_onto(entry, to_half(plane), rng) for entry in targets]
        for bounds in [(0.0, 0.0), (1e-6, 1e-3), (1.7e308, 1.7e308)]:
            check(odd, bounds, plane=plane)

    check_auto(zoom(40), (0.0003, 0.003))
    for _ in range(40):
        lens = rng.sample(zoom(50), rng.randrange(6))
        lens += [tuple(odd_entry(rng) for _ in range(4)) for _ in range(rng.randrange(1, 6))]
        check_auto(lens, (rng.choice([0.0003, 0.01, 100.0]), rng.choice([0.0, 0.002, 0.05])))

    large, bounds = zoom(65536), (0.001, 0.01)
    assert check(large, bounds, every=97, plane=67.875) == 0
    assert run(large, bounds, "auto") == run(large, bounds, 67.875)


def main():
    rng = random.Random(1)
    assert check(zoom(500), (0.002, 0.05)) == 0
    assert 0 < check(zoom(500), (0.0002, 0.01)) < 500

    odd = [tuple(odd_entry(rng) for _ in range(4)) for _ in range(1500)]
    for bounds in [(0.0, 0.0), (1e-300, 1e300), (1e-6, 1e-3), (0.01, 1.0), (1.7e308, 1.7e308)]:
        assert 0 < check(odd, bounds) < len(odd)

    # With one bound at 0, a best try goes by that error first.
    for bounds in [(0.0, 0.01), (0.0002, 0.0)]:
        assert check(zoom(100) + odd[:400], bounds) > 0

    # Bounds that are within a float's last bit of what some rounding achieves.
    for truth in zoom(60) + odd[:120]:
        options = [errors(truth, stored) for stored in roundings(truth)]
        best = min(options, default=(math.inf,))
        if max(best) < 1e300:
            for toward in (0, math.inf):
                check([truth], (math.nextafter(float(best[0]), toward), 1e300))
                check([truth], (1e300, math.nextafter(float(min(e[1] for e in options)), toward)))
            check([truth], tuple(map(float, best)))

    # Far more positions than a small controller could hold.
    assert 0 < check(zoom(65536), (0.0002, 0.01), every=97) < 65536

    check_planes(rng)


main()
