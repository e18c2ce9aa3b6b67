#!/usr/bin/env python3
"""Runs the built program on large catalogs, reads its SVG as XML, and checks it against the data."""
import csv
import os
import random
import subprocess
import xml.etree.ElementTree as ElementTree

SVG = "{http://www.w3.org/2000/svg}"


def make_catalog(part_count, column_count):
    rng = random.Random(part_count)
    slopes = [rng.uniform(-1, 1) for _ in range(column_count)]
    parts = {}
    for index in range(part_count):
        size = rng.gauss(0, 1)
        values = [round(50 + 10 * (size * slope + rng.gauss(0, 0.4)), 1) for slope in slopes]
        parts[f"<p&{index}>"] = [None if rng.random() < 0.02 else value for value in values]
    return parts


def failures(values):
    return (values[0] is None or values[0] < 48) + (values[1] is None or values[1] == 50)


def merits(values):
    return [-999 if values[i] is None else sign * values[i] for i, sign in [(2, 1), (3, -1), (4, 1)]]


def finalists(parts):
    suitable = {name: merits(values) for name, values in parts.items() if failures(values) == 0}
    return [
        name
        for name, own in suitable.items()
        if not any(rival != own and all(r >= o for r, o in zip(rival, own)) for rival in suitable.values())
    ]


def crossings(lines):
    columns = list(zip(*lines))
    total = 0
    for left, right in zip(columns, columns[1:]):
        ends = [end for _, end in sorted(zip(left, right))]
        total += sum(earlier > end for i, end in enumerate(ends) for earlier in ends[:i])
    return total


def run(parts, options, stderr=None):
    rows = [["Part"] + [f"c{i}" for i in range(len(next(iter(parts.values()))))]]
    rows += [[name] + ["" if v is None else str(v) for v in values] for name, values in parts.items()]
    text = "".join(",".join(row) + "\n" for row in rows).encode()
    return subprocess.check_output([os.environ["PROGRAM"]] + options, input=text, stderr=stderr, timeout=60)


def check(part_count, column_count, better_up=False):
    parts = make_catalog(part_count, column_count)
    headings = [f"c{i}" for i in range(column_count)]
    options = "--need c0>=48 --need c1!=50 --high c2 --low c3 --high c4".split()
    svg = ElementTree.fromstring(run(parts, options + ["--better-up"] * better_up))

    def texts(kind):
        return sorted(text.text for text in svg.iter(SVG + "text") if text.get("class") == kind)

    assert texts("heading") == sorted(headings)
    assert texts("name") == sorted(finalists(parts))
    assert texts("miss") == sorted(name for name, values in parts.items() if failures(values) == 1)

    if better_up:
        assert texts("better halo") == ["▲ better"] * 3

    # A line's first and last points only overhang the outer axes.
    points = [line.get("points").split()[1:-1] for line in svg.iter(SVG + "polyline")]
    assert len(points) == part_count
    drawn = crossings([[float(point.split(",")[1]) for point in line] for line in points])
    original = crossings([[-999 if v is None else v for v in values] for values in parts.values()])
    assert drawn < original
    assert texts("footer") == [f"Crossings: {drawn:,} as drawn, and {original:,} in the catalog's order."]


def check_giving_way(part_count, column_count):
    parts = {f"p{index}": [index] * column_count for index in range(part_count)}
    options = "--high c0 --low c1".split()
    warning, _, svg = run(parts, options + ["--better-up"], stderr=subprocess.STDOUT).partition(b"\n")
    assert warning.startswith(b"axes: warning: --better-up is ignored")
    assert svg == run(parts, options)


def check_advice(part_count):
    parts = make_catalog(part_count, 6)
    options = "--must c1>=45 --high c2 --low c3 --high c4".split()

    def table(limit):
        output = run(parts, options + ["--need", f"c0>={limit}", "--csv"])
        return list(csv.DictReader(output.decode().splitlines()))

    def named(rows, *verdicts):
        return [row["Part"] for row in rows if row["Verdict"] in verdicts]

    def beats(name, rival):
        own, other = merits(parts[name]), merits(parts[rival])
        return own != other and all(a >= b for a, b in zip(own, other))

    rows = table(52)
    best, advised = named(rows, "finalist"), named(rows, "worth a look")
    misses = named(rows, "worth a look", "near miss")
    assert sorted(row["Part"] for row in rows) == sorted(parts)
    assert all(parts[name][1] >= 45 for name in best + misses + named(rows, "beaten"))
    assert 0 < len(advised) < len(misses)

    # This eases the requirement and runs the program again, as the buyer used to.
    eased = {limit: named(table(limit), "finalist") for limit in {parts[name][0] for name in misses} - {None}}
    assert set(advised) == {name for name in misses if name in eased.get(parts[name][0], [])}

    for row in rows:
        name, verdict = row["Part"], row["Verdict"]
        winners = [str(i + 1) for i, other in enumerate(best) if verdict == "beaten" and beats(other, name)]
        losers = [str(i + 1) for i, other in enumerate(best) if verdict == "worth a look" and beats(name, other)]
        assert (row["Beaten by"], row["Beats"]) == ("".join(winners[:1]), " ".join(losers))

    svg = ElementTree.fromstring(run(parts, options + ["--need", "c0>=52", "--advise"]))
    tabled = [text.text for text in svg.iter(SVG + "text") if text.get("class") == "part"]
    assert tabled == advised + named(rows, "beaten")
    assert sum("worth-a-look" in line.get("class") for line in svg.iter(SVG + "polyline")) == len(advised)


check_advice(2000)
check(2000, 16)  # The widest catalog that gets the exact search.
check(500, 60)
check(2000, 16, better_up=True)
check(500, 60, better_up=True)
check_giving_way(500, 60)
