#!/usr/bin/env python3
# Runs the built program on a large project with marks, with real threads. Each hole is made as it
# was in the ground and then broken by drilling, so its grades are known without joining anything.
# An argument sets the number of holes.
import bisect, collections, random, sys
import rqd

HOLES = int(sys.argv[1]) if len(sys.argv) > 1 else 100
HOLE_MM = 300_000
ROCKS = ["basalt", "fault", "granite", "schist", "tuff"]

rng = random.Random(1)
sound, total = collections.Counter(), collections.Counter()
domains, rows = [], []


def add_hole(hole, bottom, fractures, is_sound):
    boundaries = rqd.random_depths(rng, 0, bottom, 20, 8000)
    rocks = rng.choices(ROCKS, k=len(boundaries) - 1)
    for (a, b), rock in zip(rqd.spans_between(boundaries), rocks):
        domains.append(f"{hole},{a},{b},{rock}")
        total[rock] += b - a

    run_ends = rqd.random_depths(rng, 0, bottom, 50, 3000)
    breaks = sorted({*fractures, *run_ends, *rqd.random_depths(rng, 0, bottom, 10, 400)})
    for top, end in rqd.spans_between(fractures):
        word = "yes" if is_sound() else "no"
        if word == "yes" and end - top >= 100:
            sound[rocks[bisect.bisect_right(boundaries, (top + end) / 2) - 1]] += end - top
        for at in range(bisect.bisect_left(breaks, top), bisect.bisect_left(breaks, end)):
            a, b = breaks[at : at + 2]
            run = bisect.bisect_right(run_ends, a)
            row = f"{hole},{run_ends[run - 1]},{run_ends[run]},{a},{b}"
            rows.append((row, f",{word},{'natural' if b == end else 'mechanical'}"))


for number in range(HOLES):
    fractures = rqd.random_depths(rng, 0, HOLE_MM, 10, 600)
    add_hole(f"DH{number}", HOLE_MM, fractures, lambda: rng.random() < 0.8)

# This hole is one chain of joins, through thousands of runs.
add_hole("solid", HOLES * HOLE_MM // 10, [0, HOLES * HOLE_MM // 10], lambda: True)

rqd.write_csv("domains.csv", rqd.DOMAINS_HEADER, domains)

# Most joins then cross from one log to another.
rng.shuffle(rows)
LOGS = 8
for number in range(LOGS):
    dealt = rows[number::LOGS]
    marked_header = f"{rqd.LOG_HEADER},piece_sound,break_below"
    rqd.write_csv(f"marked{number}.csv", marked_header, (row + marks for row, marks in dealt))
    rqd.write_csv(f"plain{number}.csv", rqd.LOG_HEADER, (row for row, _ in dealt))


def grade(kind, *options):
    """Returns the grades and the notes for one kind of log."""
    logs = [f"{kind}{number}.csv" for number in range(LOGS)]
    label = f"{len(rows)} {kind} rows {' '.join(options)}"
    code, stdout, stderr = rqd.run(*options, "domains.csv", *logs, timed_as=label)
    assert code == 0, (label, stderr)
    return stdout, stderr


# The run counts and the unmarked grades are those of the same logs without their marks.
plain, _ = grade("plain")
expected, with_unmarked = [], []
for rock, line in zip(ROCKS, plain.splitlines()[1:]):
    _, unmarked, _, _, runs = line.split(",")
    row = rqd.grades_row(rock, min(sound[rock], total[rock]), total[rock], runs)
    expected.append(row)
    with_unmarked.append(f"{row},{unmarked}")

notes = "".join(
    f"rqd: {rock}: left out {sound[rock] - total[rock]} mm of sound pieces, "
    "so that its grade isn't over 100%\n"
    for rock in ROCKS
    if sound[rock] > total[rock]
)

grades = rqd.csv_text(rqd.GRADES_HEADER, expected)
grades_with_unmarked = rqd.csv_text(f"{rqd.GRADES_HEADER},unmarked_percent", with_unmarked)
for workers in ["1", "3", "8"]:
    assert grade("marked", "--workers", workers) == (grades, notes)
    assert grade("marked", "--workers", workers, "--unmarked") == (grades_with_unmarked, notes)
