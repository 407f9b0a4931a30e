#!/usr/bin/env python3
# Runs the built program on a large project with marks, with real threads. Each hole is made as it
# was in the ground and then broken by drilling, so its grades are known without joining anything.
# An argument sets the number of holes.
import bisect, collections, os, random, subprocess, sys, time

HOLES = int(sys.argv[1]) if len(sys.argv) > 1 else 100
HOLE_MM = 300_000
ROCKS = ["basalt", "fault", "granite", "schist", "tuff"]
HEADER = "hole,run_from_mm,run_to_mm,piece_from_mm,piece_to_mm"

rng = random.Random(1)
sound, total = collections.Counter(), collections.Counter()
domains, rows = ["hole,from_mm,to_mm,domain\n"], []


def cuts(bottom, shortest, longest):
    """Returns depths that divide a hole at random, with both of its ends."""
    depths = [0]
    while depths[-1] < bottom:
        depths.append(min(depths[-1] + rng.randint(shortest, longest), bottom))
    return depths


def add_hole(hole, bottom, fractures, is_sound):
    boundaries = cuts(bottom, 20, 8000)
    rocks = rng.choices(ROCKS, k=len(boundaries) - 1)
    for a, b, rock in zip(boundaries, boundaries[1:], rocks):
        domains.append(f"{hole},{a},{b},{rock}\n")
        total[rock] += b - a

    run_ends = cuts(bottom, 50, 3000)
    breaks = sorted({*fractures, *run_ends, *cuts(bottom, 10, 400)})
    for top, end in zip(fractures, fractures[1:]):
        word = "yes" if is_sound() else "no"
        if word == "yes" and end - top >= 100:
            sound[rocks[bisect.bisect_right(boundaries, (top + end) / 2) - 1]] += end - top
        for at in range(bisect.bisect_left(breaks, top), bisect.bisect_left(breaks, end)):
            a, b = breaks[at : at + 2]
            run = bisect.bisect_right(run_ends, a)
            row = f"{hole},{run_ends[run - 1]},{run_ends[run]},{a},{b}"
            rows.append((row, f",{word},{'natural' if b == end else 'mechanical'}"))


for number in range(HOLES):
    add_hole(f"DH{number}", HOLE_MM, cuts(HOLE_MM, 10, 600), lambda: rng.random() < 0.8)

# This hole is one chain of joins, through thousands of runs.
add_hole("solid", HOLES * HOLE_MM // 10, [0, HOLES * HOLE_MM // 10], lambda: True)

with open("domains.csv", "w") as file:
    file.writelines(domains)

# Most joins then cross from one log to another.
rng.shuffle(rows)
LOGS = 8
for number in range(LOGS):
    with open(f"marked{number}.csv", "w") as marked, open(f"plain{number}.csv", "w") as plain:
        marked.write(f"{HEADER},piece_sound,break_below\n")
        marked.writelines(f"{row}{marks}\n" for row, marks in rows[number::LOGS])
        plain.write(f"{HEADER}\n")
        plain.writelines(f"{row}\n" for row, _ in rows[number::LOGS])


def grade(kind, *options):
    """Returns the cells that are printed for one kind of log, and the notes."""
    started = time.monotonic()
    result = subprocess.run(
        [os.environ["PROGRAM"], *options, "domains.csv", *(f"{kind}{n}.csv" for n in range(LOGS))],
        env={**os.environ, "STET_CORES": "8"},  # Even a small machine then runs several threads.
        capture_output=True,
        text=True,
    )
    print(f"{len(rows)} {kind} rows {' '.join(options)}: {time.monotonic() - started:.2f} s")
    assert result.returncode == 0, (kind, options, result.stderr)
    return [line.split(",") for line in result.stdout.splitlines()], result.stderr


plain, _ = grade("plain")
expected = [["domain", "rqd_percent", "sound_mm", "total_mm", "runs", "unmarked_percent"]]
for rock, (_, unmarked, _, _, runs) in zip(ROCKS, plain[1:]):
    mm = min(sound[rock], total[rock])
    tenths = (2000 * mm + total[rock]) // (2 * total[rock])
    expected.append([rock, f"{tenths // 10}.{tenths % 10}", str(mm), str(total[rock]), runs, unmarked])

notes = "".join(
    f"rqd: {rock}: left out {sound[rock] - total[rock]} mm of sound pieces, "
    "so that its grade isn't over 100%\n"
    for rock in ROCKS
    if sound[rock] > total[rock]
)

for workers in ["1", "3", "8"]:
    assert grade("marked", "--workers", workers) == ([row[:-1] for row in expected], notes)
    assert grade("marked", "--workers", workers, "--unmarked") == (expected, notes)
