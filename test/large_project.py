#!/usr/bin/env python3
# Runs the built program on a project of real size, with real threads. All the holes share a few
# domains, so the workers compete for them. An argument sets the number of holes.
import bisect, os, random, subprocess, sys, time

HOLES = int(sys.argv[1]) if len(sys.argv) > 1 else 500
HOLE_MM = 300_000
ROCKS = ["basalt", "fault", "granite", "schist", "tuff"]

rng = random.Random(1)
sums = {rock: {"sound": 0, "total": 0, "runs": 0} for rock in ROCKS}


def cuts(top, bottom, shortest, longest):
    """Divides a stretch into random (from, to) spans."""
    while top < bottom:
        end = min(top + rng.randint(shortest, longest), bottom)
        yield top, end
        top = end


def write_hole(hole, domains, log):
    intervals = [(a, b, rng.choice(ROCKS)) for a, b in cuts(0, HOLE_MM, 20, 8000)]
    domains.writelines(f"{hole},{a},{b},{rock}\n" for a, b, rock in intervals)
    tops = [a for a, _, _ in intervals]
    for top, bottom in cuts(0, HOLE_MM, 500, 3000):
        log.write(f"{hole},{top},{bottom},,\n")
        for a, b in cuts(top, bottom, 10, 300):
            log.write(f"{hole},{top},{bottom},{a},{b}\n")
            if b - a >= 100:
                _, _, rock = intervals[bisect.bisect_right(tops, (a + b) / 2) - 1]
                sums[rock]["sound"] += b - a
        total = {}
        for a, b, rock in intervals:
            if a < bottom and top < b:
                total[rock] = total.get(rock, 0) + min(b, bottom) - max(a, top)
        for rock, length in total.items():
            sums[rock]["total"] += length
            sums[rock]["runs"] += 1


logs = [f"DH{number}.csv" for number in range(HOLES)]
with open("domains.csv", "w") as domains:
    domains.write("hole,from_mm,to_mm,domain\n")
    for name in logs:
        with open(name, "w") as log:
            log.write("hole,run_from_mm,run_to_mm,piece_from_mm,piece_to_mm\n")
            write_hole(name[:-4], domains, log)

assert sum(each["total"] for each in sums.values()) == HOLES * HOLE_MM
expected = "domain,rqd_percent,sound_mm,total_mm,runs\n"
for rock, each in sums.items():
    tenths = (2000 * each["sound"] + each["total"]) // (2 * each["total"])
    expected += f"{rock},{tenths // 10}.{tenths % 10},{each['sound']},{each['total']},{each['runs']}\n"

for workers in [1, 2, 3, 8]:
    started = time.monotonic()
    result = subprocess.run(
        [os.environ["PROGRAM"], "--workers", str(workers), "domains.csv", *logs],
        env={**os.environ, "STET_CORES": "8"},  # Even a small machine then runs several threads.
        capture_output=True,
        text=True,
    )
    print(f"{workers} workers: {time.monotonic() - started:.2f} s")
    assert (result.returncode, result.stdout) == (0, expected), (workers, result.stdout, result.stderr)
