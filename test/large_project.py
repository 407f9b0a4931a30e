#!/usr/bin/env python3
# Runs the built program on a project of real size, with real threads. All the holes share a few
# domains, so the workers compete for them. An argument sets the number of holes.
import bisect, os, random, subprocess, sys, time

HOLES = int(sys.argv[1]) if len(sys.argv) > 1 else 500
HOLE_MM = 300_000
ROCKS = ["basalt", "fault", "granite", "schist", "tuff"]

# The options for each range, and its ends. The first is the whole hole, and the rest divide it.
RANGES = {
    "": (0, HOLE_MM),
    "--to 40000": (0, 40_000),
    "--from 40000 --to 123457": (40_000, 123_457),
    "--from 123457": (123_457, HOLE_MM),
}

rng = random.Random(1)
sums = {ends: {rock: {"sound": 0, "total": 0, "runs": 0} for rock in ROCKS} for ends in RANGES.values()}


def cuts(top, bottom, shortest, longest):
    """Divides a stretch into random (from, to) spans."""
    while top < bottom:
        end = min(top + rng.randint(shortest, longest), bottom)
        yield top, end
        top = end


def write_hole(hole, domains, log):
    intervals = [(a, b, rng.choice(ROCKS)) for a, b in cuts(0, HOLE_MM, 20, 8000)]
    domains.writelines(f"{hole},{a},{b},{rock}\n" for a, b, rock in intervals)
    tops = [a for a, _, _ in intervals]
    for top, bottom in cuts(0, HOLE_MM, 500, 3000):
        log.write(f"{hole},{top},{bottom},,\n")
        for a, b in cuts(top, bottom, 10, 300):
            log.write(f"{hole},{top},{bottom},{a},{b}\n")
            if b - a >= 100:
                for (start, end), by_rock in sums.items():
                    upper, lower = max(a, start), min(b, end)
                    if upper < lower:
                        _, _, rock = intervals[bisect.bisect_right(tops, (upper + lower) / 2) - 1]
                        by_rock[rock]["sound"] += lower - upper
        crossed = [(a, b, rock) for a, b, rock in intervals if a < bottom and top < b]
        for (start, end), by_rock in sums.items():
            total = {}
            for a, b, rock in crossed:
                length = min(b, bottom, end) - max(a, top, start)
                if length > 0:
                    total[rock] = total.get(rock, 0) + length
            for rock, length in total.items():
                by_rock[rock]["total"] += length
                by_rock[rock]["runs"] += 1


logs = [f"DH{number}.csv" for number in range(HOLES)]
with open("domains.csv", "w") as domains:
    domains.write("hole,from_mm,to_mm,domain\n")
    for name in logs:
        with open(name, "w") as log:
            log.write("hole,run_from_mm,run_to_mm,piece_from_mm,piece_to_mm\n")
            write_hole(name[:-4], domains, log)

for options, (start, end) in RANGES.items():
    assert sum(each["total"] for each in sums[start, end].values()) == HOLES * (end - start)
    expected = "domain,rqd_percent,sound_mm,total_mm,runs\n"
    for rock, each in sums[start, end].items():
        tenths = (2000 * each["sound"] + each["total"]) // (2 * each["total"])
        expected += f"{rock},{tenths // 10}.{tenths % 10},{each['sound']},{each['total']},{each['runs']}\n"

    for workers in [1, 2, 3, 8]:
        started = time.monotonic()
        result = subprocess.run(
            [os.environ["PROGRAM"], "--workers", str(workers), *options.split(), "domains.csv", *logs],
            env={**os.environ, "STET_CORES": "8"},  # Even a small machine then runs several threads.
            capture_output=True,
            text=True,
        )
        print(f"{workers} workers {options}: {time.monotonic() - started:.2f} s")
        assert (result.returncode, result.stdout) == (0, expected), (options, workers, result)
