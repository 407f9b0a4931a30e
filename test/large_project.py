#!/usr/bin/env python3
# Runs the built program on a project of real size, with real threads. All the holes share a few
# domains, so the workers compete for them. An argument sets the number of holes.
import bisect, random, sys
import rqd

HOLES = int(sys.argv[1]) if len(sys.argv) > 1 else 500
HOLE_MM = 300_000
ROCKS = ["basalt", "fault", "granite", "schist", "tuff"]

# The options for each range, and its ends. The first is the whole hole, and the rest divide it.
RANGES = {
    "": (0, HOLE_MM),
    "--to 40000": (0, 40_000),
    "--from 40000 --to 123457": (40_000, 123_457),
    "--from 123457": (123_457, HOLE_MM),
}

rng = random.Random(1)
domains = []
sums = {ends: {rock: {"sound": 0, "total": 0, "runs": 0} for rock in ROCKS} for ends in RANGES.values()}


def random_spans(top, bottom, shortest, longest):
    return rqd.spans_between(rqd.random_depths(rng, top, bottom, shortest, longest))


def add_hole(hole):
    """Adds the hole to `domains` and `sums`, and returns its log's rows."""
    intervals = [(a, b, rng.choice(ROCKS)) for a, b in random_spans(0, HOLE_MM, 20, 8000)]
    domains.extend(f"{hole},{a},{b},{rock}" for a, b, rock in intervals)
    tops = [a for a, _, _ in intervals]
    log = []
    for top, bottom in random_spans(0, HOLE_MM, 500, 3000):
        log.append(f"{hole},{top},{bottom},,")
        for a, b in random_spans(top, bottom, 10, 300):
            log.append(f"{hole},{top},{bottom},{a},{b}")
            if b - a >= 100:
                for (start, end), by_rock in sums.items():
                    upper, lower = max(a, start), min(b, end)
                    if upper < lower:
                        _, _, rock = intervals[bisect.bisect_right(tops, (upper + lower) / 2) - 1]
                        by_rock[rock]["sound"] += lower - upper
        crossed = [(a, b, rock) for a, b, rock in intervals if a < bottom and top < b]
        for (start, end), by_rock in sums.items():
            total = {}
            for a, b, rock in crossed:
                length = min(b, bottom, end) - max(a, top, start)
                if length > 0:
                    total[rock] = total.get(rock, 0) + length
            for rock, length in total.items():
                by_rock[rock]["total"] += length
                by_rock[rock]["runs"] += 1
    return log


logs = [f"DH{number}.csv" for number in range(HOLES)]
for name in logs:
    rqd.write_csv(name, rqd.LOG_HEADER, add_hole(name[:-4]))
rqd.write_csv("domains.csv", rqd.DOMAINS_HEADER, domains)

for options, (start, end) in RANGES.items():
    assert sum(each["total"] for each in sums[start, end].values()) == HOLES * (end - start)
    rows = [rqd.grades_row(rock, **each) for rock, each in sums[start, end].items()]
    for workers in [1, 2, 3, 8]:
        label = f"{workers} workers {options}"
        result = rqd.run("--workers", workers, *options.split(), "domains.csv", *logs, timed_as=label)
        assert result == (0, rqd.csv_text(rqd.GRADES_HEADER, rows), ""), (label, result)
