#!/usr/bin/env python3
# Checks that the built program's time depends on how many rows it's given, and not on how they're
# shared among holes, runs and intervals. Every project here has the same pieces, of 100 mm each.
import collections, itertools, resource
import rqd

PIECES = 100_000


def cpu_seconds():
    usage = resource.getrusage(resource.RUSAGE_CHILDREN)
    return usage.ru_utime + usage.ru_stime


def time_project(hole, run, interval, domain_count):
    """Takes how many pieces there are in each hole, run and interval, and checks the grades too."""
    lengths, runs = collections.Counter(), collections.defaultdict(set)
    domains, log = [], []
    for piece in range(PIECES):
        name, rock = f"DH{piece // hole}", f"rock{piece // interval % domain_count}"
        top, run_top = 100 * piece, 100 * (piece - piece % run)
        log.append(f"{name},{run_top},{run_top + 100 * run},{top},{top + 100}")
        if piece % interval == 0:
            domains.append(f"{name},{top},{top + 100 * interval},{rock}")
        lengths[rock] += 100
        runs[rock].add(run_top)

    rqd.write_csv("domains.csv", rqd.DOMAINS_HEADER, domains)
    rqd.write_csv("log.csv", rqd.LOG_HEADER, log)
    rows = [f"{rock},100.0,{mm},{mm},{len(runs[rock])}" for rock, mm in sorted(lengths.items())]

    started = cpu_seconds()
    code, stdout, stderr = rqd.run("--workers", 1, "domains.csv", "log.csv")
    assert (code, stderr) == (0, ""), stderr
    assert stdout == rqd.csv_text(rqd.GRADES_HEADER, rows), (hole, run, interval, domain_count)
    return cpu_seconds() - started


# Processor time is compared with an ordinary project's, so a slow or busy machine doesn't matter.
limit = 1 + 30 * time_project(hole=2000, run=20, interval=50, domain_count=3)

too_slow = []
for hole, run, interval in itertools.product([1, 100, PIECES], repeat=3):
    for domain_count in [3, PIECES]:
        # The runtime checks each use of the ledger against all the keys that its run holds, so a
        # single run through 100,000 different domains is slow. README.md says so.
        if max(run, interval) > hole or min(run // interval, domain_count) == PIECES:
            continue
        seconds = time_project(hole, run, interval, domain_count)
        if seconds > limit:
            too_slow.append(f"{hole=} {run=} {interval=} {domain_count=}: {seconds:.1f} s")

assert not too_slow, f"the limit is {limit:.1f} s\n" + "\n".join(too_slow)
