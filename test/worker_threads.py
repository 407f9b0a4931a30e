#!/usr/bin/env python3
# Checks that the built program gives its holes as many threads as --workers asks for. Without this,
# the tests of "any number of workers" could all be trying the same number.
import os, sys
import rqd

HOLES = 4000  # Each has a domain of its own, so that the grades are too long to fit in a pipe.

if not os.path.isdir("/proc/self/task"):
    with open(os.environ["SKIP_FILE"], "w") as reason:
        reason.write("counting threads needs Linux's /proc\n")
    sys.exit(0)

# One log is read by one thread, so any other thread is there for the holes.
names = [f"{hole:0400}" for hole in range(HOLES)]
rqd.write_csv("domains.csv", rqd.DOMAINS_HEADER, (f"DH{hole},0,1000,{name}" for hole, name in enumerate(names)))
rqd.write_csv("log.csv", rqd.LOG_HEADER, (f"DH{hole},0,1000,0,250" for hole in range(HOLES)))
expected = rqd.csv_text(rqd.GRADES_HEADER, (f"{name},25.0,250,1000,1" for name in names))


def threads_with(*options):
    with rqd.start(*options, "domains.csv", "log.csv") as program:
        # Once it prints, the tally is over. It can't exit until the rest has been read, and the
        # runtime keeps its threads until then, so this count doesn't depend on timing.
        header = program.stdout.readline()
        threads = len(os.listdir(f"/proc/{program.pid}/task"))
        assert header + program.stdout.read() == expected, options
    assert program.returncode == 0, options
    return threads


for workers, wanted in [(1, 1), (2, 2), (3, 3), (rqd.CORES, rqd.CORES), (1000, rqd.CORES)]:
    threads = threads_with("--workers", workers)
    assert threads == wanted, f"--workers {workers} ran {threads} threads, not {wanted}"

threads = threads_with()
assert threads == rqd.CORES, f"{rqd.CORES} cores ran {threads} threads"
