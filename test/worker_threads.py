#!/usr/bin/env python3
# Checks that the built program gives its holes as many threads as --workers asks for. Without this,
# the tests of "any number of workers" could all be trying the same number.
import os, subprocess, sys

CORES = 8
HOLES = 4000  # Each has a domain of its own, so that the grades are too long to fit in a pipe.

if not os.path.isdir("/proc/self/task"):
    with open(os.environ["SKIP_FILE"], "w") as reason:
        reason.write("counting threads needs Linux's /proc\n")
    sys.exit(0)

# One log is read by one thread, so any other thread is there for the holes.
names = [f"{hole:0400}" for hole in range(HOLES)]
with open("domains.csv", "w") as domains, open("log.csv", "w") as log:
    domains.write("hole,from_mm,to_mm,domain\n")
    log.write("hole,run_from_mm,run_to_mm,piece_from_mm,piece_to_mm\n")
    for hole, name in enumerate(names):
        domains.write(f"DH{hole},0,1000,{name}\n")
        log.write(f"DH{hole},0,1000,0,250\n")

expected = "domain,rqd_percent,sound_mm,total_mm,runs\n"
expected += "".join(f"{name},25.0,250,1000,1\n" for name in names)


def threads_with(*options):
    with subprocess.Popen(
        [os.environ["PROGRAM"], *options, "domains.csv", "log.csv"],
        env={**os.environ, "STET_CORES": str(CORES)},
        stdout=subprocess.PIPE,
        text=True,
    ) as program:
        # Once it prints, the tally is over. It can't exit until the rest has been read, and the
        # runtime keeps its threads until then, so this count doesn't depend on timing.
        header = program.stdout.readline()
        threads = len(os.listdir(f"/proc/{program.pid}/task"))
        assert header + program.stdout.read() == expected, options
    assert program.returncode == 0, options
    return threads


for workers, wanted in [(1, 1), (2, 2), (3, 3), (CORES, CORES), (1000, CORES)]:
    threads = threads_with("--workers", str(workers))
    assert threads == wanted, f"--workers {workers} ran {threads} threads, not {wanted}"

threads = threads_with()
assert threads == CORES, f"{CORES} cores ran {threads} threads"
