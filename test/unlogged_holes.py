#!/usr/bin/env python3
# Checks that the built program names every hole that has no log, however long that makes the line,
# and with real threads. An argument sets the number of holes.
import random, sys
import rqd

HOLES = int(sys.argv[1]) if len(sys.argv) > 1 else 200_000

rng = random.Random(1)
holes = [f"{rng.choice(['DH', 'dh ', 'Ås-'])}{number}" for number in range(HOLES)]
rng.shuffle(holes)
logged, unlogged = holes[::2], holes[1::2]

intervals = [f"{hole},{span},granite" for hole in holes for span in ["0,400", "400,1000"]]
rqd.write_csv("domains.csv", rqd.DOMAINS_HEADER, intervals)

logs = [f"log{number}.csv" for number in range(8)]
for number, name in enumerate(logs):
    rqd.write_csv(name, rqd.LOG_HEADER, (f"{hole},0,1000,0,250" for hole in logged[number :: len(logs)]))

row = f"granite,25.0,{250 * len(logged)},{1000 * len(logged)},{len(logged)}"
note = f"rqd: no log for {len(unlogged)} of {HOLES} holes: {', '.join(sorted(unlogged))}\n"

for workers in [1, 2, 8]:
    code, stdout, stderr = rqd.run("--workers", workers, "domains.csv", *logs, timed_as=f"{workers} workers")
    assert (code, stdout) == (0, rqd.csv_text(rqd.GRADES_HEADER, [row])), (workers, stdout)
    assert stderr == note, (workers, len(stderr), stderr[:200])
