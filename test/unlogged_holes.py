#!/usr/bin/env python3
# Checks that the built program names every hole that has no log, however long that makes the line,
# and with real threads. An argument sets the number of holes.
import os, random, subprocess, sys, time

HOLES = int(sys.argv[1]) if len(sys.argv) > 1 else 200_000

rng = random.Random(1)
holes = [f"{rng.choice(['DH', 'dh ', 'Ås-'])}{number}" for number in range(HOLES)]
rng.shuffle(holes)
logged, unlogged = holes[::2], holes[1::2]

with open("domains.csv", "w", encoding="utf-8") as domains:
    domains.write("hole,from_mm,to_mm,domain\n")
    domains.writelines(f"{hole},0,400,granite\n{hole},400,1000,granite\n" for hole in holes)

logs = [f"log{number}.csv" for number in range(8)]
for number, name in enumerate(logs):
    with open(name, "w", encoding="utf-8") as log:
        log.write("hole,run_from_mm,run_to_mm,piece_from_mm,piece_to_mm\n")
        log.writelines(f"{hole},0,1000,0,250\n" for hole in logged[number :: len(logs)])

grades = "domain,rqd_percent,sound_mm,total_mm,runs\n"
grades += f"granite,25.0,{250 * len(logged)},{1000 * len(logged)},{len(logged)}\n"
note = f"rqd: no log for {len(unlogged)} of {HOLES} holes: {', '.join(sorted(unlogged))}\n"

for workers in [1, 2, 8]:
    started = time.monotonic()
    result = subprocess.run(
        [os.environ["PROGRAM"], "--workers", str(workers), "domains.csv", *logs],
        env={**os.environ, "STET_CORES": "8"},  # Even a small machine then runs several threads.
        capture_output=True,
        encoding="utf-8",
    )
    print(f"{workers} workers: {time.monotonic() - started:.2f} s")
    assert (result.returncode, result.stdout) == (0, grades), (workers, result.stdout)
    assert result.stderr == note, (workers, len(result.stderr), result.stderr[:200])
