# What the scripts in this folder share. It has no #! line, so it isn't run as a test.
import os, subprocess, time

CORES = 8  # The program is told that it has this many, so even a small machine runs several threads.
ENVIRONMENT = {**os.environ, "STET_CORES": str(CORES)}

DOMAINS_HEADER = "hole,from_mm,to_mm,domain"
LOG_HEADER = "hole,run_from_mm,run_to_mm,piece_from_mm,piece_to_mm"
GRADES_HEADER = "domain,rqd_percent,sound_mm,total_mm,runs"


def csv_text(header, rows):
    return "".join(f"{line}\n" for line in [header, *rows])


def write_csv(name, header, rows):
    with open(name, "w", encoding="utf-8") as file:
        file.write(csv_text(header, rows))


def start(*arguments, redirect="", stderr=subprocess.PIPE):
    """Starts the built program. `redirect` is written as in a shell, such as "2>&-"."""
    shell = ["sh", "-c", f'exec "$@" {redirect}', "sh"] if redirect else []
    command = [*shell, os.environ["PROGRAM"], *map(str, arguments)]
    return subprocess.Popen(command, env=ENVIRONMENT, stdout=subprocess.PIPE, stderr=stderr, encoding="utf-8")


def run(*arguments, timed_as=None, **streams):
    """Returns the exit code, standard output and standard error. Prints the time if it has a label."""
    started = time.monotonic()
    with start(*arguments, **streams) as program:
        stdout, stderr = program.communicate()
    if timed_as:
        print(f"{timed_as}: {time.monotonic() - started:.2f} s")
    return program.returncode, stdout, stderr


def grades_row(domain, sound, total, runs):
    tenths = (2000 * sound + total) // (2 * total)
    return f"{domain},{tenths // 10}.{tenths % 10},{sound},{total},{runs}"


def random_depths(rng, top, bottom, shortest, longest):
    """Returns depths that divide a stretch at random, with both of its ends."""
    depths = [top]
    while depths[-1] < bottom:
        depths.append(min(depths[-1] + rng.randint(shortest, longest), bottom))
    return depths


def spans_between(depths):
    return list(zip(depths, depths[1:]))
