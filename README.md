# rqd

Grades each geological domain of a drilling project by its length-weighted RQD: the share of its
core that's in pieces at least 100 mm long. Several workers process holes at once. A run that
crosses a domain boundary is split there, and each piece goes to the domain that holds its midpoint.

    $ stet build -o tmp/rqd
    $ tmp/rqd --workers 4 example/domains.csv example/pieces.csv
    domain,rqd_percent,sound_mm,total_mm,runs
    fault,12.5,200,1600,3
    granite,86.9,2520,2900,3

## Input

    rqd [--workers N] DOMAINS LOG...

The files are UTF-8 CSV with a header, and depths are whole millimetres. Rows and columns may come
in any order, and other columns are ignored. There's a worker for each core, or at most N.

- **DOMAINS** has a row for each interval: `hole,from_mm,to_mm,domain`. A name is the same domain in
  every hole.
- **A LOG** has a row for each piece: `hole,run_from_mm,run_to_mm,piece_from_mm,piece_to_mm`. For a
  run with no pieces, leave the last two cells empty. A log may hold any number of holes, and a hole
  may be spread over several logs.

## Output

There's a row for each domain, in order of name. A split run counts as one run in each domain that
it touches. The grade is rounded to one decimal, and is empty for a domain that has no core.

A piece that crosses a boundary can give a domain more sound core than it has of that run. The
domain's part then counts as 100% sound, and a note on standard error says how much was left out.
See the first question in [NOTES.md](NOTES.md).

The exit code is 1 for a mistake in the input, such as an overlap, a piece outside its run or core
in no domain. It's 2 for a wrong command line or a file that can't be read, and 3 if the output
can't be written.

## What's proved, and what's tested

Proved, for every run and every list of intervals:

- The parts of a split run add up exactly to its length, and each domain's part is just the
  millimetres that lie in that domain.
- The split gives each piece of 100 mm or more to the domain that holds its midpoint, exactly once,
  and gives shorter pieces to none.
- The split refuses a run only if some of it is in no domain.
- A domain's sound length never exceeds its total length. Sound core is left out only where the
  domain's part of the run is already 100% sound.
- A grade is sound length over total length, to the nearest tenth, and is from 0 to 100 percent.
- Adding a run to a domain's totals is exact, and two runs give the same totals in either order.

Only tested:

- All the domains that a run touches change as one step. Simulated workers race, and what they see
  has to match some sequential order.
- The final totals are the same for any number of workers. The whole command is compared with a slow
  model on generated projects, and on 500 holes (a million pieces) with real threads.
- Reading the files, refusing mistakes in them, passing each part on to its domain's totals, and
  printing the results.

That a hole's intervals are in order and that each piece is inside its run, which the proofs rely
on, is checked at run time.
