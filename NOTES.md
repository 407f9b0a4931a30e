# Notes

## Open questions about the spec

1. **What if a domain's pieces are longer than its part of the run?** Three of the spec's rules
   collide: a run is split at the boundary, a piece goes to the domain that holds its midpoint, and
   sound length never exceeds total length. Take a run from 0 to 1000 mm that is one piece, with a
   boundary at 900. The upper domain has 900 mm of the run, and a piece of 1000 mm.
   *Decided:* in each run, a domain's sound length stops at its own length of that run, here 900 mm.
   The other 100 mm is sound in neither domain, which errs toward a lower grade, and the command
   says how much it left out. Giving it to the neighbour would break the midpoint rule, and moving
   the split would falsify the total lengths.
2. **Is every piece of 100 mm or more sound?** The logs give only depths, so it's taken to be. Soft
   or weathered pieces have to be left out of the log.
3. **What of core that lies in no domain?** It's refused, since the parts of that run couldn't add
   up to its length.

## Rules that must always hold

1. No core is lost or counted twice: the parts of a split run add up exactly to the run's length,
   and each domain gets the millimetres that lie in it.
2. A piece counts only if it's at least 100 mm long, and only for the domain that holds its
   midpoint.
3. A domain's sound length never exceeds its total length, so its grade is from 0 to 100 percent.
4. The sound and total lengths of all the domains that a run touches change as one step.
5. The final totals are the same whatever the number of workers.
6. Logs that contradict themselves or the domains are refused, and no grades are printed.

## Other rules

- A midpoint that's exactly on a boundary belongs to the deeper domain.
- A piece is judged by its whole length, even if a boundary crosses it.
- A run may cross several boundaries. If it meets one domain twice, those stretches are one part.
- Lost core inside a run counts toward total length. Depths between runs don't count at all.
- A hole may have intervals and no log, but not a log and no intervals. A domains file with no
  intervals is refused.
- Rows with the same hole and run depths are one run, so repeating a run adds no length. A repeated
  piece is refused as an overlap.
- A depth can't be negative, and a run, a piece or an interval has to end below its start.
- A file that has two columns with the same name is refused, even if neither is needed.
- Names are compared exactly, case included, once the spaces around them are dropped.
- Half a tenth of a percent is rounded up.
- A domain's name that a spreadsheet would run as a formula is printed with `'` before it.
- Only one mistake is reported in each attempt.
- Totals that would pass 2^63 - 1 mm are refused.
