# Notes

## Open questions about the spec

1. **What if a domain's sound pieces are longer than all of its core?** A piece goes whole to the
   domain that holds its midpoint, but sound length never exceeds total length. Take a project of
   one run from 0 to 1000 mm that is one piece, with a boundary at 900. The upper domain has 900 mm
   of core, and a piece of 1000 mm.
   *Decided:* the domain's sound length stops at its total length, here 900 mm, and the command says
   how much it left out. Nothing is left out of a domain that's under 100%. So a 50 mm fault that
   holds the midpoint of a 1000 mm piece gains all 1000 mm, which can flatter a domain that has
   little core. The alternative is to limit each part of a run to 100%. That never flatters, but it
   grades thin domains far too low: 58% in place of 99.8%, in a trial on massive rock.
2. **Is every piece of 100 mm or more sound?** The logs give only depths, so it's taken to be. Soft
   or weathered pieces have to be left out of the log.
3. **What of core that lies in no domain?** It's refused, since the parts of that run couldn't add
   up to its length.
4. **Should a hole that has intervals and no log be pointed out?** It's taken to be not yet logged,
   and nothing is said. So a log that's left off the command line gives grades without that hole.
   The alternative is a note on standard error, or a refusal.
5. **Should odd names be refused?** Names that differ only in case, in an invisible character or in
   how an accent is encoded are different domains, with a row each. A control character in a name is
   printed as it is, so a domains file from a stranger could garble a terminal. The alternative is
   to refuse such names.

## Rules that must always hold

1. No core is lost or counted twice: the parts of a split run add up exactly to the run's length,
   and each domain gets the millimetres that lie in it.
2. A piece counts just if it's at least 100 mm long. It counts whole, and only for the domain that
   holds its midpoint.
3. A domain's sound length never exceeds its total length, so its grade is from 0 to 100 percent.
4. The sound and total lengths of all the domains that a run touches change as one step.
5. The final totals are the same whatever the number of workers.
6. Logs that contradict themselves or the domains are refused, and no grades are printed.

## Other rules

- A midpoint that's exactly on a boundary belongs to the deeper domain.
- A piece is judged by its whole length, even if a boundary crosses it.
- A run may cross several boundaries. If it meets one domain twice, those stretches are one part.
- Lost core inside a run counts toward total length. Depths between runs don't count at all.
- A hole may have intervals and no log, but not a log and no intervals. A domains file with no
  intervals is refused.
- Rows with the same hole and run depths are one run, so repeating a run adds no length. A repeated
  piece is refused as an overlap.
- A depth may be written as 500.0, so metres such as 3.00 are read as 3 mm. 3.000 is refused.
- A depth can't be negative, and a run, a piece or an interval has to end below its start.
- A file that has two columns with the same name is refused, even if neither is needed.
- Names are compared exactly, case included, once the spaces around them are dropped. That covers
  all of Unicode's spaces, such as the no-break space.
- Half a tenth of a percent is rounded up.
- A domain's name that a spreadsheet would run as a formula is printed with `'` before it.
- Only one mistake is reported in each attempt. If several logs are bad or can't be read, which one
  is reported, and so whether the exit code is 1 or 2, can depend on the workers.
- Totals that would pass 2^63 - 1 mm are refused.
