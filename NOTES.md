# Notes

## Open questions about the spec

None.

## Rules that must always hold

1. No core is lost or counted twice. The parts of a split run add up exactly to the run's length in
   the range of depths, and each domain gets the millimetres that lie in it.
2. A piece counts just if it's sound and at least 100 mm long, once it's been joined across
   mechanical breaks. It gives just its millimetres in the range, once, to the domain that holds
   their midpoint. So a hole never gives more sound core than it has core in the range, though a run
   may.
3. Cutting a piece in two, with both halves as sound as it was and the cut marked mechanical, never
   changes any domain's `rqd_percent` or `sound_mm`.
4. Two ranges that meet add up to the range that they make together: in each domain's `total_mm`,
   and in sound pieces over all the domains together. A range that takes in all the core gives the
   same answers as no range.
5. A domain's sound length never exceeds its total length, so its grade is from 0 to 100 percent.
6. `unmarked_percent` is the grade of the same logs without their marks, in the same range. Asking
   for it changes no other column, no note and no exit code.
7. The sound and total lengths of all the domains that a run touches change as one step. A joined
   piece is added in the step of the run that holds the midpoint of its millimetres in the range.
8. The grades and the notes are the same whatever the number of workers.
9. No grades are printed if the files contradict themselves or each other at any depth, or if a name
   is blank or holds a hidden character.
10. Whenever grades are printed, every hole in the domains file is either counted in them or named
    as having no log, and never both.
11. Exit code 0 means that the grades and every note were written.

## Other rules

### Grading

- A midpoint that's exactly on a boundary belongs to the deeper domain, or the deeper run.
- A run may cross several boundaries. If it meets one domain twice, those stretches are one part.
- Lost core inside a run counts toward total length. Depths between runs don't count at all.
- Sound length is limited by a domain's total length in the range, and not run by run. So a 50 mm
  fault that holds the midpoint of a 1000 mm piece gains all 1000 mm, unless that takes it over
  100%. If some is left out, the `sound_mm` of two ranges that meet needn't add up.
- Half a tenth of a percent is rounded up.
- Totals that would pass 2^63 - 1 mm in the range are refused. If a domain's sound pieces would only
  pass that without their marks, nothing is refused, and its `unmarked_percent` is 100.0.

### The files

- A depth can't be negative, and a run, a piece or an interval has to end below its start. A depth
  may be written as 500.0 or 500.00, but 3.000 is refused.
- Rows with the same hole and run depths are one run, so repeating a run adds no length. A repeated
  piece is refused as an overlap.
- A domains file with no intervals is refused, and so is a hole that has a log but no intervals.
- A file that has two columns with the same name is refused, even if neither is needed. The cells of
  an ignored column may hold anything.
- A mark's heading with capitals is refused even if the log has no rows, or has the right heading
  too.
- The spaces that are dropped around a name may be any of Unicode's, such as the no-break space.
  Only what's left is searched for hidden characters.

### The command line

- `--from` and `--to` take only digits, so 500.0 and +500 are refused there. They may be deeper than
  any depth that a file can give, up to the 5,000 digits that Stet reads.
- If an option that needs a number is followed by anything else, such as a file's name, the message
  names that option, even if there are too few files as well.

### Messages

- Only one mistake is reported in each attempt. If several logs are bad or can't be read, which one
  is reported, and so whether the exit code is 1 or 2, can depend on the workers.
- A message about a row, or the header, gives the line on which it starts. If a bad quote or line
  ending only shows on a later line, the message goes on to give that line too.
- A message never shows a bad mark or a hidden character, but gives the code of a name's first
  hidden one. A word that's no mark at all is reported as that, even on a row with no piece.
- Any row in a log, even one with no piece or outside the range, keeps its hole off the line on
  holes with no log. That line has the names in order and without quotes, even if one holds a comma.
- If a note can't be written, the later ones are still tried. The exit code is 3 even if that's
  because standard error's reader has gone. A refusal keeps its 1 or 2 if its message is lost.
