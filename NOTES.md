# Notes

## Open questions about the spec

None.

## Rules that must always hold

1. No core is lost or counted twice: the parts of a split run add up exactly to the run's length in
   the range of depths, and each domain gets those of the millimetres that lie in it.
2. A piece counts just if it's sound and its whole length is at least 100 mm. It gives just its
   millimetres in the range, all to the domain that holds the midpoint of that part. Pieces that are
   joined across mechanical breaks are one piece.
3. A domain's sound length never exceeds its total length, so its grade is from 0 to 100 percent.
4. The sound and total lengths of all the domains that a run touches change as one step. A joined
   piece is added in the step of the run that holds the midpoint of its part in the range.
5. The final totals are the same whatever the number of workers.
6. Logs that contradict themselves or the domains are refused, even if the mistake is outside the
   range, and no grades are printed.
7. Whenever grades are printed, every hole in the domains file is either counted in them or named as
   having no log, and never both, whatever the number of workers.
8. No grades are printed from a project in which a hole's or a domain's name is blank or holds a
   hidden character: a control character, any of Unicode's spaces but the plain one, or a character
   that Unicode calls default ignorable.
9. Cutting a piece in two, with both halves as sound as it was and the cut marked mechanical, never
   changes any domain's `rqd_percent` or `sound_mm`.
10. No millimetre of an unsound piece is ever in `sound_mm`, nor one outside the range, and none is
    in it twice. So a hole never gives more sound core than it has core in the range, though a run
    may.
11. `unmarked_percent` is always the grade of the same logs without their marks, in the same range,
    whatever the number of workers. Asking for it changes no other column, nor standard error or the
    exit code.
12. Two ranges that meet lose no core between them and share none: a domain's two `total_mm` add up
    to its `total_mm` for the range that they make together. Their sound pieces add up too, but only
    over all the domains together.
13. A range that takes in all the core gives the same answers as no range.
14. Exit code 0 means that the grades and every note were written.

## Other rules

- The limit on sound length applies to a domain's total, and not to each run. So a 50 mm fault that
  holds the midpoint of a 1000 mm piece gains all 1000 mm, unless that takes it over 100%.
- An unsound piece must still lie inside its run and overlap no other piece. So must each of the
  rows that make up a joined piece.
- A message about a mark never shows the cell's text. On a row with no piece, a word that isn't
  allowed at all is reported as that.
- A mark's heading with capitals is refused even if the log has no rows, or has the right heading
  too. In the domains file, such columns are ignored like any other.
- Core that lies in no domain is refused.
- A midpoint that's exactly on a boundary belongs to the deeper domain, or the deeper run.
- With a range, the limit on a domain's sound length is its core in that range. So even over all the
  domains, the `sound_mm` of two ranges that meet needn't add up if a note says that some was left
  out.
- `--from` and `--to` take only digits, so 500.0 and +500 are refused there. They may be deeper than
  any depth that a file can give, up to the 5,000 digits that Stet reads.
- If an option that needs a number is followed by anything else, such as a file's name, the message
  names that option, even if there are too few files as well.
- `--unmarked` may be given twice, since it has no value to lose.
- A run may cross several boundaries. If it meets one domain twice, those stretches are one part.
- Lost core inside a run counts toward total length. Depths between runs don't count at all.
- A hole may have intervals and no log, but not a log and no intervals. A domains file with no
  intervals is refused.
- When grades are printed, the holes that have intervals and no row in any log are named in one line
  on standard error, after any other notes. A row with no piece counts as a log. The range makes no
  difference to that line, so a hole that's only logged outside it isn't named.
- If a note can't be written, the later ones are still tried. The exit code is 3 even if that's
  because standard error's reader has gone. A refusal keeps its 1 or 2 if its message is lost.
- The line on holes with no log puts no quotes around a name, even one that holds a comma.
- Rows with the same hole and run depths are one run, so repeating a run adds no length. A repeated
  piece is refused as an overlap.
- A depth may be written as 500.0 or 500.00, but 3.000 is refused.
- A depth can't be negative, and a run, a piece or an interval has to end below its start.
- A file that has two columns with the same name is refused, even if neither is needed.
- Names are compared exactly, case included, once the spaces around them are dropped. That covers
  all of Unicode's spaces, such as the no-break space.
- A name is only searched for hidden characters once those spaces are dropped. The message gives the
  first one's code, and never the character. Ignored columns may hold anything.
- A message about a row, or the header, gives the line on which it starts. If a bad quote or line
  ending only shows on a later line, the message goes on to give that line too.
- Half a tenth of a percent is rounded up.
- Only one mistake is reported in each attempt. If several logs are bad or can't be read, which one
  is reported, and so whether the exit code is 1 or 2, can depend on the workers.
- Totals that would pass 2^63 - 1 mm in the range are refused. If a domain's sound pieces would only
  pass that without their marks, nothing is refused, and its `unmarked_percent` is 100.0.
