# Reviews

## 2027-01-07, at 1e7dbbf

**No bug found.** All of this was tried on the built program:

- 4,000 random projects against a separately written model, with marks, holes spread over logs, 1 to
  4 workers, and ranges that end on midpoints, boundaries and run ends. The grades and the notes
  always agreed, and the 80 empty ranges were refused.
- Odd options, depths up to 2^63 - 1, numbers as spreadsheets write them, byte-order marks, CR LF,
  UTF-16, stray quotes, blank and extra columns, and names that look like formulas.
- A log given twice, reached through a link, pasted onto another, cut short or read from a slow
  pipe. Bad logs among good ones, the program piped into itself, and a full disk.
- A million pieces joined in one chain, 300,000 holes, 20,000 logs with 64 file handles, 16,384
  columns, and 400 holes that share 8 domains. Each took about a second or less.

### For the owner to decide

These follow the rules as they're written, but could hurt a user. The worst is first. In each, the
exit code is 0 and, unless it says otherwise, there's nothing on standard error.

1. **A range can grade solid rock at 0%, or rubble at 94%.** A joined piece counts whole at its
   midpoint, and joins have no limit on length. Take a hole of solid granite from 0 to 30000, logged
   as 20 runs of one piece each, with every break marked mechanical.
   - With no range it's 100.0. With `--to 12000` it's `granite,0.0,0,12000,8`, though
     `unmarked_percent` is 100.0.
   - Add 15 holes of the same depth in granite with no pieces. `--from 14000 --to 16000` then gives
     `granite,93.8,30000,32000,32`, though only 2000 of those 32000 mm are sound.
   - A domain boundary does the same. With one at 12000 and no range, the upper domain gets 0.0,
     and the only note is that the lower one is over 100%.

   Should a piece count only for its length in the range, or should there be a warning?
2. **One long piece can lift a thin domain's grade in other holes.** The 100% limit is on a domain's
   total. A 50 mm fault that holds the midpoint of a 1000 mm piece, and has 1000 mm with no pieces
   in another hole, is graded 95.2.
3. **A partly logged hole isn't pointed out.** A hole that's 33.3 with both of its logs is 100.0
   with one left off. Nor is a hole pointed out if its log stops above `--from`.
4. **Marks can have no effect.** Under the heading `piece sound`, or `piece_sound` with a zero-width
   space, a piece marked `no` counts as sound. A gap of 1 mm at a mechanical break takes a run from
   90.0 to 0.0.
5. **A damaged log can still be valid CSV.** One that's cut short in its last number, from
   `A,0,1500,100,1450` to `A,0,1500,100,145`, goes from 90.0 to 0.0. If two rows in turn have a
   ditto mark (`"`) in a last column of remarks, the second is read as part of the first one's
   remark, and its piece is lost.
6. **Round metres pass as millimetres.** A 3 m piece written as `0.00,3.00` is graded
   `0.0,0,3,1`. A depth such as 3.25 would be refused.
7. **`fault` and `Fault` are graded as two domains.** Both rows are printed.
8. **A repeated option keeps its last value.** `--from 0 --to 1000 --from 2000 --to 3000` grades only
   2000 to 3000, and `--from abc --from 5` is accepted. Neither README.md nor NOTES.md says so.

Also, `rqd --to domains.csv log.csv`, with the number forgotten, exits with 2 but says "too few
arguments". The ticket asks for a message that names the option, which it gives with two logs.

## 2027-01-07, at 7e19965

**One small bug, in a message. No wrong grade was found.** This review looked where the one above
didn't, all on the built program:

- 30,000 copies of a marked log, each with one to three random slips such as a stray quote, comma or
  line break. None crashed it, and the 2,783 that it accepted gave the same lengths and run counts
  as a separate reader. The lines that messages give after blank lines and cells of several lines.
- 800 repeats of 4 workers racing on 3 domains, and 900 with one bad log, bad hole or missing file
  among 40 good logs. The answer never varied. Runs that cross up to 20,000 shared domains in
  shuffled orders didn't deadlock.
- A log that's replaced or added to while it's read, named pipes, and signals during the work. It
  printed the whole answer or no grades. Slow and non-blocking pipes and a terminal lost none of
  20,001 notes.
- A 4.5 GB log (3 s, and as much memory as the file), a million domains, 2 million runs in one
  domain, and depths and row orders chosen to slow a hash table or a sort. None took over 3 s.

### Bugs

1. **A quote that isn't closed is blamed on a later row, which has nothing wrong with it.** With the
   interval `A,0,3000,g`, give this log:

       hole,run_from_mm,run_to_mm,piece_from_mm,piece_to_mm,remarks
       A,0,1000,0,500,"clay seam
       A,1000,2000,1000,1500,
       A,2000,3000,2000,2500,"broken, wet"

   - **The right answer** is a refusal that gives line 2. NOTES.md says "A message about a row gives
     the line on which that row starts", and closing the quote on line 2 is all that the log needs.
   - **The program** exits with 1, as it should, but says `there's text after a cell's closing
     quote, on line 4 (a quote inside a quoted cell has to be doubled)`. In a longer log whose next
     quote was on line 900, it gave line 900. Nothing points to line 2.
   - A stray quote or CR on the second line of a row also gives that line, and not the row's first.

### For the owner to decide

The eight cases above still stand, since the code hasn't changed. These are smaller.

1. **Two more ways to split a domain with nothing said.** `fault zone` with one space and with two
   are separate rows, at 100.0 and 0.0 for rock that's 50% sound. So are a name and the same name
   followed by U+2800, the blank Braille pattern, and U+2800 alone passes as a name. Both follow the
   rule on names as it's written.
2. **The `'` that guards against formulas can go inside a name.** `shale;-wet` is printed as
   `shale;'-wet`, and `sand,+clay` as `sand,'+clay`, so looking up the row by its name fails.
   NOTES.md only speaks of a `'` before a name.
3. **The warnings are lost if standard error can't be written.** With `2>/dev/full` and a forgotten
   log, the grades are printed and the exit code is 0.

Also, `--help` exits with 101 if its text can't be written, where README.md gives 3 for output that
can't be written. The grades do give 3.
