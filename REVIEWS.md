# Reviews

## 2027-01-07, at 1e7dbbf

**No bug found.** All of this was tried on the built program:

- 4,000 random projects against a separately written model, with marks, holes spread over logs, 1 to
  4 workers, and ranges that end on midpoints, boundaries and run ends. The grades and the notes
  always agreed, and the 80 empty ranges were refused.
- Odd options, depths up to 2^63 - 1, numbers as spreadsheets write them, byte-order marks, CR LF,
  UTF-16, stray quotes, blank and extra columns, and names that look like formulas.
- A log given twice, reached through a link, pasted onto another, cut short or read from a slow
  pipe. Bad logs among good ones, the program piped into itself, and a full disk.
- A million pieces joined in one chain, 300,000 holes, 20,000 logs with 64 file handles, 16,384
  columns, and 400 holes that share 8 domains. Each took about a second or less.

### For the owner to decide

These follow the rules as they're written, but could hurt a user. The worst is first. In each, the
exit code is 0 and, unless it says otherwise, there's nothing on standard error.

1. **A range can grade solid rock at 0%, or rubble at 94%.** A joined piece counts whole at its
   midpoint, and joins have no limit on length. Take a hole of solid granite from 0 to 30000, logged
   as 20 runs of one piece each, with every break marked mechanical.
   - With no range it's 100.0. With `--to 12000` it's `granite,0.0,0,12000,8`, though
     `unmarked_percent` is 100.0.
   - Add 15 holes of the same depth in granite with no pieces. `--from 14000 --to 16000` then gives
     `granite,93.8,30000,32000,32`, though only 2000 of those 32000 mm are sound.
   - A domain boundary does the same. With one at 12000 and no range, the upper domain gets 0.0,
     and the only note is that the lower one is over 100%.

   Should a piece count only for its length in the range, or should there be a warning?
2. **One long piece can lift a thin domain's grade in other holes.** The 100% limit is on a domain's
   total. A 50 mm fault that holds the midpoint of a 1000 mm piece, and has 1000 mm with no pieces
   in another hole, is graded 95.2.
3. **A partly logged hole isn't pointed out.** A hole that's 33.3 with both of its logs is 100.0
   with one left off. Nor is a hole pointed out if its log stops above `--from`.
4. **Marks can have no effect.** Under the heading `piece sound`, or `piece_sound` with a zero-width
   space, a piece marked `no` counts as sound. A gap of 1 mm at a mechanical break takes a run from
   90.0 to 0.0.
5. **A damaged log can still be valid CSV.** One that's cut short in its last number, from
   `A,0,1500,100,1450` to `A,0,1500,100,145`, goes from 90.0 to 0.0. If two rows in turn have a
   ditto mark (`"`) in a last column of remarks, the second is read as part of the first one's
   remark, and its piece is lost.
6. **Round metres pass as millimetres.** A 3 m piece written as `0.00,3.00` is graded
   `0.0,0,3,1`. A depth such as 3.25 would be refused.
7. **`fault` and `Fault` are graded as two domains.** Both rows are printed.
8. **A repeated option keeps its last value.** `--from 0 --to 1000 --from 2000 --to 3000` grades only
   2000 to 3000, and `--from abc --from 5` is accepted. Neither README.md nor NOTES.md says so.

Also, `rqd --to domains.csv log.csv`, with the number forgotten, exits with 2 but says "too few
arguments". The ticket asks for a message that names the option, which it gives with two logs.
