# rqd

Grades each geological domain of a drilling project by its length-weighted RQD: the share of its
core that's in sound pieces at least 100 mm long. Several workers process holes at once. A run that
crosses a domain boundary is split there, and each piece goes to the domain that holds its midpoint.

    $ stet build -o tmp/rqd
    $ tmp/rqd --workers 4 example/domains.csv example/pieces.csv
    domain,rqd_percent,sound_mm,total_mm,runs
    fault,12.5,200,1600,3
    granite,86.9,2520,2900,3

## Input

    rqd [--workers N] [--unmarked] [--from MM] [--to MM] DOMAINS LOG...

The files are UTF-8 CSV with a header, and depths are whole millimetres. Rows and columns may come
in any order, and other columns are ignored. There's a worker for each core, or at most N. Giving
`--workers`, `--from` or `--to` twice is a wrong command line, even with the same value.

- **DOMAINS** has a row for each interval: `hole,from_mm,to_mm,domain`. A name is the same domain in
  every hole.
- **A LOG** has a row for each piece: `hole,run_from_mm,run_to_mm,piece_from_mm,piece_to_mm`. For a
  run with no pieces, leave the last two cells empty. A log may hold any number of holes, and a hole
  may be spread over several logs.

The spaces around a hole's or a domain's name are dropped. The name is then refused if it's blank or
holds a hidden character: a control character, any of Unicode's spaces but the plain one, or a
character that Unicode calls default ignorable, such as a zero-width space or a soft hyphen.

    rqd: domains.csv: domain: has the hidden character U+200B, on line 3

All other names are compared exactly. So case, letters that look alike and two encodings of one
accent still make separate domains.

## Marks

A log may have either or both of two more columns, and may be mixed with logs that don't.

- `piece_sound` is `yes`, or `no` for a soft or weathered piece.
- `break_below` describes the break at the piece's deeper end. It's `natural`, or `mechanical` if
  drilling or handling made it.

An empty cell or a missing column means `yes` or `natural`. The spaces around a word are dropped, and
any of its letters may be a capital. Here, an 80 mm piece counts as part of the one above it, and a
200 mm piece in the fault doesn't count:

    $ cat example/marked.csv
    hole,run_from_mm,run_to_mm,piece_from_mm,piece_to_mm,piece_sound,break_below
    DH1,0,1500,0,700,yes,mechanical
    DH1,0,1500,700,780,yes,natural
    DH1,0,1500,780,1450,,
    DH1,1500,3000,1500,1900,,
    DH1,1500,3000,1950,2150,no,
    DH2,0,500,,,,
    DH2,500,1500,550,1300,,
    $ tmp/rqd --unmarked example/domains.csv example/marked.csv
    domain,rqd_percent,sound_mm,total_mm,runs,unmarked_percent
    fault,0.0,0,1600,3,12.5
    granite,89.7,2600,2900,3,86.9

An unsound piece never counts, however long, but its core still counts toward total length.

Two pieces of a hole are joined if the upper one's break is mechanical, the lower one starts exactly
where it ends, and both are sound. Joins chain, and cross the ends of runs, even into another log. A
joined piece is graded as one piece, by its whole length and its own midpoint. A mechanical break
that joins nothing isn't a mistake, so **a gap of 1 mm stops a join with nothing said.**

`--unmarked` adds a last column, `unmarked_percent`, which is the grade that the domain would get if
both columns were taken out of every log. It changes nothing else.

Anything else in either column is refused, and so is a word on a row with no piece, and a heading
that differs from one of the two only in capitals, such as `Piece_Sound`. **Any other misspelling,**
such as `piece sound`, **makes an ignored column,** whose marks have no effect.

## A range of depths

`--from MM` and `--to MM` grade only the core between two depths, which are the same in every hole.
Without `--from` the range starts at 0, and without `--to` it has no lower end.

    $ tmp/rqd --from 750 --to 2500 example/domains.csv example/pieces.csv
    domain,rqd_percent,sound_mm,total_mm,runs
    fault,40.0,200,500,1
    granite,81.0,1620,2000,3

- A run that crosses an end of the range gives just the part inside. It counts in `runs` for each
  domain that has some of that part.
- Pieces are joined first, and are held to 100 mm by their whole length. One that counts gives just
  its millimetres in the range, however few.
- Those all go to the domain that holds the midpoint of that part. So a piece that two ranges share
  may go to a different domain in each.
- Every domain still has its row, and `--unmarked` describes the same range.
- The files are still checked at every depth, so **a mistake outside the range is refused too.**

MM is a whole number of millimetres, 0 or more, and `--to` has to be deeper than the range's start.
Anything else is a wrong command line. A range that lies below all the core isn't a mistake.

## Output

There's a row for each domain, in order of name. A split run counts as one run in each domain that
it touches. The grade is rounded to one decimal, and is empty for a domain that has no core.

Pieces that cross boundaries can give a domain more sound core than its total length. The domain
then counts as 100% sound, and a note on standard error says how much was left out.
[NOTES.md](NOTES.md) has the finer rules.

A hole that has intervals but no row in any log adds nothing to the grades. So that a forgotten log
is noticed, a last line on standard error names every such hole, and the exit code is still 0.

    rqd: no log for 2 of 4 holes: DH10, DH2

A hole that's only partly logged isn't pointed out. So if a hole is spread over several logs, one of
them can still be left off with nothing said.

The exit code is 1 for a mistake in the input, such as a bad name or mark, an overlap, a piece
outside its run or core in no domain. It's 2 for a wrong command line or a file that can't be read,
and 3 if the grades or the help can't be written, or 141 if their reader has gone. It's also 3 if a
note can't be written, though the grades are still printed. So 0 means that the grades and every
note were written.

The time grows in step with the number of rows, unless a single run crosses tens of thousands of
different domains. One that crosses 100,000 takes a few seconds.

## Limits

- A boundary doesn't divide a piece, so a long piece can misgrade the domains at a boundary,
  especially a thin one.
- A log that's cut short, or whose stray quotes pair up, can still be read as good.
- Round metres such as 3.00 are read as millimetres.
- Names that differ only in how many spaces are inside them are separate.
- A `'` is printed before a domain's name that a spreadsheet would run as a formula. It can also go
  inside a name, as in `shale;'-wet`.

## What's proved, and what's tested

The proofs cover the work between reading the input and printing the results, and take each hole by
itself. They also cover when the exit code is 0. Otherwise reading, printing and combining the
workers' updates are only tested. The proofs don't rule out a crash.

Proved, for every input:

- Every log on the command line is read. No grades are printed if a file can't be read, or if a file
  or a hole is refused.
- Merging the logs keeps every run and piece, with its marks, and adds none. Each hole is then
  counted exactly once, with each of its runs and pieces once, and with the same range.
- A hole is refused if its runs or its pieces overlap, or if some of its core is in no domain,
  whatever the range. The only other reason is a total over 2^63 - 1.
- Whenever grades are printed, each hole in the domains file is either counted or listed as having
  no log, and never both. That list is in order of name, with no hole twice.
- No hole or domain that's graded or listed has a name that's blank or holds a hidden character. No
  other text is refused as a name.
- The parts of a split run add up exactly to its length in the range. Each domain gets just the
  millimetres that lie in it, and counts the run once if there are any.
- Pieces are joined just as described under Marks. Each millimetre of a sound piece is then in
  exactly one piece to be graded, and no other millimetre is in any.
- Cutting a piece in two, with both halves as sound as it was and the cut marked mechanical, leaves
  the same pieces to be graded.
- Once it's joined, a sound piece counts just if its whole length is 100 mm or more. It gives just
  its millimetres in the range, once, to the domain that holds the midpoint of that part.
- Over all the domains together, a hole gives exactly those millimetres, and so never more sound
  core than it has core in the range. But a boundary doesn't divide a piece, so **a hole can give
  one domain more than it has there,** or none where its rock is solid.
- A hole adds nothing else to any domain. The totals are taken after the last hole has finished, and
  runs that are added one at a time give the same totals in any order.
- What a hole adds to a domain's total length in two ranges that meet comes to what it adds in the
  range that they make together. So do its sound pieces over all the domains together, before any
  are left out to stop at 100%.
- With a range that takes in all of a hole's core, the hole adds just what it does with no range.
- The unmarked grade is worked out like any other, from the pieces that would count if the logs had
  no marks. It never gets a project refused.
- A domain's sound length never exceeds its total length. Sound core is left out for that reason
  only if the whole domain is already 100% sound.
- A grade is sound length over total length, to the nearest tenth, and is from 0 to 100 percent.
- The exit code is only 0 if the output was written and no write of a note failed. Each note that's
  worked out is tried, once the grades are out. Working out the notes on domains is only tested.

Checked at run time, where a failure would end the command with 101 and no grades:

- The domains' final lengths add up to all the core that was logged in the range.
- Each hole's intervals are in order once they've been read, which the proofs on split runs rely on.

Only tested:

- All the domains that a run touches change as one step, and no worker overwrites another's update.
  Simulated workers race, and what they see has to match some sequential order.
- The final totals are the same for any number of workers. The whole command is compared with a slow
  model on generated projects, and on 500 holes (a million pieces) with real threads.
- What's printed doesn't change when pieces are cut, and `--unmarked` only adds its column. Both are
  compared with the model for 1, 2 and 4 workers. A script breaks up 100 holes of known rock, and
  compares `unmarked_percent` with a run on the same logs without their marks.
- Reading `--from` and `--to`, and refusing a wrong one. What's printed for a range is compared with
  the model for 1, 2 and 4 workers, and on the 500 holes for three ranges that meet.
- Refusing an option that's given twice, and naming one whose number was forgotten.
- Reading the marks, and refusing a bad word, a word with no piece or a heading with capitals.
- Holes really get as many workers as were asked for, up to the number of cores. A script counts the
  program's threads.
- Reading the files' rows, and refusing a bad row or intervals that overlap. Slips are made in the
  generated projects, and the command has to refuse just those in which the model finds a mistake,
  with a message that's true.
- A message about a row's quotes or line endings gives the line on which that row starts. Slips are
  made anywhere in generated files of both kinds.
- A bad name in a row refuses its file, with a message that gives the first hidden character. Every
  character is tried inside a name, against Unicode's lists.
- The wording of the line on holes with no log, and that it comes last. It's compared with the model
  for 1, 2 and 4 workers, and a script has 100,000 holes named with real threads.
- That a lost note, or lost help, gives exit code 3. A script tries full disks and closed streams.
- A project is refused only if one of its files or holes is.
- The time for long holes and long runs. A script times the same pieces in projects of many shapes.
- Passing on what was read from each file, and printing every domain with its own name and numbers.
