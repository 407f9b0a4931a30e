# rqd

`rqd` grades the rock of a drilling project by its Rock Quality Designation (RQD), which is the
percentage of the drill core that's in sound pieces at least 100 mm long. Each hole is drilled in
lengths called runs, and is divided by depth into domains, such as a rock type or a fault zone. The
command prints one grade for each domain, over all the holes, with each run weighted by its length.

A run that crosses a domain boundary is split there, and each piece goes whole to the domain that
holds its midpoint. Several workers process holes at once.

## A first example

The command reads one file that gives each hole's domains, and one or more logs that list the pieces
in each run. Build it and try it from the top of this project:

    $ stet build -o tmp/rqd
    $ cat example/domains.csv
    hole,from_mm,to_mm,domain
    DH1,0,2000,granite
    DH1,2000,3000,fault
    DH2,0,600,fault
    DH2,600,1500,granite
    $ cat example/pieces.csv
    hole,run_from_mm,run_to_mm,piece_from_mm,piece_to_mm
    DH1,0,1500,0,700
    DH1,0,1500,700,780
    DH1,0,1500,780,1450
    DH1,1500,3000,1500,1900
    DH1,1500,3000,1950,2150
    DH2,0,500,,
    DH2,500,1500,550,1300
    $ tmp/rqd example/domains.csv example/pieces.csv
    domain,rqd_percent,sound_mm,total_mm,runs
    fault,12.5,200,1600,3
    granite,86.9,2520,2900,3

The fault has 1600 mm of core, from three runs. Its only piece is the one from 1950 to 2150, whose
midpoint is below the boundary at 2000, so its grade is 200 out of 1600, or 12.5%.

## Input

    rqd [--workers N] [--unmarked] [--from MM] [--to MM] DOMAINS LOG...

There's a worker for each processor core, or at most N. An option that takes a number can't
be given twice, though `--unmarked` can.

The files are UTF-8 CSV with a header, and depths are whole millimetres. Rows and columns may come
in any order, and other columns are ignored.

- **DOMAINS** has a row for each interval. A name is the same domain in every hole.
- **A LOG** has a row for each piece. For a run with no pieces, leave the piece's two depths empty.
  A log may hold any number of holes, and a hole may be spread over several logs.

The spaces around a hole's or a domain's name are dropped. The name is then refused if it's blank or
holds a hidden character, which is a control character, any of Unicode's spaces but the plain one,
or a character that Unicode calls default ignorable, such as a zero-width space or a soft hyphen.

## Marks

A log may have either or both of two more columns, and may be mixed with logs that don't.

- `piece_sound` is `yes`, or `no` for a soft or weathered piece. An unsound piece never counts,
  however long it is, but its core still counts toward total length.
- `break_below` describes the break at the piece's deeper end. It's `natural`, or `mechanical` if
  drilling or handling made it.

An empty cell or a missing column means `yes` or `natural`. The spaces around a word are dropped,
and any of its letters may be a capital. Any other word is refused. So is a word on a row with no
piece, and a log's heading that differs from one of the two only in capitals, such as `Piece_Sound`.

Two pieces of a hole are joined if the upper one's break is mechanical, the lower one starts exactly
where it ends, and both are sound. Joins chain, and cross the ends of runs, even into another log. A
joined piece is graded as one piece, by its whole length and its own midpoint.

`--unmarked` adds a last column, which is the grade that the domain would get if no log had marks.
Here, the 80 mm piece is joined to the one above it, and the piece in the fault doesn't count:

    $ cat example/marked.csv
    hole,run_from_mm,run_to_mm,piece_from_mm,piece_to_mm,piece_sound,break_below
    DH1,0,1500,0,700,yes,mechanical
    DH1,0,1500,700,780,yes,natural
    DH1,0,1500,780,1450,,
    DH1,1500,3000,1500,1900,,
    DH1,1500,3000,1950,2150,no,
    DH2,0,500,,,,
    DH2,500,1500,550,1300,,
    $ tmp/rqd --unmarked example/domains.csv example/marked.csv
    domain,rqd_percent,sound_mm,total_mm,runs,unmarked_percent
    fault,0.0,0,1600,3,12.5
    granite,89.7,2600,2900,3,86.9

## A range of depths

`--from MM` and `--to MM` grade only the core between two depths, which are the same in every hole.
Without `--from` the range starts at 0, and without `--to` it has no lower end. MM is a whole
number, 0 or more, and `--to` has to be deeper than the range's start.

    $ tmp/rqd --from 750 --to 2500 example/domains.csv example/pieces.csv
    domain,rqd_percent,sound_mm,total_mm,runs
    fault,40.0,200,500,1
    granite,81.0,1620,2000,3

- A run gives just its millimetres in the range, and counts for each domain that has some of them.
- Pieces are joined first, and are held to 100 mm by their whole length. One that counts is then
  trimmed to the range, and goes to the domain that holds the midpoint of what's left.
- Every domain has its row, even if the range is below all the core.
- The files are checked at every depth, so a mistake outside the range is refused too.

## Output

There's a row for each domain, in order of name. A split run counts as one run in each domain that
it touches. The grade is rounded to one decimal, and is empty for a domain that has no core.

Two kinds of note may follow on standard error. Pieces that cross boundaries can give a domain more
sound core than its total length. The domain is then graded 100%, and a note says how much was left
out. A hole that has intervals but no row in any log adds nothing to the grades, so a last line
names every such hole, in case a log was forgotten.

    rqd: no log for 2 of 4 holes: DH10, DH2

| Exit code | What it means |
|-|-|
| 0 | The grades and every note were written. |
| 1 | The input has a mistake, such as a bad name or mark, an overlap, a piece outside its run or core in no domain. |
| 2 | The command line is wrong, or a file can't be read. |
| 3 | The grades, the help or a note couldn't be written. A lost note doesn't stop the grades. |
| 141 | The program that was reading the grades or the help has gone. |

[NOTES.md](NOTES.md) has the finer rules.

## Limits

- A boundary doesn't divide a piece, so a long piece can misgrade the domains at a boundary,
  especially a thin one. A hole can give a domain more sound core than it has there, or none where
  its rock is solid. A piece that two ranges share may go to a different domain in each.
- A hole that's only partly logged isn't pointed out. If a hole is spread over several logs, one of
  them can be left off with nothing said.
- A mechanical break that joins nothing isn't a mistake, so a gap of 1 mm silently stops a join.
- A misspelled heading, such as `piece sound`, makes an ignored column, whose marks have no effect.
- A log that's cut short, or whose stray quotes pair up, can still be read as good.
- Round metres such as 3.00 are read as millimetres.
- Names are compared exactly. Names that differ in case, in letters that look alike, in how an
  accent is encoded or in how many spaces are inside them are separate holes or domains.
- A `'` is printed before a domain's name that a spreadsheet would run as a formula. It can also go
  inside a name, as in `shale;'-wet`.
- The time grows in step with the number of rows, unless a single run crosses tens of thousands of
  different domains. A run that crosses 100,000 takes a few seconds.

## What's proved, and what's only tested

The proofs mostly cover the work between reading the files and printing the results, and take each
hole by itself. They don't rule out a crash. These are proved for every input:

- Whenever grades are printed, every log has been read, and each hole in the domains file is either
  counted once or listed as having no log. Merging the logs loses no run or piece, and adds none.
- A hole is refused just if its runs or pieces overlap, some of its core is in no domain, or a total
  would pass 2^63 - 1. No grades are printed if a hole or a file is refused, or can't be read.
- A text is refused as a name just if it's blank or holds a hidden character.
- Each domain gets just the millimetres of a run that lie in it and in the range, and counts the run
  once if there are any. So the parts of a split run add up exactly to its length in the range.
- Pieces are joined, held to 100 mm, trimmed and given to domains as described above, both with
  their marks and without. A hole never gives more sound core than it has core in the range.
- Cutting a piece in two at a mechanical break leaves the same pieces to be graded.
- A range that takes in all of a hole's core changes nothing for that hole. In two ranges that meet,
  its core adds up in each domain, and its sound pieces add up over all the domains together.
- Runs that are added one at a time give the same totals in any order.
- A grade is sound length over total length, to the nearest tenth, and is from 0 to 100 percent.
  Sound core is only left out of a domain that's already 100% sound.
- The exit code is only 0 if the output was written and no write of a note failed.

Two more things are checked each time that the command runs, and a failure would end it with 101 and
no grades. Each hole's intervals are in order once they've been read, and the domains' final lengths
add up to all the core that was logged in the range.

The rest is only tested:

- Simulated workers race, to test that all the domains that a run touches change as one step.
- The whole command is compared with a slow model on generated projects, with marks, ranges and
  mistakes. That tests that what's read is passed on, that each domain is printed with its own
  numbers, and that the number of workers makes no difference.
- Examples and generated files test the reading of the command line and the CSV, the wording of the
  grades, notes and messages, and the other exit codes.
- Scripts run the built program with real threads on a million pieces, count its threads, time it on
  projects of many shapes, and give it full disks and closed streams.

## Finding your way in the code

`stet prove` proves the claims, and `stet test --scripts` runs all the tests. In src/, start with
main.stet, and follow the work in this order:

1. options.stet reads the command line, and input.stet reads the files, with domains.stet and
   logs.stet.
2. workers.stet takes each hole. marks.stet joins its pieces, counting.stet keeps those that count,
   split.stet divides each run among its domains, and ledger.stet adds the parts to the totals.
3. report.stet words the grades and the notes, and output.stet prints them.

A module's code comes first, and then the terms that its claims use. owed.stet has the terms for a
whole hole, and the lemmas that only help a proof are in src/proofs/. A module's tests are beside
it. The tests of the whole command are in src/command/, by subject, and in src/model.tests.
