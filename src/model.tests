// Compares the whole command with a slow model, which counts core a millimetre at a time, and
// looks for contradictions by comparing every two rows.
import cores
import server/scenarios { CommandResult, run_command }
import ./main
import ./projects {
  Cut, Depths, IntervalRow, Landmark, LogRow, Marks, Project, Range, Rock, Rows, Shift, Slip,
  SlipKind,
}

// Returns each run once, with its hole.
fn runs_of(rows: Rows) -> List<(Int, Range)> {
  Set.of(rows.logged.map(row => (row.hole, row.run))).keys()
}

fn are_joined(upper: LogRow, lower: LogRow) -> Bool {
  (some(above), some(below)) = (upper.piece, lower.piece) else return false
  upper.hole == lower.hole
    and upper.marks.is_mechanical
    and above.to == below.from
    and not upper.marks.is_unsound
    and not lower.marks.is_unsound
}

// Returns each sound piece with its hole, by following every chain of joins down from its top.
fn sound_pieces(rows: Rows) -> List<(Int, Range)> {
  var pieces = List<(Int, Range)>()
  for top in rows.logged {
    if top.marks.is_unsound or rows.logged.any(row => are_joined(row, top)) { continue }
    var bottom = top
    while rows.logged.find_where(row => are_joined(bottom, row)) is some(at) {
      bottom = rows.logged[at]
    }

    (some(first), some(last)) = (top.piece, bottom.piece) else continue
    pieces.push((top.hole, Range { from: first.from, to: last.to }))
  }

  pieces
}

// It takes half millimetres, since a midpoint may fall on one.
fn rock_at(rows: Rows, hole: Int, halves: i128) -> Rock? {
  rows.intervals.first_where(
    row => row.hole == hole and 2 * i128(row.range.from) <= halves < 2 * i128(row.range.to)
  )?.rock
}

// Returns the depth of the top of each millimetre of the stretch that's in the range.
fn millimetres_in(stretch: Range, depths: Depths) -> List<Int> {
  List
    .filled_by(stretch.to - stretch.from, at => stretch.from + at)
    .filter(depth => depth >= (depths.from else 0) and (depths.to is not some(to) or depth < to))
}

data Sums { sound_pieces: Int = 0, total: Int = 0, runs: Int = 0 }

fn sums_for(rows: Rows, rock: Rock, depths: Depths) -> Sums {
  var sums = Sums {}
  for (hole, run) in runs_of(rows) {
    total = millimetres_in(run, depths).count(depth => rock_at(rows, hole, 2 * i128(depth)) == rock)
    sums.total += total
    if total > 0 { sums.runs += 1 }
  }

  for (hole, piece) in sound_pieces(rows) {
    part = millimetres_in(piece, depths)
    (some(first), some(last)) = (part.first(), part.last()) else continue
    if piece.to - piece.from >= 100 and rock_at(rows, hole, i128(first) + last + 1) == rock {
      sums.sound_pieces += part.size
    }
  }

  sums
}

fn Sums.grade(self) -> Text {
  if @total == 0 { return "" }
  tenths = (2000 * min(@sound_pieces, @total) + @total) / (2 * @total)
  "{tenths / 10}.{tenths % 10}"
}

fn without_marks(rows: Rows) -> Rows {
  Rows { ..rows, logged: rows.logged.map(row => LogRow { ..row, marks: Marks {} }) }
}

fn graded(rows: Rows, depths: Depths, has_unmarked: Bool = false) -> CommandResult {
  var stdout = "domain,rqd_percent,sound_mm,total_mm,runs", stderr = ""
  stdout.add(if has_unmarked { ",unmarked_percent\n" } else { "\n" })
  for rock in Rock.all {
    if not rows.intervals.any(row => row.rock == rock) { continue }
    sums = sums_for(rows, rock, depths)
    sound = min(sums.sound_pieces, sums.total)
    stdout.add("{rock.name},{sums.grade()},{sound},{sums.total},{sums.runs}")
    if has_unmarked {
      stdout.add(",{sums_for(without_marks(rows), rock, depths).grade()}")
    }

    stdout.add("\n")
    if sums.sound_pieces > sound {
      stderr.add("rqd: {rock.name}: left out {sums.sound_pieces - sound} mm of sound pieces, ")
      stderr.add("so that its grade isn't over 100%\n")
    }
  }

  holes = Set.of(rows.intervals.map(row => row.hole)).keys()
  unlogged = holes.filter(hole => rows.logged.all(row => row.hole != hole)).map(hole => "H{hole}")
  if not unlogged.is_empty() {
    stderr.add("rqd: no log for {unlogged.size} of {holes.size} holes: ")
    stderr.add("{unlogged.sorted().join(", ")}\n")
  }

  CommandResult { stdout, stderr }
}

// `column` is what the names of the range's two columns start with.
fn range_mistakes(what: Str, column: Str, range: Range) -> List<Text> {
  var found = List<Text>()
  if range.from < 0 { found.push("{column}from_mm: must be at least 0") }
  if range.to < 0 { found.push("{column}to_mm: must be at least 0") }
  if range.from >= range.to { found.push("{what} {range} doesn't end below its start") }
  found
}

// Returns the mistakes that show in a single row.
fn row_mistakes(rows: Rows) -> List<Text> {
  var found = List<Text>()
  for at, row in rows.intervals {
    for mistake in range_mistakes("interval", "", row.range) {
      found.push("domains: {mistake}, on line {at + 2}")
    }
  }

  for at, LogRow { run, piece, marks, .. } in rows.logged {
    var in_row = range_mistakes("run", "run_", run)
    if piece is some(range) {
      in_row += range_mistakes("piece", "piece_", range)
      if range.from < run.from or range.to > run.to {
        in_row.push("piece {range} isn't inside run {run}")
      }
    }

    if piece is none and marks.is_unsound {
      in_row.push("piece_sound: must be empty on a row with no piece")
    }

    if piece is none and marks.is_mechanical {
      in_row.push("break_below: must be empty on a row with no piece")
    }

    for mistake in in_row {
      found.push("{["a", "b"][at % 2]}: {mistake}, on line {at / 2 + 2}")
    }
  }

  found
}

// Takes ranges with their holes.
fn overlaps(what: Str, ranges: [(Int, Range)]) -> List<Text> {
  var found = List<Text>()
  for i, (hole, a) in ranges {
    for j, (other_hole, b) in ranges {
      if i != j and hole == other_hole and a.from <= b.from < min(a.to, b.to) {
        found.push("hole H{hole}: {what} {a} and {b} overlap")
      }
    }
  }

  found
}

fn core_in_no_domain(rows: Rows, hole: Int, run: Range) -> List<Text> {
  if not rows.intervals.any(row => row.hole == hole) {
    return ["hole H{hole} has no domain intervals"]
  }

  var gaps = List<Range>()
  for depth in run.from..run.to {
    if rock_at(rows, hole, 2 * i128(depth)) is not none { continue }
    if gaps.last()?.to != depth { gaps.push(Range { from: depth, to: depth }) }
    gaps[gaps.size - 1].to += 1
  }

  gaps.map(gap => "hole H{hole}: {gap} of run {run} is in no domain")
}

// Returns every complaint that would be true of these rows.
fn mistakes(rows: Rows) -> List<Text> {
  if rows.intervals.is_empty() { return ["domains: there are no domain intervals"] }
  intervals = rows.intervals.map(row => (row.hole, row.range))
  pieces = rows.logged.filter_map(row => row.piece.map(piece => (row.hole, piece)))
  row_mistakes(rows)
    + overlaps("domain intervals", intervals).map(mistake => "domains: {mistake}")
    + overlaps("runs", runs_of(rows))
    + overlaps("pieces", pieces)
    + runs_of(rows).flat_map(((hole, run)) => core_in_no_domain(rows, hole, run))
}

// With any number of workers, the command has to report one of the mistakes and print no grades, or
// else, if there are no mistakes, print the model's grades.
fn expect_same_as_model(rows: Rows, depths: Depths = Depths {}) {
  refusals =
    mistakes(rows).map(mistake => CommandResult { exit_code: 1, stderr: "rqd: {mistake}\n" })
  allowed = if refusals.is_empty() { [graded(rows, depths)] } else { refusals }
  allowed_with_option = if refusals.is_empty() {
    [graded(rows, depths, has_unmarked: true)]
  } else {
    refusals
  }

  domains = rows.domains_file()
  logs = rows.log_files()
  on_disk = [("domains", domains.bytes), ("a", logs[0].bytes), ("b", logs[1].bytes)]
  scenarios.run(main.main, autostart: false, files: on_disk, () => {
    // A limit on cores outlasts the command in a scene, and can only fall, so the most come first.
    for workers in [4, 2, 1] {
      outcome = run_command("-w {workers} {depths.options()}domains a b")
      expect allowed.has(outcome)
      expect allowed_with_option.has(
        run_command("--unmarked -w {workers} {depths.options()}domains a b")
      )
      expect cores.count() == workers
    }
  })
}

test "any number of workers matches the model" (project: Project) with scenarios {
  rows = projects.rows_of(project)
  expect mistakes(rows) == []
  expect_same_as_model(rows)
}

type Cuts = List<Cut> where 1 <= it.size <= 12

test "cutting pieces at mechanical breaks changes no grade" (project: Project, cuts: Cuts)
    with scenarios {
  var rows = projects.rows_of(project)
  uncut = graded(rows, Depths {})
  for cut in cuts { rows.cut(cut) }
  expect graded(rows, Depths {}) == uncut
  expect_same_as_model(rows)
}

type Slips = List<Slip> where 1 <= it.size <= 3

test "a project with slips is refused just if it contradicts itself" (
  project: Project,
  slips: Slips,
) with scenarios {
  var rows = projects.rows_of(project)
  for slip in slips { rows.make(slip) }
  expect_same_as_model(rows)
}

test "any range matches the model, and cuts change no grade in it" (
  project: Project,
  cuts: Cuts,
  start: Landmark?,
  end: Landmark?,
) with scenarios {
  var rows = projects.rows_of(project)
  depths = rows.depths_between(start, end)
  uncut = graded(rows, depths)
  for cut in cuts { rows.cut(cut) }
  expect graded(rows, depths) == uncut
  expect_same_as_model(rows, depths)
}

test "a range hides no slip" (project: Project, slips: Slips, start: Landmark, end: Landmark?)
    with scenarios {
  var rows = projects.rows_of(project)
  depths = rows.depths_between(start, end)
  for slip in slips { rows.make(slip) }
  expect_same_as_model(rows, depths)
}

fn mm(from: Int, to: Int) -> Range { Range { from, to } }

// It has intervals, runs and pieces that just meet, and a stretch with no core and no domain.
fn small_project() -> Rows {
  Rows {
    intervals: [
      IntervalRow { hole: 0, range: mm(0, 150), rock: :granite },
      IntervalRow { hole: 0, range: mm(150, 400), rock: :fault },
      IntervalRow { hole: 0, range: mm(500, 700), rock: :granite },
      IntervalRow { hole: 1, range: mm(0, 100), rock: :basalt },
    ],
    logged: [
      LogRow { hole: 0, run: mm(0, 300), piece: mm(0, 100) },
      LogRow { hole: 0, run: mm(0, 300), piece: mm(100, 200) },
      LogRow { hole: 0, run: mm(300, 400), piece: mm(300, 400) },
      LogRow { hole: 0, run: mm(500, 700), piece: none },
    ],
  }
}

test "every single slip in a small project is judged as the model judges it" with scenarios {
  var rows = small_project()
  expect mistakes(rows) == []
  rows.make(Slip { kind: each(SlipKind.all), row: u8(each(0..4)), shift: each(Shift.all) })
  expect_same_as_model(rows)
}

test "ranges that end on or beside each depth of a small project match the model" with scenarios {
  depth = each(50, 100, 150, 200, 300, 350, 400, 500, 700) + each(-1, 0, 1)
  depths = each(Depths { from: depth }, Depths { to: depth }, Depths { from: depth, to: depth + 1 })
  expect_same_as_model(small_project(), depths)
}
