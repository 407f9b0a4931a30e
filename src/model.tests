// Compares the whole command with a slow model, which counts core a millimetre at a time, and
// looks for contradictions by comparing every two rows.
import cores
import server/scenarios { CommandResult, run_command }
import ./main
import ./projects {
  Cut, DepthRange, IntervalRow, Landmark, LogRow, Marks, Project, Rock, Rows, Shift, Slip, SlipKind,
  Span,
}

// Returns each run once, with its hole.
fn runs_of(rows: Rows) -> List<(Int, Span)> {
  Set.of(rows.logged.map(row => (row.hole, row.run))).keys()
}

fn are_joined(upper: LogRow, lower: LogRow) -> Bool {
  (some(above), some(below)) = (upper.piece, lower.piece) else return false
  upper.hole == lower.hole
    and upper.marks.is_mechanical
    and above.to == below.from
    and not upper.marks.is_unsound
    and not lower.marks.is_unsound
}

// Returns each sound piece with its hole, by following every chain of joins down from its top.
fn sound_pieces(rows: Rows) -> List<(Int, Span)> {
  var pieces = List<(Int, Span)>()
  for top in rows.logged {
    if top.marks.is_unsound or rows.logged.any(row => are_joined(row, top)) { continue }
    var bottom = top
    while rows.logged.find_where(row => are_joined(bottom, row)) is some(at) {
      bottom = rows.logged[at]
    }

    (some(first), some(last)) = (top.piece, bottom.piece) else continue
    pieces.push((top.hole, Span { from: first.from, to: last.to }))
  }

  pieces
}

// It takes half millimetres, since a midpoint may fall on one.
fn rock_at(rows: Rows, hole: Int, halves: i128) -> Rock? {
  rows.intervals.first_where(
    row => row.hole == hole and 2 * i128(row.span.from) <= halves < 2 * i128(row.span.to)
  )?.rock
}

// Returns the depth of the top of each millimetre of the stretch that's in the range.
fn millimetres_in(stretch: Span, range: DepthRange) -> List<Int> {
  List
    .filled_by(stretch.to - stretch.from, at => stretch.from + at)
    .filter(depth => depth >= (range.from else 0) and (range.to is not some(to) or depth < to))
}

data Sums { sound_pieces: Int = 0, total: Int = 0, runs: Int = 0 }

fn sums_for(rows: Rows, rock: Rock, range: DepthRange) -> Sums {
  var sums = Sums {}
  for (hole, run) in runs_of(rows) {
    total = millimetres_in(run, range).count(depth => rock_at(rows, hole, 2 * i128(depth)) == rock)
    sums.total += total
    if total > 0 { sums.runs += 1 }
  }

  for (hole, piece) in sound_pieces(rows) {
    inside = millimetres_in(piece, range)
    (some(first), some(last)) = (inside.first(), inside.last()) else continue
    if piece.to - piece.from >= 100 and rock_at(rows, hole, i128(first) + last + 1) == rock {
      sums.sound_pieces += inside.size
    }
  }

  sums
}

fn Sums.grade(self) -> Text {
  if @total == 0 { return "" }
  tenths = (2000 * min(@sound_pieces, @total) + @total) / (2 * @total)
  "{tenths / 10}.{tenths % 10}"
}

fn without_marks(rows: Rows) -> Rows {
  Rows { ..rows, logged: rows.logged.map(row => LogRow { ..row, marks: Marks {} }) }
}

fn graded(rows: Rows, range: DepthRange, has_unmarked: Bool = false) -> CommandResult {
  var stdout = "domain,rqd_percent,sound_mm,total_mm,runs", stderr = ""
  stdout.add(if has_unmarked { ",unmarked_percent\n" } else { "\n" })
  for rock in Rock.all {
    if not rows.intervals.any(row => row.rock == rock) { continue }
    sums = sums_for(rows, rock, range)
    sound = min(sums.sound_pieces, sums.total)
    stdout.add("{rock.name},{sums.grade()},{sound},{sums.total},{sums.runs}")
    if has_unmarked {
      stdout.add(",{sums_for(without_marks(rows), rock, range).grade()}")
    }

    stdout.add("\n")
    if sums.sound_pieces > sound {
      stderr.add("rqd: {rock.name}: left out {sums.sound_pieces - sound} mm of sound pieces, ")
      stderr.add("so that its grade isn't over 100%\n")
    }
  }

  holes = Set.of(rows.intervals.map(row => row.hole)).keys()
  unlogged = holes.filter(hole => rows.logged.all(row => row.hole != hole)).map(hole => "H{hole}")
  if not unlogged.is_empty() {
    stderr.add("rqd: no log for {unlogged.size} of {holes.size} holes: ")
    stderr.add("{unlogged.sorted().join(", ")}\n")
  }

  CommandResult { stdout, stderr }
}

// `column` is what the names of the span's two columns start with.
fn span_mistakes(what: Str, column: Str, span: Span) -> List<Text> {
  var found = List<Text>()
  if span.from < 0 { found.push("{column}from_mm: must be at least 0") }
  if span.to < 0 { found.push("{column}to_mm: must be at least 0") }
  if span.from >= span.to { found.push("{what} {span} doesn't end below its start") }
  found
}

// Returns the mistakes that show in a single row.
fn row_mistakes(rows: Rows) -> List<Text> {
  var found = List<Text>()
  for at, row in rows.intervals {
    for mistake in span_mistakes("interval", "", row.span) {
      found.push("domains: {mistake}, on line {at + 2}")
    }
  }

  for at, LogRow { run, piece, marks, .. } in rows.logged {
    var in_row = span_mistakes("run", "run_", run)
    if piece is some(span) {
      in_row += span_mistakes("piece", "piece_", span)
      if span.from < run.from or span.to > run.to {
        in_row.push("piece {span} isn't inside run {run}")
      }
    }

    if piece is none and marks.is_unsound {
      in_row.push("piece_sound: must be empty on a row with no piece")
    }

    if piece is none and marks.is_mechanical {
      in_row.push("break_below: must be empty on a row with no piece")
    }

    for mistake in in_row {
      found.push("{["a", "b"][at % 2]}: {mistake}, on line {at / 2 + 2}")
    }
  }

  found
}

// Takes spans with their holes.
fn overlaps(what: Str, spans: [(Int, Span)]) -> List<Text> {
  var found = List<Text>()
  for i, (hole, a) in spans {
    for j, (other_hole, b) in spans {
      if i != j and hole == other_hole and a.from <= b.from < min(a.to, b.to) {
        found.push("hole H{hole}: {what} {a} and {b} overlap")
      }
    }
  }

  found
}

fn core_in_no_domain(rows: Rows, hole: Int, run: Span) -> List<Text> {
  if not rows.intervals.any(row => row.hole == hole) {
    return ["hole H{hole} has no domain intervals"]
  }

  var gaps = List<Span>()
  for depth in run.from..run.to {
    if rock_at(rows, hole, 2 * i128(depth)) is not none { continue }
    if gaps.last()?.to != depth { gaps.push(Span { from: depth, to: depth }) }
    gaps[gaps.size - 1].to += 1
  }

  gaps.map(gap => "hole H{hole}: {gap} of run {run} is in no domain")
}

// Returns every complaint that would be true of these rows.
fn mistakes(rows: Rows) -> List<Text> {
  if rows.intervals.is_empty() { return ["domains: there are no domain intervals"] }
  intervals = rows.intervals.map(row => (row.hole, row.span))
  pieces = rows.logged.filter_map(row => row.piece.map(piece => (row.hole, piece)))
  row_mistakes(rows)
    + overlaps("domain intervals", intervals).map(mistake => "domains: {mistake}")
    + overlaps("runs", runs_of(rows))
    + overlaps("pieces", pieces)
    + runs_of(rows).flat_map(((hole, run)) => core_in_no_domain(rows, hole, run))
}

// With any number of workers, the command has to report one of the mistakes and print no grades, or
// else, if there are no mistakes, print the model's grades.
fn expect_same_as_model(rows: Rows, range: DepthRange = DepthRange {}) {
  refusals =
    mistakes(rows).map(mistake => CommandResult { exit_code: 1, stderr: "rqd: {mistake}\n" })
  allowed = if refusals.is_empty() { [graded(rows, range)] } else { refusals }
  allowed_with_option = if refusals.is_empty() {
    [graded(rows, range, has_unmarked: true)]
  } else {
    refusals
  }

  domains = rows.domains_file()
  logs = rows.log_files()
  on_disk = [("domains", domains.bytes), ("a", logs[0].bytes), ("b", logs[1].bytes)]
  scenarios.run(main.main, autostart: false, files: on_disk, () => {
    // A limit on cores outlasts the command in a scene, and can only fall, so the most come first.
    for workers in [4, 2, 1] {
      outcome = run_command("-w {workers} {range.options()}domains a b")
      expect allowed.has(outcome)
      expect allowed_with_option.has(
        run_command("--unmarked -w {workers} {range.options()}domains a b")
      )
      expect cores.count() == workers
    }
  })
}

test "any number of workers matches the model" (project: Project) with scenarios {
  rows = projects.rows_of(project)
  expect mistakes(rows) == []
  expect_same_as_model(rows)
}

type Cuts = List<Cut> where 1 <= it.size <= 12

test "cutting pieces at mechanical breaks changes no grade" (project: Project, cuts: Cuts)
    with scenarios {
  var rows = projects.rows_of(project)
  uncut = graded(rows, DepthRange {})
  for cut in cuts { rows.cut(cut) }
  expect graded(rows, DepthRange {}) == uncut
  expect_same_as_model(rows)
}

type Slips = List<Slip> where 1 <= it.size <= 3

test "a project with slips is refused just if it contradicts itself" (
  project: Project,
  slips: Slips,
) with scenarios {
  var rows = projects.rows_of(project)
  for slip in slips { rows.make(slip) }
  expect_same_as_model(rows)
}

test "any range matches the model, and cuts change no grade in it" (
  project: Project,
  cuts: Cuts,
  start: Landmark?,
  end: Landmark?,
) with scenarios {
  var rows = projects.rows_of(project)
  range = rows.range_between(start, end)
  uncut = graded(rows, range)
  for cut in cuts { rows.cut(cut) }
  expect graded(rows, range) == uncut
  expect_same_as_model(rows, range)
}

test "a range hides no slip" (project: Project, slips: Slips, start: Landmark, end: Landmark?)
    with scenarios {
  var rows = projects.rows_of(project)
  range = rows.range_between(start, end)
  for slip in slips { rows.make(slip) }
  expect_same_as_model(rows, range)
}

fn mm(from: Int, to: Int) -> Span { Span { from, to } }

// It has intervals, runs and pieces that just meet, and a stretch with no core and no domain.
fn small_project() -> Rows {
  Rows {
    intervals: [
      IntervalRow { hole: 0, span: mm(0, 150), rock: :granite },
      IntervalRow { hole: 0, span: mm(150, 400), rock: :fault },
      IntervalRow { hole: 0, span: mm(500, 700), rock: :granite },
      IntervalRow { hole: 1, span: mm(0, 100), rock: :basalt },
    ],
    logged: [
      LogRow { hole: 0, run: mm(0, 300), piece: mm(0, 100) },
      LogRow { hole: 0, run: mm(0, 300), piece: mm(100, 200) },
      LogRow { hole: 0, run: mm(300, 400), piece: mm(300, 400) },
      LogRow { hole: 0, run: mm(500, 700), piece: none },
    ],
  }
}

test "every single slip in a small project is judged as the model judges it" with scenarios {
  var rows = small_project()
  expect mistakes(rows) == []
  rows.make(Slip { kind: each(SlipKind.all), row: u8(each(0..4)), shift: each(Shift.all) })
  expect_same_as_model(rows)
}

test "ranges that end on or beside each depth of a small project match the model" with scenarios {
  depth = each(50, 100, 150, 200, 300, 350, 400, 500, 700) + each(-1, 0, 1)
  range = each(
    DepthRange { from: depth },
    DepthRange { to: depth },
    DepthRange { from: depth, to: depth + 1 },
  )
  expect_same_as_model(small_project(), range)
}
