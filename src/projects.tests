// Generates drilling projects, as the rows of their files. It uses none of the program's code.

pub type Rock = basalt | fault | granite

pub data Span { from: Int, to: Int }

pub Span is Shown {
  fn text(self) -> Text { "{@from}-{@to}" }
}

pub data IntervalRow { hole: Int, span: Span, rock: Rock }
pub data Marks { is_unsound: Bool = false, is_mechanical: Bool = false }
pub data LogRow { hole: Int, run: Span, piece: Span?, marks: Marks = Marks {} }
pub data Rows { intervals: List<IntervalRow> = [], logged: List<LogRow> = [] }

// Lengths are close to steps of 50 mm, so that ties and pieces of 99 to 101 mm are common.
data Length { steps: Steps, nudge: Nudge }
type Steps = Int where 1 <= it <= 6
type Nudge = Int where -1 <= it <= 1

fn Length.mm(self) -> Int { 50 * @steps + @nudge }

// Longer than any generated hole.
const hole_mm = 10_000

// Where a hole's log and intervals start.
table Top | mm: Int {
  surface | 0
  shallow | 1
  deep    | 1_234_567
  deepest | Int.max_value() - 2 * hole_mm
}

// A hole is a series of stretches, any of which may end its run. An uncored one is between runs.
type Core = piece | lost | uncored
data Stretch { length: Length, core: Core, ends_run: Bool, marks: Marks }

// A layer that's only logged where there's core leaves gaps between the intervals.
data Layer { length: Length, rock: Rock, is_only_in_core: Bool }

data Drilled { top: Top, stretches: List<Stretch>, layers: List<Layer>, bedrock: Rock }
  where stretches.size <= 10 and layers.size <= 8

// Every value is a project with no mistakes.
pub type Project = List<Drilled> where 1 <= it.size <= 4

data LoggedRun { span: Span, pieces: List<(Span, Marks)> }

fn Drilled.runs(self) -> List<LoggedRun> {
  var runs = List<LoggedRun>(), depth = @top.mm, is_in_run = false
  for stretch in @stretches {
    span = Span { from: depth, to: depth + stretch.length.mm() }
    depth = span.to
    if stretch.core is not :uncored {
      if not is_in_run { runs.push(LoggedRun { span, pieces: [] }) }
      edit run = runs[runs.size - 1]
      run.span.to = span.to
      if stretch.core is :piece { run.pieces.push((span, stretch.marks)) }
    }

    is_in_run = stretch.core is not :uncored and not stretch.ends_run
  }

  runs
}

fn Drilled.intervals(self) -> List<(Span, Rock)> {
  var intervals = List<(Span, Rock)>(), depth = @top.mm
  for layer in @layers {
    whole = Span { from: depth, to: depth + layer.length.mm() }
    depth = whole.to
    for kept in if layer.is_only_in_core { @runs().map(run => run.span) } else { [whole] } {
      span = Span { from: max(kept.from, whole.from), to: min(kept.to, whole.to) }
      if span.from < span.to { intervals.push((span, layer.rock)) }
    }
  }

  intervals + [(Span { from: depth, to: @top.mm + hole_mm }, @bedrock)]
}

// The rows go from the bottom up, so that the program has to sort them.
pub fn rows_of(project: Project) -> Rows {
  var rows = Rows {}
  for hole, drilled in project {
    for (span, rock) in drilled.intervals() {
      rows.intervals.push(IntervalRow { hole, span, rock })
    }

    for LoggedRun { span: run, pieces } in drilled.runs() {
      if pieces.is_empty() { rows.logged.push(LogRow { hole, run, piece: none }) }
      for (piece, marks) in pieces { rows.logged.push(LogRow { hole, run, piece, marks }) }
    }
  }

  rows.intervals.reverse()
  rows.logged.reverse()
  rows
}

pub fn Rows.domains_file(self) -> Text {
  lines = @intervals.map(row => "H{row.hole},{row.span.from},{row.span.to},{row.rock.name}\n")
  "hole,from_mm,to_mm,domain\n" + lines.join("")
}

// The logged rows are dealt out between two files in turn. A file only has a mark's column if
// one of its rows needs it.
pub fn Rows.log_files(self) -> List<Text> {
  var dealt = List<List<LogRow>>.filled(2, [])
  for at, row in @logged { dealt[at % 2].push(row) }
  dealt.map(rows => log_file(rows))
}

fn log_file(rows: [LogRow]) -> Text {
  has_unsound = rows.any(row => row.marks.is_unsound)
  has_mechanical = rows.any(row => row.marks.is_mechanical)
  var log = "hole,run_from_mm,run_to_mm,piece_from_mm,piece_to_mm"
  if has_unsound { log.add(",piece_sound") }
  if has_mechanical { log.add(",break_below") }
  for row in rows {
    piece = row.piece.map(span => "{span.from},{span.to}") else ","
    log.add("\nH{row.hole},{row.run.from},{row.run.to},{piece}")
    if has_unsound {
      log.add(if row.marks.is_unsound { ",no" } else { "," })
    }

    if has_mechanical {
      log.add(if row.marks.is_mechanical { ",mechanical" } else { "," })
    }
  }

  log + "\n"
}

// What the command line gives as --from and --to.
pub data DepthRange { from: Int? = none, to: Int? = none }

// A depth at, or next to, an end or the middle of one of the intervals, runs or pieces.
pub data Landmark { row: u16, place: Place, nudge: Nudge }
type Place = top | middle | bottom

pub fn Rows.depth_of(self, landmark: Landmark) -> Int {
  spans = @logged.filter_map(row => row.piece)
    + @logged.map(row => row.run)
    + @intervals.map(row => row.span)
  if spans.is_empty() { return 0 }
  Span { from, to } = spans[landmark.row % spans.size]
  depth = match landmark.place {
    :top => from
    :middle => from + (to - from) / 2
    :bottom => to
  }

  max(depth + landmark.nudge, 0)
}

// Returns a range that the command accepts. Of two ends, the deeper one is `to`.
pub fn Rows.range_between(self, start: Landmark?, end: Landmark?) -> DepthRange {
  from = start.map(landmark => @depth_of(landmark))
  to = end.map(landmark => @depth_of(landmark)) else return DepthRange { from }
  top = from else 0
  if to < top { return DepthRange { from: to, to: top } }
  DepthRange { from, to: max(to, top + 1) }
}

pub fn DepthRange.options(self) -> Text {
  (@from.map(mm => "--from {mm} ") else "") + (@to.map(mm => "--to {mm} ") else "")
}

// A mechanical break in one of the pieces.
pub data Cut { row: u8, depth: u16 }

// The lower half keeps the piece's own break.
pub fn Rows.cut(edit self, cut: Cut) {
  if @logged.is_empty() { return }
  at = cut.row % @logged.size
  row = @logged[at]
  Span { from, to } = row.piece else return
  if to - from == 1 { return }
  depth = from + 1 + cut.depth % (to - from - 1)
  marks = Marks { ..row.marks, is_mechanical: true }
  @logged.push(LogRow { ..row, piece: Span { from, to: depth }, marks })
  @logged[at].piece = Span { from: depth, to }
}

// A change to the rows, as someone might make by accident. It may or may not leave a contradiction.
pub data Slip { kind: SlipKind, row: u8, shift: Shift }

// A slip in a whole run is made on all of that run's rows, and any other on just one.
pub type SlipKind =
  | interval_from
  | interval_to
  | repeat_interval
  | drop_interval
  | intervals_hole
  | run_from
  | run_to
  | whole_run_from
  | whole_run_to
  | piece_from
  | piece_to
  | repeat_logged
  | drop_logged
  | logged_hole
  | piece_sound
  | break_below

pub table Shift | mm: Int {
  far_up        | -300
  up            | -100
  just_up       | -1
  just_down     | 1
  down          | 100
  far_down      | 300
}

pub fn Rows.make(edit self, slip: Slip) {
  by = slip.shift.mm
  if not @intervals.is_empty() {
    at = slip.row % @intervals.size
    match slip.kind {
      :interval_from => @intervals[at].span.from += by
      :interval_to => @intervals[at].span.to += by
      :repeat_interval => @intervals.push(@intervals[at])
      :drop_interval => _ = @intervals.remove(at)
      :intervals_hole => @intervals[at].hole += by.sign()
      else => {}
    }
  }

  if @logged.is_empty() { return }
  at = slip.row % @logged.size
  LogRow { hole, run, .. } = @logged[at]
  match slip.kind {
    :run_from => @logged[at].run.from += by
    :run_to => @logged[at].run.to += by
    :whole_run_from => @move_run(hole, run, Span { ..run, from: run.from + by })
    :whole_run_to => @move_run(hole, run, Span { ..run, to: run.to + by })
    :piece_from => if edit @logged[at].piece is some(piece) { piece.from += by }
    :piece_to => if edit @logged[at].piece is some(piece) { piece.to += by }
    :repeat_logged => @logged.push(@logged[at])
    :drop_logged => _ = @logged.remove(at)
    :logged_hole => @logged[at].hole += by.sign()
    :piece_sound => @logged[at].marks.is_unsound = true
    :break_below => @logged[at].marks.is_mechanical = true
    else => {}
  }
}

fn Rows.move_run(edit self, hole: Int, run: Span, moved: Span) {
  for edit row in @logged {
    if row.hole == hole and row.run == run { row.run = moved }
  }
}
