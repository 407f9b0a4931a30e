// Generates drilling projects, as the rows of their files. It uses none of the program's code.

pub type Rock = basalt | fault | granite

pub data Range { from: Int, to: Int }

pub Range is Shown {
  fn text(self) -> Text { "{@from}-{@to}" }
}

pub data IntervalRow { hole: Int, range: Range, rock: Rock }
pub data LogRow { hole: Int, run: Range, piece: Range? }
pub data Rows { intervals: List<IntervalRow> = [], logged: List<LogRow> = [] }

// Lengths are close to steps of 50 mm, so that ties and pieces of 99 to 101 mm are common.
data Length { steps: Steps, nudge: Nudge }
type Steps = Int where 1 <= it <= 6
type Nudge = Int where -1 <= it <= 1

fn Length.mm(self) -> Int { 50 * @steps + @nudge }

// Longer than any generated hole.
const hole_mm = 10_000

// Where a hole's log and intervals start.
table Top | mm: Int {
  surface | 0
  shallow | 1
  deep    | 1_234_567
  deepest | Int.max_value() - 2 * hole_mm
}

// A hole is a series of stretches, any of which may end its run. An uncored one is between runs.
type Core = piece | lost | uncored
data Stretch { length: Length, core: Core, ends_run: Bool }

// A layer that's only logged where there's core leaves gaps between the intervals.
data Layer { length: Length, rock: Rock, is_only_in_core: Bool }

data Drilled { top: Top, stretches: List<Stretch>, layers: List<Layer>, bedrock: Rock }
  where stretches.size <= 10 and layers.size <= 8

// Every value is a project with no mistakes.
pub type Project = List<Drilled> where 1 <= it.size <= 4

data LoggedRun { range: Range, pieces: List<Range> }

fn Drilled.runs(self) -> List<LoggedRun> {
  var runs = List<LoggedRun>(), depth = @top.mm, is_in_run = false
  for stretch in @stretches {
    range = Range { from: depth, to: depth + stretch.length.mm() }
    depth = range.to
    if stretch.core is not :uncored {
      if not is_in_run { runs.push(LoggedRun { range, pieces: [] }) }
      edit run = runs[runs.size - 1]
      run.range.to = range.to
      if stretch.core is :piece { run.pieces.push(range) }
    }

    is_in_run = stretch.core is not :uncored and not stretch.ends_run
  }

  runs
}

fn Drilled.intervals(self) -> List<(Range, Rock)> {
  var intervals = List<(Range, Rock)>(), depth = @top.mm
  for layer in @layers {
    whole = Range { from: depth, to: depth + layer.length.mm() }
    depth = whole.to
    for kept in if layer.is_only_in_core { @runs().map(run => run.range) } else { [whole] } {
      range = Range { from: max(kept.from, whole.from), to: min(kept.to, whole.to) }
      if range.from < range.to { intervals.push((range, layer.rock)) }
    }
  }

  intervals + [(Range { from: depth, to: @top.mm + hole_mm }, @bedrock)]
}

// The rows go from the bottom up, so that the program has to sort them.
pub fn rows_of(project: Project) -> Rows {
  var rows = Rows {}
  for hole, drilled in project {
    for (range, rock) in drilled.intervals() {
      rows.intervals.push(IntervalRow { hole, range, rock })
    }

    for LoggedRun { range: run, pieces } in drilled.runs() {
      if pieces.is_empty() { rows.logged.push(LogRow { hole, run, piece: none }) }
      for piece in pieces { rows.logged.push(LogRow { hole, run, piece }) }
    }
  }

  rows.intervals.reverse()
  rows.logged.reverse()
  rows
}

pub fn Rows.domains_file(self) -> Text {
  lines = @intervals.map(row => "H{row.hole},{row.range.from},{row.range.to},{row.rock.name}\n")
  "hole,from_mm,to_mm,domain\n" + lines.join("")
}

// The logged rows are dealt out between two files in turn.
pub fn Rows.log_files(self) -> List<Text> {
  var logs = List<Text>.filled(2, "hole,run_from_mm,run_to_mm,piece_from_mm,piece_to_mm\n")
  for at, row in @logged {
    piece = row.piece.map(range => "{range.from},{range.to}") else ","
    logs[at % 2].add("H{row.hole},{row.run.from},{row.run.to},{piece}\n")
  }

  logs
}
