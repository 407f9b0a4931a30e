// Reads piece logs, which have a row for each piece, and gathers their rows into holes and runs.
import csv
import unicode
import ./marks { LoggedRun, Piece }
import ./mistake { Mistake }
import ./names { Name }
import ./sheet
import ./span { Span, are_apart, are_in_order, put_in_order, span_of }
import ./totals { Millimetres }

// A row with no piece just says that the run was drilled, as when no core came up.
data Row {
  hole: Name,
  run_from_mm: Millimetres,
  run_to_mm: Millimetres,
  piece_from_mm: Millimetres?,
  piece_to_mm: Millimetres?,
}

Row is csv.Csv

// The columns that a log may leave out, and their two words. An empty cell means the usual one.
table MarkColumn | usual: Str | unusual: Str {
  piece_sound    | "yes"      | "no"
  break_below    | "natural"  | "mechanical"
}

// Each of a hole's runs with its pieces, in the order that they were read.
pub type Hole {
  pub readonly name: Name,
  pub readonly pieces_by_run: Map<Span, List<Piece>> = Map(),
}
  claim every run, pieces in @pieces_by_run {
    every piece in pieces { run.from <= piece.span.from and piece.span.to <= run.to }
  }

pub fn parse(text: Str) -> List<Hole> {
  var holes = Map<Name, Hole>()
  mark_columns = MarkColumn.all.map(column => column.name)
  sheet.each_row<Row>(text, name_columns: ["hole"], optional: mark_columns, (row, reader) => {
    run = span_of("run", row.run_from_mm, row.run_to_mm)
    edit hole = holes.get_or_insert_by(row.hole, () => Hole { name: row.hole })
    edit pieces = hole.pieces_by_run.get_or_insert(run, [])
    if row.piece(reader) is some(piece) {
      if not run.contains(piece.span) {
        fail Mistake { message: "piece {piece.span} isn't inside run {run}" }
      }

      pieces.push(piece)
    }
  })

  holes.values()
}

fn Row.piece(self, reader: csv.Reader) -> Piece? {
  span = match (@piece_from_mm, @piece_to_mm) {
    (some(from), some(to)) => some(span_of("piece", from, to))
    (none, none) => none
    else => fail Mistake { message: "a piece needs both of its depths" }
  }

  is_sound = not MarkColumn.piece_sound.is_unusual(reader, span is not none)
  is_mechanical = MarkColumn.break_below.is_unusual(reader, span is not none)
  Piece {
    span: try span,
    is_sound,
    break_below: if is_mechanical { :mechanical } else { :natural },
  }
}

// Returns whether the reader's row has the unusual word in this column.
fn MarkColumn.is_unusual(self, reader: csv.Reader, has_piece: Bool) -> Bool {
  cell = reader.get(@name) else return false
  word = unicode.trim(cell)
  if word.is_empty() { return false }
  is_unusual = word.equals_no_case_ascii(@unusual)
  if not is_unusual and not word.equals_no_case_ascii(@usual) {
    fail Mistake { message: "{@name}: must be {@usual} or {@unusual}" }
  }

  if not has_piece {
    fail Mistake { message: "{@name}: must be empty on a row with no piece" }
  }

  is_unusual
}

// Joins what several logs say of the same hole, so that nothing in two of them is counted twice.
pub fn merge(take logs: List<List<Hole>>) -> List<Hole> {
  // No hole is there twice.
  claim every i in 0..result.size {
    every j in 0..i { result[i].name != result[j].name }
  }

  // It has the runs that the logs have, and no others.
  claim every name: Name, run: Span {
    has_run(result, name, run) == logs.any(log => has_run(log, name, run))
  }

  // A piece is there as often as it was logged, so a repeat is still there to be refused.
  claim every name: Name, run: Span, piece: Piece {
    times_logged(result, name, run, piece) == logs.sum(log => times_logged(log, name, run, piece))
  }

  var holes = Map<Name, Hole>()
  for done, log in take logs {
    invariant every name, hole in holes { hole.name == name }
    invariant every name: Name, run: Span {
      has_run(holes.values(), name, run) == (old logs)[..done].any(each => has_run(each, name, run))
    }

    invariant every name: Name, run: Span, piece: Piece {
      times_logged(holes.values(), name, run, piece)
        == (old logs)[..done].sum(each => times_logged(each, name, run, piece))
    }

    spec earlier = holes.values()
    for at, logged in log {
      invariant every name, hole in holes { hole.name == name }
      invariant every name: Name, run: Span {
        has_run(holes.values(), name, run)
          == (has_run(earlier, name, run) or has_run(log[..at], name, run))
      }

      invariant every name: Name, run: Span, piece: Piece {
        times_logged(holes.values(), name, run, piece)
          == times_logged(earlier, name, run, piece) + times_logged(log[..at], name, run, piece)
      }

      holes.get_or_insert_by(logged.name, () => Hole { name: logged.name }).add(logged)
    }
  }

  holes.values()
}

fn Hole.add(edit self, other: Hole) {
  claim @name == old @name
  claim every run: Span {
    @pieces_by_run.has(run) == ((old @pieces_by_run).has(run) or other.pieces_by_run.has(run))
  }

  claim every run: Span {
    @pieces_of(run) == (old self).pieces_of(run) + other.pieces_of(run)
  }

  for run, pieces in other.pieces_by_run { @pieces_by_run.get_or_insert(run, []).extend(pieces) }
}

// Returns the runs from the top down, and fails if two runs or two pieces overlap.
pub fn Hole.runs(self) -> List<LoggedRun> {
  // Each run is there exactly once, with each of its pieces exactly once.
  claim if succeeds {
    is_permutation(result.map(run => run.span), @pieces_by_run.keys())
  }

  claim if succeeds {
    every run in result {
      @pieces_by_run.get(run.span) is some(logged) and is_permutation(run.pieces, logged)
    }
  }

  // A hole is refused if it has an overlap, and only then.
  claim succeeds
    == (are_apart(@pieces_by_run.keys())
      and every _, pieces in @pieces_by_run { are_apart(pieces.map(piece => piece.span)) })
  claim if succeeds { are_in_order(result.map(run => run.span)) }
  claim never panics

  var spans = @pieces_by_run.keys()
  put_in_order(@name, "runs", edit spans, span => span)
  spans.map(span => @run_at(span))
}

fn Hole.run_at(self, span: Span) -> LoggedRun {
  require @pieces_by_run.has(span)
  claim succeeds == are_apart(@pieces_by_run[span].map(piece => piece.span))
  claim if succeeds {
    result.span == span and is_permutation(result.pieces, @pieces_by_run[span])
  }

  var pieces = copy @pieces_by_run[span]
  put_in_order(@name, "pieces", edit pieces, piece => piece.span)
  LoggedRun { span, pieces }
}

// The claims' terms follow.

pub spec fn Hole.pieces_of(self, run: Span) -> [Piece] { @pieces_by_run.get(run) else [] }

spec fn has_run(holes: [Hole], name: Name, run: Span) -> Bool {
  holes.any(hole => hole.name == name and hole.pieces_by_run.has(run))
}

spec fn times_logged(holes: [Hole], name: Name, run: Span, piece: Piece) -> Int {
  holes.sum(hole => if hole.name == name { hole.pieces_of(run).count_of(piece) } else { 0 })
}
