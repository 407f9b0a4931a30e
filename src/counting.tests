import ./marks { Break }

fn piece(from: Int, to: Int, break_below: Break = :natural) -> Piece {
  Piece { span: Span { from, to }, break_below }
}

fn run(from: Int, to: Int, take pieces: List<Piece>) -> LoggedRun {
  LoggedRun { span: Span { from, to }, pieces }
}

// Returns the pieces that each run is given.
fn given(runs: [LoggedRun], range: DepthRange = DepthRange {}) -> List<Text> {
  runs_to_grade(runs, range).map(each => each.pieces.map(span => "{span}").join(" "))
}

test "a piece of 100 mm counts, and one of 99 doesn't" {
  expect given([run(1000, 2000, [piece(1000, 1100), piece(1100, 1199)])]) == ["1000-1100"]
}

test "a joined piece goes to the run that holds its midpoint, which on a tie is the deeper" {
  upper = run(0, 100, [piece(40, 100, :mechanical)])
  expect given([upper, run(100, 200, [piece(100, 159)])]) == ["40-159", ""]
  expect given([upper, run(100, 200, [piece(100, 160)])]) == ["", "40-160"]
}

test "a run may be given more than its length" {
  runs = [
    run(0, 500, [piece(0, 300), piece(300, 500, :mechanical)]),
    run(500, 600, [piece(500, 600, :mechanical)]),
    run(600, 1100, [piece(600, 880), piece(880, 980)]),
  ]

  expect given(runs) == ["0-300", "300-880", "880-980"]
}

test "it's the upper piece's break that joins two" {
  expect given([run(0, 200, [piece(0, 100), piece(100, 200, :mechanical)])]) == ["0-100 100-200"]
}

test "a piece is trimmed to the range, and gives nothing if it only touches it" {
  runs = [run(1000, 2000, [piece(1350, 1450)])]
  expect given(runs, DepthRange { from: 1400, to: 1401 }) == ["1400-1401"]
  expect given(runs, DepthRange { from: 1399, to: 1400 }) == ["1399-1400"]
  expect given(runs, DepthRange { from: 1449 }) == ["1449-1450"]
  expect given(runs, DepthRange { to: 1351 }) == ["1350-1351"]
  expect given(runs, each(DepthRange { from: 1450 }, DepthRange { to: 1350 })) == [""]
}

test "a trimmed piece goes to the run that holds the midpoint of what's left" {
  runs = [run(0, 100, [piece(0, 100, :mechanical)]), run(100, 900, [piece(100, 900)])]
  expect given(runs, DepthRange { to: 199 }) == ["0-199", ""]
  expect given(runs, DepthRange { to: 200 }) == ["", "0-200"]
}
