fn piece(from: Int, to: Int, break_below: Break = :natural) -> Piece {
  Piece { span: Span { from, to }, break_below }
}

fn run(from: Int, to: Int, take pieces: List<Piece>) -> LoggedRun {
  LoggedRun { span: Span { from, to }, pieces }
}

// Returns the pieces that each run is given.
fn given(runs: [LoggedRun]) -> List<Text> {
  apply(runs).map(each => each.pieces.map(span => "{span}").join(" "))
}

test "a joined piece goes to the run that holds its midpoint, which on a tie is the deeper" {
  upper = run(0, 100, [piece(40, 100, :mechanical)])
  expect given([upper, run(100, 200, [piece(100, 159)])]) == ["40-159", ""]
  expect given([upper, run(100, 200, [piece(100, 160)])]) == ["", "40-160"]
}

test "a run may be given more than its length" {
  runs = [
    run(0, 500, [piece(0, 300), piece(300, 500, :mechanical)]),
    run(500, 600, [piece(500, 600, :mechanical)]),
    run(600, 1100, [piece(600, 880), piece(880, 950)]),
  ]

  expect given(runs) == ["0-300", "300-880", "880-950"]
}

test "it's the upper piece's break that joins two" {
  expect given([run(0, 200, [piece(0, 60), piece(60, 120, :mechanical)])]) == ["0-60 60-120"]
}
