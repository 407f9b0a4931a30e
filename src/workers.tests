// Returns each domain's sound length, total length and run count.
fn tally_rows(
  intervals: Str,
  pieces: Str,
  range: DepthRange = DepthRange {},
) -> List<(Int, Int, Int)> {
  all_totals = tally(
    domains.parse("hole,from_mm,to_mm,domain\n{intervals}"),
    logs.parse("hole,run_from_mm,run_to_mm,piece_from_mm,piece_to_mm\n{pieces}"),
    range,
  )

  all_totals.map(totals => (Int(totals.sound()), Int(totals.length), Int(totals.runs)))
}

test "the totals are the same however the workers take turns" {
  intervals = "A,0,400,x\nA,400,2000,y\nB,0,700,y\nB,700,1000,x\nC,0,1000,x"
  pieces = "A,0,1000,0,300\nA,0,1000,350,550\nA,1000,2000,,\nB,0,1000,800,950\nC,0,1000,0,100"
  simulate(only: [], () => {
    expect tally_rows(intervals, pieces) == [(550, 1700, 3), (200, 2300, 3)]
    expect tally_rows(intervals, pieces, DepthRange { from: 100, to: 800 })
      == [(200, 1100, 3), (200, 1000, 2)]
  })
}

test "the first hole with a mistake is the one reported, whichever worker is quicker" {
  simulate(only: [], () => {
    expect tally_rows("A,0,1500,x", "A,0,1000,,\nA,1000,2000,,\nB,0,1000,,") fails Mistake {
      message: "hole A: 1500-2000 of run 1000-2000 is in no domain",
    }
  })
}

test "a domain may have no core, but core must have a domain" {
  expect tally_rows("A,0,10,x", "") == [(0, 0, 0)]
  expect tally_rows("", "") fails Mistake { message: "there are no domain intervals" }
  expect tally_rows("B,0,10,x", "A,0,10,,") fails Mistake {
    message: "hole A has no domain intervals",
  }
}

test "lengths that are too large to add up are refused" {
  deepest = Int.max_value()
  intervals = "A,0,{deepest},x\nB,0,1,x"
  expect tally_rows(intervals, "A,0,{deepest},0,{deepest}") == [(deepest, deepest, 1)]
  expect tally_rows(intervals, "A,0,{deepest},,\nB,0,1,,") fails Mistake {
    message: "a domain's lengths add up to more than 9223372036854775807 mm",
  }
}

test "lengths outside the range aren't added up, so they can't be too large" {
  deepest = Int.max_value()
  expect tally_rows("A,0,{deepest},x\nB,0,1,x", "A,0,{deepest},,\nB,0,1,,", DepthRange { from: 1 })
    == [(0, deepest - 1, 1)]
}

test "all the core together may be longer than one domain can be" {
  deepest = Int.max_value()
  expect tally_rows("A,0,{deepest},x\nB,0,{deepest},y", "A,0,{deepest},,\nB,0,{deepest},,")
    == [(0, deepest, 1), (0, deepest, 1)]
}

test "the final check notices a millimetre too few or too many" {
  holes = logs.parse("hole,run_from_mm,run_to_mm,piece_from_mm,piece_to_mm\nA,5,30,,\nB,0,10,,")
  length = each(14, 15, 16)
  expect has_all_core([Totals.of_run(20, 0, 0), Totals.of_run(length, 0, 0)], holes, DepthRange {})
    == (length == 15)
  expect has_all_core([Totals.of_run(length, 0, 0)], holes, DepthRange { from: 8, to: 21 })
    == (length == 15)
}
