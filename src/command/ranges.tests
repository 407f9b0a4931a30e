// Grading just the depths between --from and --to.
import server/scenarios
import ./harness {
  domains, example, example_grades, file, graded, graded_with_unmarked, log, log_header, marked_log,
  refused, rqd,
}

with scenarios

// Which core is in the range.

test "either end of a range may be given alone" {
  expect rqd("--from 750 domains pieces", example)
    == graded("fault,20.0,200,1000,1\ngranite,81.0,1620,2000,3\n")
  expect rqd("--to 750 domains pieces", example)
    == graded("fault,0.0,0,600,2\ngranite,100.0,900,900,2\n")
}

test "a run that only touches the range isn't counted, and every domain has a row" {
  intervals = domains("A,0,1500,cover\nA,1500,3000,granite\nA,3000,4500,shale\nB,0,4500,granite\n")
  pieces = log("""
    A,0,1500,100,400
    A,1500,3000,1500,2400
    A,3000,4500,3000,4000
    B,0,1500,0,1500
    B,1500,3000,,
    B,3000,4500,3000,4500
    """)
  expect rqd("--from 1500 --to 3000 domains pieces", [intervals, pieces])
    == graded("cover,,0,0,0\ngranite,30.0,900,3000,2\nshale,,0,0,0\n")
}

// It's too large for 128 bits.
const huge = "1" + "0".repeat(40)

test "a range that takes in all the core changes nothing" {
  range = each("--from 0 --to 3000", "--from 0", "--to {Int.max_value()}", "--to {huge}")
  expect rqd("{range} domains pieces", example) == graded(example_grades)
}

test "a range below all the core isn't a mistake, however deep" {
  range = each("3000", "{Int.max_value()}", "{i128(Int.max_value()) + 1}", "{huge} --to {huge}0")
  expect rqd("--from {range} domains pieces", example) == graded("fault,,0,0,0\ngranite,,0,0,0\n")
}

test "a mistake outside the range is still refused" {
  expect rqd("--from 2000 domains pieces pieces", example)
    == refused(1, "hole DH1: pieces 0-700 and 0-700 overlap")
  expect rqd("--to 1000 domains pieces more", example + [log("DH2,1500,1600,,\n", "more")])
    == refused(1, "hole DH2: 1500-1600 of run 1500-1600 is in no domain")
  files = [domains("A,0,1500,granite\n"), log("A,0,1000,0,500\nA,1000,1600,,\n")]
  expect rqd("--to 1000 domains pieces", files)
    == refused(1, "hole A: 1500-1600 of run 1000-1600 is in no domain")
}

// Pieces that cross an end of the range.

const granite_and_shale = domains("A,0,3000,granite\nB,0,3000,shale\n")

test "a piece that crosses an end of the range gives just its millimetres inside" {
  pieces = log("""
    A,0,3000,0,900
    A,0,3000,940,1060
    A,0,3000,1200,1500
    A,0,3000,1900,2100
    B,0,3000,949,1050
    B,0,3000,1300,1399
    B,0,3000,1949,2050
    B,0,3000,2050,3000
    """)
  expect rqd("--from 1000 --to 2000 domains pieces", [granite_and_shale, pieces])
    == graded("granite,46.0,460,1000,1\nshale,10.1,101,1000,1\n")
}

test "a piece is held to 100 mm by its whole length, however little is in the range" {
  pieces = marked_log("""
    A,0,3000,901,1001,,
    A,0,3000,1950,2049,,
    B,0,1000,930,1000,,mechanical
    B,1000,3000,1000,1040,,
    B,1000,3000,1800,2900,no,
    """)
  expect rqd("--unmarked --from 1000 --to 2000 domains pieces", [granite_and_shale, pieces])
    == graded_with_unmarked("granite,0.1,1,1000,1,0.1\nshale,4.0,40,1000,1,20.0\n")
}

test "a trimmed piece goes to the domain that holds the midpoint of what's left" {
  intervals = ["A", "B", "C"].map(hole => "{hole},0,1000,shale\n{hole},1000,3000,granite\n")
  pieces = log("A,0,3000,700,2000\nB,0,3000,800,1500\nC,0,3000,1200,3000\n")
  expect rqd("--to 1200 domains pieces", [domains(intervals.join("")), pieces])
    == graded("granite,66.7,400,600,3\nshale,16.7,500,3000,3\n")
}

test "a range that's shorter than a piece in it is 100% sound, with no note" {
  expect rqd("--from 300 --to 400 domains pieces", example)
    == graded("fault,0.0,0,100,1\ngranite,100.0,100,100,1\n")
}

// Marks in a range.

test "the unmarked grade describes the same range" {
  intervals = domains("A,0,2500,granite\nA,2500,3000,shale\nB,0,3000,granite\n")
  pieces = marked_log("""
    A,0,1500,0,800,,
    A,0,1500,1440,1500,,mechanical
    A,1500,3000,1500,1590,,
    A,1500,3000,1600,2200,,
    A,1500,3000,2500,2800,no,
    A,1500,3000,2800,2900,,
    """)
  expect rqd("--workers 2 --unmarked --from 1000 domains pieces", [intervals, pieces])
    == graded_with_unmarked("granite,50.0,750,1500,2,40.0\nshale,20.0,100,500,1,80.0\n", notes: [
      "no log for 1 of 2 holes: B",
    ])
}

test "a join crosses the end of a range, even from a run that's outside it" {
  files = [
    domains("A,0,2000,granite\n"),
    marked_log("A,0,1000,960,1000,,mechanical\nA,1000,2000,1000,1080,,\n"),
  ]

  expect rqd("--from 1000 domains pieces", files) == graded("granite,8.0,80,1000,1\n")
  expect rqd("--to 1000 domains pieces", files) == graded("granite,4.0,40,1000,1\n")
}

test "a joined piece that's trimmed at both ends still goes whole to one domain" {
  intervals = domains("A,0,1000,shale\nA,1000,1100,fault\nA,1100,3000,granite\n")
  pieces = marked_log("A,0,1000,0,1000,,mechanical\nA,1000,3000,1000,2800,,\n")
  expect rqd("--unmarked --from 700 --to 1400 --unmarked domains pieces", [intervals, pieces])
    == graded_with_unmarked(
      "fault,100.0,100,100,1,0.0\ngranite,0.0,0,300,1,100.0\nshale,0.0,0,300,1,100.0\n",
      notes: ["fault: left out 600 mm of sound pieces, so that its grade isn't over 100%"],
    )
}

// Hole A has 20 runs of one piece each, which all join into one.
fn solid_granite() -> Text {
  runs = List.filled_by(20, at => "{1500 * at},{1500 * (at + 1)}")
  "break_below," + log_header + runs.map(run => "mechanical,A,{run},{run}\n").join("")
}

test "solid rock is 100% sound in a range that leaves out its midpoint" {
  files = [domains("A,0,30000,granite\n"), file("pieces", solid_granite())]
  expect rqd("--unmarked --to 12000 domains pieces", files)
    == graded_with_unmarked("granite,100.0,12000,12000,8,100.0\n")
}

test "a long piece doesn't lift the grade of other holes' rubble in a range" {
  var intervals = "A,0,30000,granite\n", rubble = ""
  for hole in 1..=15 {
    intervals.add("B{hole},0,30000,granite\n")
    rubble.add(",B{hole},13500,15000,,\n,B{hole},15000,16500,,\n")
  }

  files = [domains(intervals), file("pieces", solid_granite() + rubble)]
  expect rqd("--workers 4 --from 14000 --to 16000 domains pieces", files)
    == graded("granite,6.3,2000,32000,32\n")
}
