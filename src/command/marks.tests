// The columns piece_sound and break_below, and the grade that --unmarked gives without them.
import server/scenarios
import ./harness {
  domains, file, graded, graded_with_unmarked, log, log_header, marked_log, refused, rqd,
}

with scenarios

const granite = domains("A,0,1000,granite\n")

test "an unsound piece never counts, but its core does" {
  marked = file("marked", "piece_sound,{log_header}no,A,0,1000,0,600\nyes,A,0,1000,600,700\n")
  expect rqd("domains marked plain", [granite, marked, log("A,0,1000,700,900\n", "plain")])
    == graded("granite,30.0,300,1000,1\n")
}

// Joins.

test "joins chain, and a joined piece counts from 100 mm" {
  pieces = marked_log("""
    A,0,1000,60,130,yes,natural
    A,0,1000,0,60,yes,mechanical
    A,0,1000,130,160,,mechanical
    A,0,1000,160,190,,mechanical
    A,0,1000,190,229,,
    A,0,1000,229,259,,mechanical
    A,0,1000,259,289,,mechanical
    A,0,1000,289,329,,
    A,0,1000,329,729,no,
    A,0,1000,729,1000,,
    """)
  expect rqd("domains pieces", [granite, pieces]) == graded("granite,50.1,501,1000,1\n")
}

test "a join crosses into a run in another log, but not into another hole" {
  intervals = domains("A,0,1500,granite\nA,1500,3000,shale\nB,0,1500,granite\n")
  lower = log("A,1500,3000,1500,1560\nA,1500,3000,2000,2480\n", "lower")
  upper = file(
    "upper",
    "break_below," + log_header + """
      mechanical,B,0,1500,1440,1500
      mechanical,A,0,1500,1440,1500
      ,A,0,1500,0,600
      """,
  )
  expect rqd("--workers 3 domains lower upper", [intervals, lower, upper])
    == graded("granite,20.0,600,3000,2\nshale,40.0,600,1500,1\n")
}

test "a gap or an unsound piece stops a join, with nothing said" {
  pieces = marked_log("""
    A,0,1000,0,80,,mechanical
    A,0,1000,81,160,,
    A,0,1000,200,280,,mechanical
    A,0,1000,280,400,no,mechanical
    A,0,1000,400,480,,
    A,0,1000,500,700,,mechanical
    A,0,1000,700,750,no,
    A,0,1000,920,1000,,mechanical
    A,1100,2100,1100,1180,,
    A,1100,2100,1900,2100,,mechanical
    """)
  expect rqd("domains pieces", [domains("A,0,2100,granite\n"), pieces])
    == graded("granite,20.0,400,2000,2\n")
}

// The unmarked grade.

test "the unmarked grade is a last column, which is empty for a domain with no core" {
  intervals = domains("A,0,500,granite\nA,500,1100,dyke\nB,0,500,fault\n")
  pieces = marked_log("""
    A,0,500,0,300,,
    A,0,500,300,500,,mechanical
    A,500,600,500,600,,mechanical
    A,600,1100,600,880,,
    A,600,1100,880,950,,
    A,600,1100,950,1100,,
    """)
  expect rqd("--unmarked domains pieces", [intervals, pieces])
    == graded_with_unmarked(
      "dyke,100.0,600,600,2,88.3\nfault,,0,0,0,\ngranite,60.0,300,500,1,100.0\n",
      notes: [
        "dyke: left out 130 mm of sound pieces, so that its grade isn't over 100%",
        "no log for 1 of 2 holes: B",
      ],
    )
}

test "the unmarked grade stops at 100.0, with no note" {
  intervals = domains("A,0,450,shale\nA,450,550,fault\nA,550,1000,shale\n")
  pieces = marked_log("""
    A,0,1000,0,90, Yes ,MECHANICAL
    A,0,1000,90,180,\u{a0},Natural\u{a0}
    A,0,1000,300,700,NO,
    A,0,1000,700,820,,
    A,0,1000,,,,
    """)
  expect rqd("--unmarked domains pieces", [intervals, pieces])
    == graded_with_unmarked("fault,0.0,0,100,1,100.0\nshale,33.3,300,900,1,13.3\n")
}

test "pieces that are only too long to add up without their marks aren't refused" {
  (deepest, middle) = (Int.max_value(), Int.max_value() / 2)
  files = [
    domains("A,0,{middle},x\nA,{middle},{middle + 1},y\nA,{middle + 1},{deepest},z\nB,0,100,y\n"),
    marked_log("A,0,{deepest},0,{deepest},no,\nB,0,100,0,100,,\n"),
  ]

  expect rqd("domains pieces", files)
    == graded("x,0.0,0,{middle},1\ny,99.0,100,101,2\nz,0.0,0,{middle},1\n")
  expect rqd("--unmarked domains pieces", files) == graded_with_unmarked(
    "x,0.0,0,{middle},1,0.0\ny,99.0,100,101,2,100.0\nz,0.0,0,{middle},1,0.0\n"
  )
}

// Marks that are refused.

test "an unknown mark is refused, and so is a mark on a row with no piece" {
  unknown = marked_log("A,0,1000,0,500,yes,natural\nA,0,1000,500,900,no,mech\n")
  expect rqd("{each("", "--unmarked ")}domains pieces", [granite, unknown])
    == refused(1, "pieces: break_below: must be natural or mechanical, on line 3")
  expect rqd("domains pieces", [granite, marked_log("A,0,1000,,,yes,\n")])
    == refused(1, "pieces: piece_sound: must be empty on a row with no piece, on line 2")
}

test "a mark's heading with capitals is refused" {
  pieces = file("pieces", log_header.trim() + ",Piece_Sound\nA,0,1000,0,500,no\n")
  expect rqd("domains pieces", [granite, pieces])
    == refused(1, "pieces: the heading piece_sound must have no capitals")
}
