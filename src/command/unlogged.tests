// The note that names the holes with no log.
import server/scenarios
import ./harness { domains, graded, log, refused, rqd }

with scenarios

test "a log that's left off the command line is pointed out" {
  files = [
    domains("A,0,1000,granite\nB,0,1000,granite\n"),
    log("A,0,1000,0,1000\n", "a"),
    log("B,0,1000,,\n", "b"),
  ]

  expect rqd("domains a b", files) == graded("granite,50.0,1000,2000,2\n")
  expect rqd("domains a", files)
    == graded("granite,100.0,1000,1000,1\n", notes: ["no log for 1 of 2 holes: B"])
}

test "holes with no log are named once each, in order of name" {
  intervals = "DH2,0,500,granite\nDH2,500,900,dyke\nDH1,0,1500,granite\nDH3,0,500,fault\n"
  files = [
    domains(intervals + "DH10,0,700,granite\n"),
    log("DH1,0,1500,0,600\nDH1,0,1500,600,699\n", "one"),
    log("DH3,0,500,,\n", "two"),
  ]

  expect rqd("--workers {each(1, 3)} domains one two", files)
    == graded("dyke,,0,0,0\nfault,0.0,0,500,1\ngranite,40.0,600,1500,1\n", notes: [
      "no log for 2 of 4 holes: DH10, DH2",
    ])
}

test "a log with no rows is no hole's log" {
  expect rqd("domains pieces", [domains("B,0,1000,granite\nA,0,1000,granite\n"), log("")])
    == graded("granite,,0,0,0\n", notes: ["no log for 2 of 2 holes: A, B"])
}

test "holes with no log come after the other notes, and are named as they are" {
  others = "\u{e9},0,9,x\n\"a, \"\"b\"\"\",0,9,x\nZ\\1,0,9,x\n=1,0,9,x\n"
  files = [domains(others + "A,0,900,x\nA,900,1000,y\n"), log("A,0,1000,0,1000\n")]
  expect rqd("domains pieces", files) == graded("x,100.0,900,900,1\ny,0.0,0,100,1\n", notes: [
    "x: left out 100 mm of sound pieces, so that its grade isn't over 100%",
    "no log for 4 of 5 holes: =1, Z\\1, a, \"b\", \u{e9}",
  ])
}

test "a partly logged hole isn't pointed out, nor any hole of a refused project" {
  intervals = domains("A,0,1000,granite\nA,1000,2000,dyke\n")
  expect rqd("domains pieces", [intervals, log("A,0,500,0,500\n")])
    == graded("dyke,,0,0,0\ngranite,100.0,500,500,1\n")
  expect rqd("domains pieces", [intervals, log("B,0,500,0,500\n")])
    == refused(1, "hole B has no domain intervals")
}
